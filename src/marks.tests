// Reads the marks off the screen through whole days, and compares them with what her money can do.
import random
import ./day { Call, Day }
import ./game { Game, left_arrow, right_arrow, roadside_keys }
import ./till { Handoff }
import ./traffic { road_end, stop_line }
import ./units { cell }

fn change_due(call: Call) -> Int { call.order.payment.value() - 3 * call.order.bags }

// Tries every amount that her pieces can make, so that it shares nothing with `make_change`.
fn can_change(today: Day, call: Call) -> Bool {
  var pieces = today.till.pouch.pieces(), amounts = Set.of([0])
  if today.till.tabs.get(call.seat) is some(tab) { pieces.append(tab.set_aside.pieces()) }
  for piece in pieces {
    for amount in amounts.keys() {
      if amount < change_due(call) { amounts.add(amount + piece.value) }
    }
  }

  amounts.has(change_due(call))
}

fn expected_sign(call: Call, is_marked: Bool) -> Text {
  if is_marked { return "✗" }
  if call.handoff != :bag { return "!" }
  if change_due(call) == 0 { "+" } else { "○" }
}

fn expected_bubble(call: Call, is_marked: Bool) -> List<Text> {
  (order, due) = (call.order, change_due(call))
  has = "has ₵{order.payment.value()}"
  outcome = if is_marked { "✗ ₵{due}" } else if due == 0 { "+ coins" } else { "chg ₵{due}" }
  match call.handoff {
    :bag => [order.name, order.bags.with_noun("bag", "bags"), has, outcome]
    :bill => [order.name, "to pay", has, outcome]
    :change => [order.name, "is owed", "₵{due}", expected_sign(call, is_marked)]
  }
}

// The screen's rows, from the top.
const map_row = 1
const bubble_rows = [2, 3, 4, 5]
const body_row = 13
const handoffs_row = 17

// What's written from column `from` up to `to`.
fn cells(line: Str, from: Int, to: Int) -> Text {
  var text = ""
  for column, character in line.char_list() {
    if from <= column < to { text.push_char(character) }
  }

  text.trim()
}

// Returns the kinds of bubble that it checked: each one's handoff, and whether it's marked.
fn check_marks(screen: Str, columns: Int, today: Day) -> List<(Handoff, Bool)> {
  lines = screen.lines()
  her_column = lines[body_row].char_list().find('█') else panic("she isn't on the screen")
  var checked = List<(Handoff, Bool)>()
  for call in today.calls() {
    // A departing bus is still on the road when its front windows have left the map.
    if call.position >= road_end {
      expect not today.seller.can_reach(call.position)
      continue
    }

    is_marked = not can_change(today, call)

    // Only she herself may hide a sign on the map.
    on_map = call.position * columns / road_end
    is_hidden = on_map == today.seller.position * columns / road_end
    sign = cells(lines[map_row], on_map, on_map + 1)
    expect sign == if is_hidden { "@" } else { expected_sign(call, is_marked) }

    middle = her_column + call.position / cell - today.seller.position / cell
    if 3 <= middle < columns - 3 {
      bubble = bubble_rows.map(row => cells(lines[row], middle - 3, middle + 4))
      expect bubble == expected_bubble(call, is_marked)
      checked.push((call.handoff, is_marked))
    } else {
      expect not today.seller.can_reach(call.position)
    }
  }

  if today.current_call() is some(call) {
    says_marked = lines[handoffs_row].ends_with("✗ can't make ₵{change_due(call)}")
    expect says_marked == not can_change(today, call)
  }

  checked
}

test "a call is marked on the map, in its bubble and below the street just if it can't be changed" {
  columns = each(80, 133, 260)
  var rng = random.new(columns), checked = Set<(Handoff, Bool)>()
  for _ in 0..3 {
    var game = Game.new(rng.below(1000))
    game.session.resize((columns, 24))
    while not game.app.day.is_over() {
      game.press_one_of(roadside_keys, edit rng)
      checked.extend(check_marks(game.screen(), columns, game.app.day))
      for _ in 0..rng.below(60) { game.app.day.tick() }
    }
  }

  // It saw each handoff, both marked and not.
  expect checked.size == 6
}

// Returns the handoff that the screen says is held up for want of change, if it says so.
fn check_advice(screen: Str, today: Day) -> Handoff? {
  advice = try screen.lines().first_where(line => line.contains("No change for"))

  // This is who would get the next press.
  var pressed = copy today
  pressed.request_handoff(:even_if_marked)
  call = pressed.chosen_call() else panic("nobody would get the press, but it says: {advice}")

  expect advice.trim().starts_with("No change for {call.order.name}")
  expect not can_change(today, call)
  expect advice.contains("Press o") == (call.handoff == :bag)
  call.handoff
}

test "advice about missing change is always true of the caller who would get the next press" {
  var checked = Set<Handoff>()
  for seed in 0..3 {
    var rng = random.new(seed)
    var game = Game.new(rng.below(1000))
    while not game.app.day.is_over() {
      if check_advice(game.screen(), game.app.day) is some(handoff) { checked.add(handoff) }
      if rng.below(2) == 0 {
        game.press_one_of(roadside_keys, edit rng)
      } else {
        for _ in 0..rng.below(60) { game.app.day.tick() }
      }
    }
  }

  // It saw both refusals.
  expect checked == Set.of([Handoff.bag, Handoff.change])
}

// Returns how many callers are off the screen to her left, and to her right.
fn check_pointers(screen: Str, columns: Int, today: Day) -> (Int, Int) {
  body = screen.lines()[body_row]
  her_column = body.char_list().find('█') else panic("she isn't on the screen")
  places = today.calls()
    .filter(call => call.position <= stop_line)
    .map(call => her_column + call.position / cell - today.seller.position / cell)
  (behind, ahead) = (places.count(place => place < 0), places.count(place => place >= columns))
  expect if behind > 0 { body.contains("← {behind} calling") } else { not body.contains("←") }
  expect if ahead > 0 { body.contains(" {ahead} calling →") } else { not body.contains("→") }
  (behind, ahead)
}

test "the edges of the screen count the callers beyond them who haven't crossed the line" {
  columns = each(80, 133)
  keys = [right_arrow, left_arrow, "  "]
  var rng = random.new(columns), counts = List<(Int, Int)>()
  var game = Game.new(rng.below(1000))
  game.session.resize((columns, 24))
  while not game.app.day.is_over() {
    game.press_one_of(keys, edit rng)
    counts.push(check_pointers(game.screen(), columns, game.app.day))
    for _ in 0..rng.below(30) { game.app.day.tick() }
  }

  expect counts.any(count => count.0 > 1) and counts.any(count => count.1 > 1)
}

// Reads the money off the screen through whole days, and compares it with the till.
import random
import ./cash { Cash }
import ./day { Call, Day }
import ./game { Game, roadside_keys }
import ./routes { Seat }
import ./till { Tab }

fn price(tab: Tab) -> Int { 3 * tab.order.bags }
fn owed(tab: Tab) -> Int { tab.order.payment.value() - price(tab) }

fn expected_entry(today: Day, seat: Seat, tab: Tab) -> Text {
  name = tab.order.name
  balance = if tab.is_paid {
    "You owe {name} ₵{owed(tab)}"
  } else {
    "{name} owes you ₵{price(tab)}"
  }

  whereabouts = if today.traffic.buses.any(bus => bus.route == seat.route) {
    "here now"
  } else if today.traffic.next_light_for(seat.route) is some(light_number) {
    "back at light {light_number}"
  } else {
    "back tomorrow"
  }

  set_aside = tab.set_aside.value()
  note = if set_aside > 0 { " · ₵{set_aside} set aside" } else { "" }
  "{balance} · {seat.route.sign} bus, {whereabouts}{note}"
}

fn expected_book(today: Day) -> List<Text> {
  today.till.tabs.map((seat, tab) => expected_entry(today, seat, tab)).sorted()
}

fn book_on(lines: [Text]) -> List<Text> {
  lines
    .filter(line => line.contains(" bus, "))
    .map(line => Text(line.trim_prefix("Book ")))
    .sorted()
}

fn expected_sale(call: Call) -> Text {
  (name, payment, cost) = (call.order.name, call.order.payment, 3 * call.order.bags)
  bags = call.order.bags.with_noun("bag", "bags")
  match call.handoff {
    :bag => "Sale {name} wants {bags} for ₵{cost}, and holds up {payment.text()}."
    :bill => "Sale {name} has {bags} for ₵{cost}. Take the {payment.text()}."
    :change => "Sale {name} has paid, and is waiting for ₵{payment.value() - cost} in change."
  }
}

fn expected_change(change: Cash) -> Text {
  pieces = change.pieces().map(piece => piece.text())
  if pieces.size <= 10 { return pieces.join("") }
  pieces.group_by(piece => piece).map((piece, alike) => "{piece}×{alike.size}").join(" ")
}

fn expected_pouch(today: Day) -> Text {
  [ones, twos, fives, tens, twenties, fifties] = today.till.pouch.counts
  "Pouch (1)×{ones} (2)×{twos} [5]×{fives} [10]×{tens} [20]×{twenties} [50]×{fifties}"
}

fn check_roadside(lines: [Text], today: Day) {
  expect lines[0].starts_with("Light {today.traffic.light_number} of 6 ")
  expect lines[0].ends_with("♥ {today.hearts()} Takings ₵{today.till.takings}")

  expect lines.has(expected_pouch(today))
  expect book_on(lines) == expected_book(today)
  expect lines.has("Book Nothing is owed.") == today.till.tabs.is_empty()

  if today.current_call() is some(call) { expect lines.has(expected_sale(call)) }
  if today.news() is some(:sold(order, _, _)) {
    due = order.payment.value() - 3 * order.bags
    how = if due == 0 { "paid exactly" } else { "has ₵{due} in change" }
    expect lines.any(line => line.starts_with("{order.name} {how}"))
  }

  if today.current_call() is some(call) and call.order.change_due() > 0 {
    if today.till.change_for(call.seat, call.order) is some(change) {
      shown = expected_change(change)
      expect lines.any(line => line.starts_with("bag ") and line.ends_with(" {shown}"))
    }
  }
}

fn check_report(lines: [Text], today: Day) {
  tabs = today.till.tabs.values()
  debts = tabs.filter(tab => tab.is_paid).sum(tab => owed(tab))
  unpaid = tabs.filter(tab => not tab.is_paid).sum(tab => price(tab))
  takings = today.till.takings
  expect lines.has("Takings ₵{takings} for {takings / 3} bags")
  expect lines.has("You began with ₵34, and now hold ₵{34 + takings + debts}.")
  expect lines.has(expected_pouch(today))
  expect lines.has("Tomorrow {today.hearts()} customers will look for you")
  expect lines.has("Unfinished {tabs.size} exchanges: you owe ₵{debts}, and are owed ₵{unpaid}")
  expect book_on(lines) == expected_book(today)
}

test "the pouch, the takings, the book and the report show what's in the till" {
  var rng = random.new(each(0..4))
  var game = Game.new(rng.below(1000))
  game.session.resize((80, 60))  // The whole book fits.
  while not game.app.day.is_over() {
    game.press_one_of(roadside_keys, edit rng)
    check_roadside(game.lines(), game.app.day)
    for _ in 0..rng.below(40) { game.app.day.tick() }
  }

  check_report(game.lines(), game.app.day)
}

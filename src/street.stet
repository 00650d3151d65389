// Draws the stretch of road that fits on the screen, below a map of all of it.
import extra/tui { Frame, Style }
import ./day { Call, Day }
import ./look {
  bad, badge, bags, bar, cedis, faint, fond, good, paint, plain, put_centered, strong, urgent,
}
import ./passengers { Passengers, patience, prompt_ticks }
import ./routes { Route }
import ./seller { Handing }
import ./traffic { Bus, Light, road_end, stop_line }
import ./units { cell }

const map_row = 0
const bubble_row = 1
const roof_row = 6
const window_row = 7
const wheel_row = 10
const curb_row = 14
pub const rows = 15

// The part of the road that's on the screen. `left` is the road's cell in the first column.
type Camera { left: Int }

fn Camera.on(position: Int, columns: Int) -> Camera {
  hidden = road_end / cell - columns
  Camera { left: if hidden > 0 { (position / cell - columns / 2).clamp(0, hidden) } else { 0 } }
}

fn Camera.column(self, position: Int) -> Int { position.floor_div(cell) - @left }

pub fn draw(edit frame: Frame, day: Day) {
  camera = Camera.on(day.seller.position, frame.columns)
  draw_map(edit frame, day)
  draw_roadside(edit frame, camera, day.traffic.light)
  for bus in day.traffic.buses { draw_bus(edit frame, camera, bus, day.passengers) }
  for call in day.calls() { draw_call(edit frame, camera, day, call) }
  draw_distant_calls(edit frame, camera, day)
  draw_seller(edit frame, camera, day)
  if day.seller.handing is some(handing) { draw_handing(edit frame, camera, day, handing) }
}

fn map_column(frame: Frame, position: Int) -> Int { (position * frame.columns).floor_div(road_end) }

fn draw_map(edit frame: Frame, day: Day) {
  frame.put(0, map_row, "·".repeat(frame.columns), faint)
  light = if day.traffic.light is :red(_) { bad } else { good }
  frame.put(map_column(frame, stop_line) + 1, map_row, "●", light)
  for bus in day.traffic.buses {
    (tail, front) = (map_column(frame, bus.tail()), map_column(frame, bus.front))
    frame.put(tail, map_row, "▬".repeat(front - tail), Style { color: paint(bus.route) })
  }

  for call in day.calls() {
    (sign, style) = badge(day, call)
    frame.put(map_column(frame, call.position), map_row, sign, style)
  }

  frame.put(map_column(frame, day.seller.position), map_row, "@", Style { ..urgent, reverse: true })
}

fn draw_roadside(edit frame: Frame, camera: Camera, light: Light) {
  // The curb is painted in stripes, which show when the camera moves.
  for column in 0..frame.columns {
    frame.put(column, curb_row, "▀", if (column + camera.left) % 8 < 4 { plain } else { faint })
  }

  line = camera.column(stop_line)
  for row in wheel_row..curb_row { frame.put(line, row, "┃", plain) }

  for row, part in ["╭───╮", "│ ○ │", "│ ○ │", "╰─┬─╯"] {
    frame.put(line + 2, 1 + row, part, plain)
  }

  for row in 5..curb_row { frame.put(line + 4, row, "│", faint) }
  if light is :red(_) {
    frame.put(line + 4, 2, "●", bad)
  } else {
    frame.put(line + 4, 3, "●", good)
  }
}

table motto(route: Route) -> Str {
  :madina   => "no hurry in life"
  :kaneshie => "slow but sure"
  :circle   => "fear not"
  :tema     => "sea never dry"
  :lapaz    => "who knows tomorrow"
  :osu      => "still time"
  :achimota => "travel and see"
  :dansoman => "observers are worried"
}

fn draw_bus(edit frame: Frame, camera: Camera, bus: Bus, riders: Passengers) {
  (tail, front) = (camera.column(bus.tail()), camera.column(bus.front))
  length = front - tail
  edge = Style { color: paint(bus.route) }
  side = Style { ..edge, reverse: true }

  frame.put(tail, roof_row, "▄".repeat(length - 3), edge)
  frame.put(tail, window_row, " ".repeat(length - 6), side)
  frame.put(front - 6, window_row, "  o █▙", edge)
  for seat in bus.route.seats() {
    (face, style) = match riders.at(seat) {
      some(:served(:in_time)) => (" ♥‿♥ ", fond)
      some(:served(:late)) => (" ^‿^ ", plain)
      some(:given_up) => (" -_- ", faint)
      some(:calling(_, _)) | some(:regular(_)) | none => ("  o  ", faint)
    }

    put_centered(edit frame, camera.column(bus.position(seat)), window_row, face, style)
  }

  for row in window_row + 1..wheel_row { frame.put(tail, row, " ".repeat(length), side) }
  middle = tail + length / 2
  put_centered(edit frame, middle, window_row + 1, bus.route.sign.upper_ascii(), side)
  put_centered(edit frame, middle, window_row + 2, motto(bus.route), Style { ..side, italic: true })

  frame.put(tail, wheel_row, "▀".repeat(length), edge)
  wheel = if front % 2 == 0 { "(+)" } else { "(×)" }
  for column in [tail + 3, front - 7] { frame.put(column, wheel_row, wheel, plain) }

  // A bus that's standing shows its brake light, and one that's rolling leaves fumes.
  if bus.speed == 0 {
    frame.put(tail - 1, wheel_row - 1, "▐", bad)
  } else {
    frame.put(tail - 2, wheel_row, if front % 2 == 0 { "°∘" } else { "∘°" }, faint)
  }
}

const bubble_width = 7

// Draws a waving passenger, and above them what they want and how long they'll wait.
fn draw_call(edit frame: Frame, camera: Camera, day: Day, call: Call) {
  middle = camera.column(call.position)
  (_, style) = badge(day, call)
  bubble = Style { ..style, reverse: true }
  for row, line in bubble_lines(day, call) {
    put_centered(edit frame, middle, bubble_row + row, " ".repeat(bubble_width), bubble)
    put_centered(edit frame, middle, bubble_row + row, line, bubble)
  }

  var arms = `\o/`
  if day.passengers.at(call.seat) is some(:calling(_, waited)) {
    patience_left = bar(patience - waited, patience, bubble_width)
    put_centered(edit frame, middle, roof_row - 1, patience_left, plain)
    if waited < prompt_ticks {
      frame.put(middle - bubble_width / 2, roof_row - 1, "♥", fond)
    }

    if waited % 16 >= 8 { arms = "_o/" }
  } else if day.passengers.at(call.seat) is some(:regular(_)) {
    frame.put(middle, roof_row - 1, "★", fond)
  }

  put_centered(edit frame, middle, window_row, arms, style)
}

fn bubble_lines(day: Day, call: Call) -> List<Text> {
  order = call.order
  change = cedis(order.change_due())
  outcome = if day.is_marked(call) {
    "✗ {change}"
  } else if order.change_due() == 0 {
    "+ coins"
  } else {
    "chg {change}"
  }

  payment = "has {cedis(order.payment.value())}"
  match call.handoff {
    :bag => [order.name, bags(order), payment, outcome]
    :bill => [order.name, "to pay", payment, outcome]
    :change => [order.name, "is owed", change, badge(day, call).0]
  }
}

// Points to the callers who are off each side of the screen.
fn draw_distant_calls(edit frame: Frame, camera: Camera, day: Day) {
  columns = day.answerable_calls().map(call => camera.column(call.position))
  behind = columns.count(column => column < 0)
  ahead = columns.count(column => column >= frame.columns)
  if behind > 0 { frame.put(1, curb_row - 2, "← {behind} calling", strong) }
  if ahead > 0 {
    text = "{ahead} calling →"
    frame.put(frame.columns - 1 - text.char_count(), curb_row - 2, text, strong)
  }
}

fn draw_seller(edit frame: Frame, camera: Camera, day: Day) {
  if day.chosen_call() is some(call) {
    frame.put(camera.column(call.position), curb_row, "▲", urgent)
  }

  middle = camera.column(day.seller.position)
  is_mid_stride = day.seller.is_moving and day.seller.position / (2 * cell) % 2 == 0
  put_centered(edit frame, middle, wheel_row, ` \▒▒▒/ `, urgent)
  put_centered(edit frame, middle, wheel_row + 1, "(o", strong)
  put_centered(edit frame, middle, wheel_row + 2, `▟█▙`, Style { color: :magenta })
  put_centered(edit frame, middle, wheel_row + 3, if is_mid_stride { " |>" } else { `/ \` }, strong)
}

// Draws her arm, and what's on its way up to the window or down from it.
fn draw_handing(edit frame: Frame, camera: Camera, day: Day, handing: Handing) {
  arm = camera.column(day.seller.position) + 3
  frame.put(arm - 1, wheel_row + 2, "╯", strong)

  climbed = handing.done * 4 / handing.work
  (item, row) = match handing.handoff {
    :bag => ("▒▒", wheel_row + 1 - climbed)
    :bill => ("[₵]", window_row + 1 + climbed)
    :change => ("••", wheel_row + 1 - climbed)
  }

  frame.put(arm - 1, row, item, urgent)
}

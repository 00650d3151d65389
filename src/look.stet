// Colors and wording that every part of the screen shares. Nothing is told by its color alone.
import extra/tui { Color, Frame, Style }
import ./day { Call, Day }
import ./routes { Route }
import ./till { Order }

pub const plain = Style {}
pub const faint = Style { dim: true }
pub const strong = Style { bold: true }
pub const good = Style { color: :green, bold: true }
pub const urgent = Style { color: :yellow, bold: true }
pub const fond = Style { color: :magenta, bold: true }
pub const bad = Style { color: :red, bold: true }

pub table paint(route: Route) -> Color {
  :madina   => :numbered(214)
  :kaneshie => :numbered(74)
  :circle   => :numbered(168)
  :tema     => :numbered(72)
  :lapaz    => :numbered(140)
  :osu      => :numbered(173)
  :achimota => :numbered(37)
  :dansoman => :numbered(143)
}

pub fn cedis(amount: Int) -> Text { "₵{amount}" }

pub fn bags(order: Order) -> Text { order.bags.with_noun("bag", "bags") }

// The sign and the color that say at a glance what a call would mean for her pouch.
pub fn badge(day: Day, call: Call) -> (Str, Style) {
  if day.is_marked(call) { return ("✗", bad) }
  if call.handoff != :bag { return ("!", urgent) }
  if call.order.change_due() == 0 { ("+", good) } else { ("○", strong) }
}

// A bar of this many cells, filled in proportion. It's empty only when `part` is 0.
pub fn bar(part: Int, whole: Int, cells: Int) -> Text {
  filled = (part * cells).ceil_div(whole)
  "━".repeat(filled) + "·".repeat(cells - filled)
}

pub fn put_centered(edit frame: Frame, middle: Int, row: Int, text: Str, style: Style) {
  frame.put(middle - text.char_count() / 2, row, text, style)
}

expect [bar(0, 40, 4), bar(1, 40, 4), bar(40, 40, 4)] == ["····", "━···", "━━━━"]

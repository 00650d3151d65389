// The lines of text above and below the street.
import extra/term_ui as ui
import extra/tui { Style }
import ./cash { Cash, Piece }
import ./day { Call, Day, News }
import ./look { bad, bags, bar, cedis, faint, fond, good, plain, strong, urgent }
import ./till { Handoff }
import ./traffic { Light, lights_in_a_day, red_ticks }
import ./units { second }

// The countdown changes color with this long to go.
const warning_ticks = 8 * second

pub fn header(day: Day) {
  ui.row(gap: 3, padding: (1, 0), () => {
    ui.label("Light {day.traffic.light_number} of {lights_in_a_day}", style: strong)
    countdown(day.traffic.light)
    ui.spacer()
    ui.label("♥ {day.hearts()}", style: fond)
    ui.label("Takings {cedis(day.till.takings)}", style: strong)
  })
}

fn countdown(light: Light) {
  :red(ticks_left) = light else return ui.label("GREEN! They're pulling away.", style: good)
  seconds = "{ticks_left.ceil_div(second)}".pad_start(2)
  style = if ticks_left > warning_ticks { bad } else { urgent }
  ui.label("RED {seconds}s {bar(ticks_left, red_ticks, 20)}", style: style)
}

// One row of the screen, with a heading at its left.
pub fn line(heading: Str, content: fn()) {
  ui.row(height: :fixed(1), () => {
    ui.label(" {heading}".pad_end(8), style: faint)
    content()
  })
}

// Two rows about the exchange that she's making, or the one that she's heading for.
pub fn exchange(day: Day) {
  call = day.current_call() else {
    line("Sale", () => ui.label("Use ← and → to jog to someone who's calling.", style: faint))
    return line("", () => {})
  }

  line("Sale", () => ui.label(situation(call)))
  line("", () => for handoff in Handoff.all { handoff_progress(day, call, handoff) })
}

fn situation(call: Call) -> Text {
  order = call.order
  (cost, payment) = (cedis(order.cost()), order.payment.text())
  match call.handoff {
    :bag => "{order.name} wants {bags(order)} for {cost}, and holds up {payment}."
    :bill => "{order.name} has {bags(order)} for {cost}. Take the {payment}."
    :change => "{order.name} has paid, and is waiting for {cedis(order.change_due())} in change."
  }
}

const progress_cells = 5

fn handoff_progress(day: Day, call: Call, handoff: Handoff) {
  if handoff == :change and call.order.change_due() == 0 {
    return ui.label("no change needed", style: good)
  }

  (done, work) = if Int(handoff) < Int(call.handoff) {
    (1, 1)
  } else if day.seller.handing is some(handing) and handing.handoff == handoff {
    (handing.done, handing.work)
  } else {
    (0, 1)
  }

  style = if handoff == call.handoff { urgent } else if done == work { good } else { faint }
  ui.label("{handoff.name} {bar(done, work, progress_cells)}  ", style: style)
  if handoff != :change { return }

  if day.till.change_for(call.seat, call.order) is some(change) {
    ui.label(change_text(change))
  } else {
    ui.label("✗ can't make {cedis(call.order.change_due())}", style: bad)
  }
}

// More pieces than this may not fit beside the handoffs on a screen of 80 columns.
const most_pieces_listed = 10

fn change_text(change: Cash) -> Text {
  if change.size() <= most_pieces_listed { return change.text() }
  used = Piece.all.reversed().filter(piece => change.count(piece) > 0)
  used.map(piece => "{piece.text()}×{change.count(piece)}").join(" ")
}

pub fn news(latest: News?) {
  line("", () => if latest is some(item) {
    (text, style) = news_text(item)
    ui.label(text, style: style)
  })
}

fn news_text(item: News) -> (Text, Style) {
  match item {
    :sold(order, change, is_won_over) => {
      how = if change.size() == 0 {
        "paid exactly"
      } else {
        "has {cedis(change.value())} in change"
      }

      ending = if is_won_over { ", and will look for you tomorrow. ♥" } else { "." }
      ("{order.name} {how}{ending}", good)
    }
    :no_change(order, :bag) =>
      ("No change for {order.name}. Press o to sell anyway, and owe it.", bad)
    :no_change(order, _) => ("No change for {order.name} yet. Find someone with coins.", bad)
    :outrun(handoff) => ("Too late! The bus got away before the {handoff.name}.", bad)
  }
}

pub fn pouch(money: Cash) { line("Pouch", () => piece_counts(money)) }

// Call this inside a row.
pub fn piece_counts(money: Cash) {
  for piece in Piece.all {
    count = money.count(piece)
    ui.label("{piece.text()}×{count} ".pad_end(9), style: piece_style(piece, count))
  }
}

fn piece_style(piece: Piece, count: Size) -> Style {
  if piece.is_coin {
    if count == 0 { bad } else { urgent }
  } else {
    if count == 0 { faint } else { plain }
  }
}

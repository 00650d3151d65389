// The lines of text above and below the street.
import extra/term_ui as ui
import extra/tui { Run, Style }
import ./cash { Cash, Piece }
import ./day { Day }
import ./look { bad, bar, cedis, faint, good, plain, strong, urgent }
import ./traffic { Light, lights_in_a_day, red_ticks }
import ./units { second }

// The countdown changes color with this long to go.
const warning_ticks = 8 * second

pub fn header(day: Day) {
  ui.row(gap: 3, padding: (1, 0), () => {
    ui.label("Light {day.traffic.light_number} of {lights_in_a_day}", style: strong)
    countdown(day.traffic.light)
    ui.spacer()
    ui.label("Takings {cedis(day.till.takings)}", style: strong)
  })
}

fn countdown(light: Light) {
  :red(ticks_left) = light else return ui.label("GREEN! They're pulling away.", style: good)
  seconds = "{ticks_left.ceil_div(second)}".pad_start(2)
  style = if ticks_left > warning_ticks { bad } else { urgent }
  ui.label("RED {seconds}s {bar(ticks_left, red_ticks, 20)}", style: style)
}

fn heading(text: Str) -> Run { Run { text: " {text}".pad_end(8), style: faint } }

pub fn pouch(money: Cash) {
  counts = Piece.all.map(piece => {
    count = money.count(piece)
    Run { text: "{piece.text()}×{count}".pad_end(9), style: piece_style(piece, count) }
  })

  ui.styled_text([heading("Pouch")] + counts)
}

fn piece_style(piece: Piece, count: Size) -> Style {
  if piece.is_coin {
    if count == 0 { bad } else { urgent }
  } else {
    if count == 0 { faint } else { plain }
  }
}

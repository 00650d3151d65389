// What the screen shows, and what each key does.
import extra/term_ui as ui
import ./app { App, random_day_number }
import ./book
import ./day { Day }
import ./look { faint }
import ./panels
import ./report
import ./street
import ./units { second }

const tick_time = 1s / second

// This runs again after every key or timer, so the state changes only inside a handler.
pub fn show(edit app: App) {
  if app.day.is_over() { dusk(edit app) } else { roadside(edit app.day) }
  if ui.is_pressed(:char('q')) { ui.quit() }
}

fn key_help(text: Str) { ui.label(" {text}   q quit", style: faint) }

fn roadside(edit today: Day) {
  if ui.every("tick", tick_time) { today.tick() }
  if ui.is_pressed(:left) { today.head(:back) }
  if ui.is_pressed(:right) { today.head(:forward) }
  if ui.is_pressed(:char(' ')) { today.ask(:usual) }
  if ui.is_pressed(:char('o')) { today.ask(:even_if_marked) }

  panels.header(today)
  ui.canvas(height: :fixed(street.rows), (edit frame) => street.draw(edit frame, today))
  panels.exchange(today)
  panels.news(today.news)
  panels.pouch(today.till.pouch)
  book.summary(today)
  key_help("← → next caller   space hand over   o sell and owe")
}

// Space does nothing here, since the player may still be pressing it as the day ends.
fn dusk(edit state: App) {
  report.show(state.day, state.day_number)
  key_help("n new game   r this day again")
  if ui.is_pressed(:char('n')) { state = App.new(random_day_number()) }
  if ui.is_pressed(:char('r')) { state = App.new(state.day_number) }
}

// What the screen shows, and what each key does.
import extra/term_ui as ui
import ./app { App }
import ./book
import ./panels
import ./street
import ./units { second }

const tick_time = 1s / second

// This runs again after every key or timer, so the state changes only inside a handler.
pub fn show(edit app: App) {
  if ui.every("tick", tick_time) { app.day.tick() }
  if ui.is_pressed(:left, help: "back") { app.day.head(:back) }
  if ui.is_pressed(:right, help: "forward") { app.day.head(:forward) }
  if ui.is_pressed(:char(' '), help: "hand over") { app.day.ask(:usual) }
  if ui.is_pressed(:char('o'), help: "sell and owe") { app.day.ask(:even_if_marked) }
  if ui.is_pressed(:char('q'), help: "quit") { ui.quit() }

  panels.header(app.day)
  ui.canvas(height: :fixed(street.rows), (edit frame) => street.draw(edit frame, app.day))
  panels.exchange(app.day)
  panels.news(app.day.news)
  panels.pouch(app.day.till.pouch)
  book.summary(app.day)
  ui.key_help()
}

// What the screen shows, and what each key does.
import extra/term_ui as ui
import ./app { App, Page, random_day_number }
import ./book
import ./day { Day }
import ./guide
import ./look { faint, strong }
import ./panels
import ./report
import ./street
import ./units { second }

const tick_time = 1s / second
const least_columns = 80
const least_rows = 24

// This runs again after every key or timer, so the state changes only inside a handler.
pub fn show(edit app: App) {
  ui.with_size((columns, rows) => {
    if columns < least_columns or rows < least_rows {
      return ui.text(
        "The game waits until the terminal is {least_columns} by {least_rows}. Press q to quit."
      )
    }

    match app.page {
      :guide => how_to_play(edit app.page)
      :paused => paused(app.day, edit app.page)
      :selling if app.day.is_over() => dusk(edit app)
      :selling => roadside(edit app.day, edit app.page)
    }
  })

  if ui.is_pressed(:char('q')) { ui.quit() }
}

fn key_help(text: Str) { ui.label(" {text}   q quit", style: faint) }

fn how_to_play(edit page: Page) {
  guide.show()
  key_help("space play")
  if ui.is_pressed(:char(' ')) or ui.is_pressed(:char('?')) { page = :selling }
}

fn paused(today: Day, edit page: Page) {
  panels.header(today)
  ui.column(height: :fill, gap: 1, padding: (1, 1), () => {
    count = today.till.tabs.size.with_noun("unfinished exchange", "unfinished exchanges")
    ui.label("Paused. The book has {count}.", style: strong)
    book.in_full(today)
  })

  key_help("space carry on   ↑ ↓ scroll")
  if ui.is_pressed(:char(' ')) or ui.is_pressed(:char('p')) { page = :selling }
}

fn roadside(edit today: Day, edit page: Page) {
  if ui.every("tick", tick_time) { today.tick() }
  if ui.is_pressed(:left) { today.head(:back) }
  if ui.is_pressed(:right) { today.head(:forward) }
  if ui.is_pressed(:char(' ')) { today.ask(:usual) }
  if ui.is_pressed(:char('o')) { today.ask(:even_if_marked) }
  if ui.is_pressed(:char('p')) { page = :paused }
  if ui.is_pressed(:char('?')) { page = :guide }

  panels.header(today)
  ui.canvas(height: :fixed(street.rows), (edit frame) => street.draw(edit frame, today))
  panels.exchange(today)
  panels.news(today.news())
  panels.pouch(today.till.pouch)
  book.summary(today)
  key_help("← → jog   space hand over   o sell and owe   p pause   ? help")
}

// Space does nothing here, since the player may still be pressing it as the day ends.
fn dusk(edit state: App) {
  report.show(state)
  key_help("t tomorrow   b buy coins   n new game   r this day again   ↑ ↓ scroll")
  if ui.is_pressed(:char('t')) { state.start_tomorrow() }
  if ui.is_pressed(:char('b')) { state.day.buy_coins() }
  if ui.is_pressed(:char('n')) { state = App.new(random_day_number(), :selling) }
  if ui.is_pressed(:char('r')) { state.replay_day() }
}

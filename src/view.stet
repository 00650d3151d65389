// What the screen shows, and what each key does.
import extra/term_ui as ui
import ./app { App, Question, random_day_number }
import ./book
import ./guide
import ./look { faint, strong, urgent }
import ./panels
import ./report
import ./street
import ./units { second }

const tick_time = 1s / second
const least_columns = 80
const least_rows = 24

// This runs again after every key or timer, so the state changes only inside a handler.
pub fn show(edit app: App) {
  ui.with_size((columns, rows) => {
    if columns < least_columns or rows < least_rows {
      if ui.is_pressed(:char('q')) { ui.quit() }
      return ui.text(
        "The game waits until the terminal is {least_columns} by {least_rows}. Press q to quit."
      )
    }

    match app.page {
      :opening_guide | :guide => how_to_play(edit app)
      :paused => paused(edit app)
      :today if app.day.is_over() => dusk(edit app)
      :today => roadside(edit app)
    }
  })
}

// The last line of every page, which lists its keys unless a question is being asked.
fn footer(edit app: App, keys: Str) {
  if app.question is some(question) { return ask(edit app, question) }

  ui.label(" {keys}   q quit", style: faint)
  if ui.is_pressed(:char('q')) {
    if app.page is :opening_guide { ui.quit() } else { app.question = :quit }
  }
}

// This takes every key but Ctrl-C before the page above can act on it.
fn ask(edit app: App, question: Question) {
  ui.row(() => {
    ui.label(" {question.wording}", style: urgent)
    ui.label("   y yes   any other key no", style: faint)
  })

  ui.intercept_keys(event => {
    match event {
      :key(:char('c'), :ctrl) => return false
      :key(:char('y'), :plain) => go_ahead(edit app, question)
      :key(_, _) => {}
      else => return false
    }

    app.question = none
    true
  })
}

fn go_ahead(edit app: App, question: Question) {
  match question {
    :new_game => app = App.new(random_day_number(), :today)
    :replay_day => app.replay_day()
    :quit => ui.quit()
  }
}

fn how_to_play(edit app: App) {
  guide.show()
  footer(edit app, "space play")
  if ui.is_pressed(:char(' ')) or ui.is_pressed(:char('?')) { app.page = :today }
}

fn paused(edit app: App) {
  today = app.day
  panels.header(today)
  ui.column(height: :fill, gap: 1, padding: (1, 1), () => {
    count = today.till.tabs.size.with_noun("unfinished exchange", "unfinished exchanges")
    ui.label("Paused. The book has {count}.", style: strong)
    book.in_full(today)
  })

  footer(edit app, "space carry on   ↑ ↓ scroll")
  if ui.is_pressed(:char(' ')) or ui.is_pressed(:char('p')) { app.page = :today }
}

fn roadside(edit app: App) {
  edit today = app.day
  if app.question is none and ui.every("tick", tick_time) { today.tick() }
  if ui.is_pressed(:left) { today.head(:back) }
  if ui.is_pressed(:right) { today.head(:forward) }
  if ui.is_pressed(:char(' ')) { today.request_handoff(:usual) }
  if ui.is_pressed(:char('o')) { today.request_handoff(:even_if_marked) }
  if ui.is_pressed(:char('p')) { app.page = :paused }
  if ui.is_pressed(:char('?')) { app.page = :guide }

  panels.header(today)
  ui.canvas(height: :fixed(street.rows), (edit frame) => street.draw(edit frame, today))
  panels.exchange(today)
  panels.news(today.news())
  panels.pouch(today.till.pouch)
  book.summary(today)
  footer(edit app, "← → jog   space hand over   o sell and owe   p pause   ? help")
}

// Space does nothing here, since the player may still be pressing it as the day ends.
fn dusk(edit app: App) {
  report.show(app)
  footer(edit app, "t tomorrow   b buy coins   n new game   r retry   ↑ ↓ scroll   ? help")
  if ui.is_pressed(:char('t')) { app.start_tomorrow() }
  if ui.is_pressed(:char('b')) { app.day.buy_coins() }
  if ui.is_pressed(:char('n')) { app.question = :new_game }
  if ui.is_pressed(:char('r')) { app.question = :replay_day }
  if ui.is_pressed(:char('?')) { app.page = :guide }
}

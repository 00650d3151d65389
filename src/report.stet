// The screen that ends the day.
import extra/term_ui as ui
import extra/tui { Style }
import ./app { App }
import ./book
import ./look { cedis, faint, fond, good, strong, urgent }
import ./panels { piece_counts }
import ./till { Till, bag_price }

pub fn show(app: App) {
  day = app.day
  ui.column(height: :fill, gap: 1, padding: (2, 1), () => {
    ui.column(() => {
      heading(app.day_number)
      section("Takings", good, () => takings(app))
      section("Pouch", faint, () => ui.row(() => piece_counts(day.till.pouch)))
    })

    section("Tomorrow", fond, () => tomorrow(app))
    section("Unfinished", urgent, () => unfinished(day.till))
    book.in_full(day)
  })
}

// This takes two rows. The second is blank, unless the day's number is too long for the first.
fn heading(day_number: Int) {
  sentence = "Dusk. The last bus has gone, and you sit down to count."
  label = "Day {day_number}"
  ui.with_size(height: :fixed(2), (columns, _) => {
    if sentence.char_count() + 1 + label.char_count() <= columns {
      ui.row(() => {
        ui.label(sentence, style: strong)
        ui.spacer()
        ui.label(label, style: faint)
      })
    } else {
      ui.label(sentence, style: strong)
      ui.label(label, style: faint, align: :right)
    }
  })
}

fn section(title: Str, style: Style, content: fn()) {
  ui.row(() => {
    ui.label(title.pad_end(12), style: style)
    ui.column(width: :fill, content)
  })
}

fn takings(app: App) {
  till = app.day.till
  bags = (till.takings / bag_price).with_noun("bag", "bags")
  ui.label("{cedis(till.takings)} for {bags}", style: strong)
  ui.label("You began with {cedis(app.morning.till.held())}, and now hold {cedis(till.held())}.")
  if app.days_played > 1 {
    ui.label("{cedis(till.total_takings())} over {app.days_played} days")
  }
}

fn tomorrow(app: App) {
  hearts = app.day.hearts()
  ui.label("{hearts.with_noun("customer", "customers")} will look for you", style: strong)
  if hearts > 0 { ui.text("♥ ".repeat(hearts), style: fond) }
  if app.days_played > 1 {
    regulars = app.morning.passengers.regulars.expected.size.with_noun("regular", "regulars")
    ui.label("Kept {app.day.passengers.regulars.kept} of {regulars}")
  }
}

fn unfinished(till: Till) {
  tabs = till.tabs.values()
  if tabs.is_empty() { return ui.label("None. Everyone is square.", style: strong) }

  debts = cedis(tabs.sum(tab => tab.debt()))
  unpaid = cedis(tabs.filter(tab => not tab.is_paid).sum(tab => tab.order.cost()))
  count = tabs.size.with_noun("exchange", "exchanges")
  ui.label("{count}: you owe {debts}, and are owed {unpaid}", style: strong)
}

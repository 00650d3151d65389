// Shows the unfinished exchanges.
import extra/term_ui as ui
import ./day { Day }
import ./look { cedis, faint, plain, urgent }
import ./panels { line }
import ./routes { Route, Seat }
import ./till { Tab }
import ./traffic { Traffic }

data Entry { text: Text, is_here: Bool }

// Those who are on the road now come first.
fn entries(day: Day) -> List<Entry> {
  day.till.tabs
    .map((seat, tab) => Entry {
      text: describe(seat, tab, day.traffic),
      is_here: day.traffic.bus(seat.route) is not none,
    })
    .sorted_by(entry => not entry.is_here)
}

fn describe(seat: Seat, tab: Tab, traffic: Traffic) -> Text {
  balance = if tab.is_paid {
    "You owe {tab.order.name} {cedis(tab.debt())}"
  } else {
    "{tab.order.name} owes you {cedis(tab.order.cost())}"
  }

  set_aside = tab.set_aside.value()
  note = if set_aside > 0 { " · {cedis(set_aside)} set aside" } else { "" }
  "{balance} · {seat.route.sign} bus, {whereabouts(seat.route, traffic)}{note}"
}

fn whereabouts(route: Route, traffic: Traffic) -> Text {
  if traffic.bus(route) is not none { return "here now" }
  light_number = traffic.next_light_for(route) else return "back tomorrow"
  "back at light {light_number}"
}

// Fills the rest of the screen with as many entries as fit.
pub fn summary(day: Day) {
  all = entries(day)
  ui.with_size((_, rows) => {
    if all.is_empty() {
      return line("Book", () => ui.label("Nothing is owed.", style: faint))
    }

    shown = if all.size <= rows { all.size } else { max(rows - 1, 0) }
    for row, entry in all[..shown] {
      style = if entry.is_here { urgent } else { plain }
      line(if row == 0 { "Book" } else { "" }, () => ui.label(entry.text, style: style))
    }

    if shown < all.size {
      line("", () => ui.label("and {all.size - shown} more", style: faint))
    }
  })
}

// Shows every entry, in a list that scrolls.
pub fn in_full(day: Day) {
  all = entries(day)
  ui.scroll_list("book", all.size, row => ui.text(all[row].text))
}

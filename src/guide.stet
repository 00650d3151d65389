// The page that opens the game, and says how to play it.
import extra/term_ui as ui
import extra/tui { Style }
import ./look { bad, cedis, fond, good, strong, urgent }
import ./till { bag_price }
import ./traffic { lights_in_a_day, red_ticks }
import ./units { second }

pub fn show() {
  ui.column(height: :fill, gap: 1, padding: (2, 1), () => {
    ui.label(`\▒▒▒/  CHIPS BEFORE THE GREEN`, style: urgent)
    ui.text(
      "Plantain chips, {cedis(bag_price)} a bag! The day has {lights_in_a_day} red lights of "
        + "{red_ticks / second} seconds each, and a sale takes three handoffs: bag, bill, change. "
        + "Finish before the bus pulls away, or it goes in your book until that bus comes round again. "
        + "A bus that leaves light {lights_in_a_day - 1} or {lights_in_a_day} won't be back today."
    )

    ui.column(() => {
      legend("← →", strong, "Jog to the next caller. The top line is a map of the road.")
      legend("space", strong, "Make the next handoff. It's slower beside a rolling bus.")
      legend("o", strong, "Start a sale that's marked ✗, and owe the change.")
      legend("b", strong, "At dusk, buy coins. The kiosk breaks your bills for free.")
      legend("t", strong, "At dusk, start tomorrow with the same pouch and book.")
    })

    ui.column(() => {
      legend("+ coins", good, "Exact money. It's the best way to refill your pouch.")
      legend("○ chg", strong, "You can change this, though it will cost you coins.")
      legend("✗", bad, "Your pouch can't make this change.")
      legend("!", urgent, "An exchange that you haven't finished.")
      legend("♥", fond, "Start while this shows, and finish. They'll be back tomorrow.")
      legend("★", fond, "A regular, who waits until the bus leaves. Sell to keep them.")
    })

    ui.text("Mind your (1) and (2) coins. A pouch of twenties can't change a five.")
  })
}

fn legend(sign: Str, style: Style, meaning: Str) {
  ui.row(() => {
    ui.label(sign, style: style, width: :fixed(10))
    ui.label(meaning)
  })
}

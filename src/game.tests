// The game on a terminal that isn't there, for the tests that read the screen.
import extra/term_ui as ui
import ./app { App }
import ./units { second }
import ./view

pub data Game { app: App, session: ui.Session }

pub fn Game.new(day_number: Int = 1) -> Game {
  var game = Game { app: App.new(day_number, :selling), session: ui.Session.new((80, 24)) }
  _ = game.screen()
  game
}

pub fn Game.screen(edit self) -> Text {
  @session.render((edit provider) => with ui.View = edit provider { view.show(edit @app) }).text()
}

pub fn Game.press(edit self, keys: Str) {
  @session.send_keys(keys)
  _ = @screen()
}

pub fn Game.wait(edit self, ticks: Int) {
  for _ in 0..ticks {
    @session.advance(1s / second)
    _ = @screen()
  }
}

pub fn Game.skip_to_dusk(edit self) {
  while not @app.day.is_over() { @app.day.tick() }
}

// Takes every bill that she can get to, and gives nobody their change.
pub fn Game.run_up_debts(edit self, until_light: Int) {
  edit today = @app.day
  while today.traffic.light_number < until_light {
    from = today.chosen_call()?.position else today.seller.position
    if today.chosen_call() is some(call) and call.handoff != :change {
      if today.seller.handing is none and today.seller.requests.is_empty() {
        today.ask(:even_if_marked)
      }
    } else if today.calls().first_where(call => call.handoff != :change) is some(next) {
      today.head(if next.position > from { :forward } else { :back })
    }

    today.tick()
  }
}

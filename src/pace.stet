// Runs a race's clock in real time.
import extra/term_ui as ui
import ./game { Game }

const tick_time = 125ms
const slow_tick_time = 375ms

// Once there's nothing left to steer, the race hurries to its finish.
const hurried_tick_time = 45ms

pub fn tick_if_due(edit game: Game) {
  if game.phase is :racing and ui.every("tick", tick_length(game)) { game.tick() }
}

fn tick_length(game: Game) -> Duration {
  if game.is_decided() {
    hurried_tick_time
  } else if game.is_slow_motion {
    slow_tick_time
  } else {
    tick_time
  }
}

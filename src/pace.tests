// How fast a race's clock runs.
import ./player { Player }

test "the race hurries once every color has passed the last gate" {
  (keys, ms) = each((" ", 125), ("s ", 375))
  var player = Player.after(:first_win, keys)
  expect List.filled_by(7, _ => player.wait().ms()) == [ms, ms, ms, ms, ms, 45, 45]
}

test "flicking slow motion on and off between ticks doesn't hold the clock back" {
  var player = Player.after(:final, " ")
  for _ in 0..40 {
    player.press("ss")
    player.session.advance(25ms)
    _ = player.screen()
  }

  expect player.game.clock == 8
}

// How fast a race's clock runs.
import ./player { Player }

test "the race hurries once every color has passed the last gate" {
  (keys, ms) = each((" ", 125), ("s ", 375))
  var player = Player.after(:first_win, keys)
  expect List.filled_by(7, _ => player.wait().ms()) == [ms, ms, ms, ms, ms, 45, 45]
}

test "flicking slow motion on and off between ticks doesn't hold the clock back" {
  var player = Player.after(:final, " ")
  for _ in 0..40 {
    player.press("ss")
    player.session.advance(25ms)
    _ = player.screen()
  }

  expect player.game.clock == 8
}

test "slow motion lasts through a retry and into the next course, but not into a new game" {
  var player = Player.new(1, :first_win)
  for (keys, is_slow) in [("s", true), ("r", true), ("n", true), ("\tg", false)] {
    player.press(keys)
    expect player.screen().lines()[0].contains("slow motion") == is_slow
  }
}

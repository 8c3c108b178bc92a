// When a win's stars are earned, what costs one, and the cup.
import ./level { Level }
import ./player { Action, Player }
import ./race

type Pause = Int where 0 <= it <= 4
type TrackKey = Int where 0 <= it < 15
type Presses = List<(Pause, TrackKey)> where it.size <= 6

// Something that a player can do in a race without steering it.
type Stall = Action
  where it is :wait | :slow | :space | :rules | :scores | :shrink | :resize | :suspend | :redraw

type Stalls = List<(Stall, u8)> where it.size <= 6

test "leaving keeps the stars once the last color has finished, and not a tick sooner" {
  tick = each(62..=72)
  var player = Player.winning_until(tick)
  player.press(each("n", "r", "w") + "\t")
  expect player.screen().contains(if tick == 62 { " 0 of 30" } else { " 3 of 30" })
  expect player.game.score.stars(:first_win) == player.game.score.total()
}

test "a hint after the finish takes nothing from that race, but counts against the next" {
  var player = Player.winning_until(65)
  player.press("h")
  player.wait_for_photo()
  screen = player.screen()
  expect player.game.clock == 73 and screen.contains("PHOTO FINISH")
  expect screen.lines()[2].ends_with("★★★")
  player.press("\t")
  expect player.screen().contains(" 3 of 30")

  player.press("\tr ")
  player.wait_for_photo()
  expect player.screen().lines()[2].ends_with("★★☆") and player.game.score.total() == 3
}

test "the stars are settled at the finish, whatever is pressed next" (
  seed: Int,
  level: Level,
  is_hinted: Bool,
  is_slow: Bool,
  presses: Presses,
) {
  var player = Player.new(seed, level)
  player.press((if is_hinted { "h" } else { "" }) + (if is_slow { "s " } else { " " }))
  (course, stars) = (copy player.game.course, 3 - Int(is_hinted) - Int(is_slow))
  finish = race.arrivals(course.track, course.solution).max() else panic("there are seven")
  for tick in 0..finish {
    expect player.game.score.total() == 0
    for flip in course.solution {
      if flip.time == tick { player.press("{flip.gate + 1}") }
    }

    player.game.tick()
  }

  for (ticks, key) in presses {
    player.skip_ticks(ticks)
    player.press("1234u rshwnp?\t\r"[key..key + 1])
    expect player.game.score.stars(level) == stars
  }

  // If the race is still on the track, its photo comes on time and shows those stars.
  if player.game.clock < finish { return }
  player.game.close_sheet()
  if player.game.phase is :paused { player.press(" ") }
  player.skip_to_photo()
  expect player.game.clock == finish + 10 and player.game.score.total() == stars
  expect player.stars_in_photo() == stars
}

test "slow motion takes three times as long, and the photo shows what it cost" {
  var player = Player.after(:first_win, "1s ")
  expect player.wait() == 375ms and player.screen().contains("slow motion")
  player.wait_for_photo()
  expect player.screen().count("★★☆") == 2
}

test "firing in slow motion costs a star, even if it's off by the first tick" {
  var player = Player.after(:first_win, "1s ")
  player.session.advance(300ms)
  player.press("s")
  expect player.game.clock == 0
  player.wait_for_photo()
  expect player.game.score.total() == 2
}

// On this course, every color reaches the only gate on tick 5.
test "three stars mean that the flash reached its gate at full speed" (stalls: Stalls) {
  var player = Player.new(1, :first_win), taken = 0s
  player.press(each("1 ", "1s "))
  for (stall, ms) in stalls {
    if player.game.clock >= 5 { break }
    player.make(stall)

    // The game is out of sight for a second. Its timers don't count the time that it's suspended.
    if stall is :shrink | :suspend { taken += 1s }
    var left = Duration.from_ms(Int(ms))
    while left > 0s and player.game.clock < 5 {
      step = min(left, player.session.next_timeout() else left)
      player.session.advance(step)
      _ = player.screen()
      (taken, left) = (taken + step, left - step)
    }
  }

  if player.game.sheet is not none { player.press("\r") }
  if player.game.phase is :paused { player.press(" ") }
  while player.game.clock < 5 { taken += player.wait() }
  player.skip_to_photo()
  expect player.game.score.total() == 2 or (player.game.score.total() == 3 and taken == 625ms)
}

test "winning all ten courses takes the cup, and g starts a new game" {
  var player = Player.new(3, :first_win)
  player.press("\t")
  expect player.screen().contains("10 courses to go")
  player.press("\th")
  for _ in Level.all {
    player.play_solution()
    player.press("\r")
  }

  screen = player.screen()
  expect screen.contains("Violet takes the Spectrum Cup!") and screen.contains("29 of 30 stars")
  expect screen.contains("--seed 3")
  player.press("g")
  expect player.screen().contains("Course 1 of 10") and player.game.score.total() == 0
  player.press("\tl")
  expect player.rows()[1] == "Game 3 course 10 29 of 30 stars ★ cup"
}

test "the cup needs a win on every course, and the scores list each one's stars" {
  var player = Player.new(3, :first_win)
  (skipped, headline) = each((some(4), "1 course to go"), (none, "Violet is ultra."))
  for at in 0..10 {
    if at == skipped {
      player.press("n")
    } else {
      player.play_solution()
      player.press("\r")
    }
  }

  screen = player.screen()
  expect screen.contains(headline)
  for at, line in screen.lines()[5..15] {
    expect line.ends_with(if at == skipped { "☆☆☆" } else { "★★★" })
  }

  player.press("l")
  expect player.rows()[0].contains("cup") == (skipped is none)
}

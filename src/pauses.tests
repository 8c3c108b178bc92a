// What pauses a race: a sheet, too small a terminal, or Ctrl-Z.
import extra/term_ui as ui
import ./game { Game }
import ./level { Level }
import ./player { Action, Moves, Player, every_key }

// A game on each of its screens, and in each state of a race.
fn Player.anywhere() -> Player {
  (keys, ticks) =
    each(("", 0), ("1 ", 3), ("1  ", 0), ("w", 3), (" ", 250), (" ?", 0), (" \t", 0), (" \tl", 0))
  var player = Player.after(:middle_split, keys)
  player.skip_ticks(ticks)
  player
}

test "the rules pause a race, and the gates can't be flipped behind them" {
  var player = Player.after(:first_win, " ?1")
  expect player.screen().contains("tired of finishing last")
  player.press(each("\r", " ", "?"))
  expect player.screen().contains("Paused") and player.game.flips.is_empty()
}

test "a sheet holds the race still, and takes only its own keys" {
  var player = Player.new(1, :middle_split)
  (opener, own_keys) = each(("?", "\r\t\x1b ?q"), ("\t", "\r\t\x1b ?qgl"), ("\tl", "\r\t\x1bq"))
  player.press(each(" ", "w") + opener)
  was = copy player.game
  expect was.phase is :paused and was.sheet is not none
  for key in every_key().filter(key => not own_keys.contains(key.lower_ascii())) {
    player.session.advance(1s)
    player.press(key)
    expect player.game == was
  }
}

test "a paused replay says so" {
  var player = Player.after(:first_win, "w ")
  expect player.screen().contains("Paused") and not player.screen().contains("gates still work")
}

test "the race waits while the terminal is too small" {
  var player = Player.after(:first_win, " ")
  player.session.resize(each((79, 24), (80, 23)))
  expect player.screen().contains("needs 80 columns")
  player.session.advance(10s)
  player.press("Q")
  expect player.game.clock == 0 and player.session.has_quit()
}

test "only quitting works while the terminal is too small" {
  var player = Player.anywhere()
  var twin = player.twin()
  if twin.game.phase is :racing { twin.press(" ") }
  (was, screen) = (copy twin.game, twin.screen())
  player.session.resize(each((79, 24), (80, 23), (200, 1), (1, 60)))
  _ = player.screen()
  for key in every_key().filter(key => key.lower_ascii() != "q") {
    player.session.advance(1s)
    player.press(key)
    expect player.game == was and not player.session.has_quit()
  }

  // Nor were the keys or the ticks saved up for later.
  player.session.resize((80, 24))
  expect player.screen() == screen and player.game == was

  player.session.resize((79, 23))
  player.press("q")
  expect player.session.has_quit()
}

test "a resize that leaves room for the game isn't a pause" {
  var player = Player { game: Game.new(1), session: ui.Session.new((100, 30)) }
  player.press("1 ")
  player.wait_until(2)
  player.session.resize((80, 24))
  expect not player.screen().contains("Paused") and player.wait() == 125ms
  player.wait_for_photo()
  expect player.game.score.total() == 3
}

test "shrinking the terminal or Ctrl-Z pauses a race, and costs a star until it's decided" {
  (tick, stars) = each((2, 2), (4, 2), (5, 3), (10, 3), (65, 3))
  var player = Player.winning_until(tick)
  if each("shrink", "suspend") == "shrink" {
    player.resize(70, 20)
    player.session.advance(10s)
    player.session.resize((80, 24))
  } else {
    player.suspend()
  }

  for _ in 0..3 {
    expect player.screen().contains("Paused") and player.game.clock == tick
    player.session.advance(10s)
  }

  player.press(" ")
  player.wait_for_photo()
  expect player.game.is_won() and player.game.score.total() == stars
}

test "shrinking and Ctrl-Z do what Space does to a running race, and otherwise nothing" (
  level: Level,
  moves: Moves,
  ticks: u8,
) {
  var player = Player.new(1, level)
  for move in moves { player.make(move) }
  player.press(each("", " ", "w"))
  player.skip_ticks(ticks)

  var twin = player.twin()
  if twin.game.phase is :racing { twin.press(" ") }
  player.make(each(Action.shrink, :suspend))
  player.session.advance(10s)
  screen = player.screen()
  expect screen == twin.screen() and player.game == twin.game
  expect screen.contains("Paused") == (player.game.phase is :paused and player.game.sheet is none)
}

// The list of games: starting one, going back to one, and forgetting one.
import server/scenarios
import ./game { Game }
import ./level { Level }
import ./machine
import ./player { Moves, Player, every_key }
import ./screens { down, up }

// The scores, after a win with three stars on the first course.
fn Player.at_the_scores() -> Player {
  var player = Player.winning_until(73)
  player.press("\t")
  player
}

// The list, in a new game, with three stars in game 1.
fn Player.at_the_list() -> Player {
  var player = Player.at_the_scores()
  player.press("g\tl")
  player
}

test "g starts a new game at once, and the old one stays on the list" {
  var player = Player.at_the_scores()
  player.press(each("g", "G"))
  seed = player.game.seed
  expect seed != 1 and player.game == Game.new(seed) and player.screen().contains("Course 1 of 10")

  player.press(each("\tl", "\tL"))
  expect player.rows()
    == ["› Game {seed} course 1 0 of 30 stars ◂ playing", "Game 1 course 1 3 of 30 stars"]
}

test "a game with no star, hint or replay drops off the list" {
  (keys, rows) = each(("", 1), ("1 ", 1), ("h", 2), ("w", 2))
  var player = Player.after(:first_tie, keys + "\tg")
  expect player.game.seed != 1 and player.game == Game.new(player.game.seed)
  player.press("\tl")
  expect player.rows().size == rows
}

test "choosing the game that I'm in leaves its race as it was" {
  var player = Player.winning_until(each(2, 62, 73))
  player.press("\t\r")
  was = copy player.game
  player.press("\tl\r")
  expect player.game == was
}

test "changing games abandons a race, and keeps a hint" {
  var player = Player.winning_until(62)
  player.press("h\tg\tl{down}\r")
  expect player.game.seed == 1 and player.game.phase is :setting_up and player.game.flips.is_empty()
  expect player.game.score.total() == 0 and not player.screen().contains("»")
  player.play_solution()
  expect player.game.score.total() == 2
}

test "the list scrolls to keep the highlight in view, and stops at its ends" {
  var player = Player.new(1, :first_win)
  seeds = List.filled_by(40, at => at + 1) + [Int.min_value()]
  for seed in seeds {
    player.game = Game.new(seed)
    player.press("h")
  }

  player.press("\tl{up}")
  expect player.rows()[0] == "› Game -9223372036854775808 course 1 0 of 30 stars ◂ playing"
  for (key, order) in [(down, seeds.reversed()), (up, seeds)] {
    for seed in order + [order[40]] {
      rows = player.rows()
      expect rows.size == 17 and rows.count(row => row.starts_with("›")) == 1
      expect rows.any(row => row.starts_with("› Game {seed} "))
      player.press(key)
    }
  }
}

test "a long list keeps the highlight in the middle, and counts the games out of view"
    with scenarios {
  (presses, first, above, below) = each(
    (8, 1, "", "↓ 23 more"),
    (9, 2, "↑ 1 more", "↓ 22 more"),
    (20, 13, "↑ 12 more", "↓ 11 more"),
    (39, 24, "↑ 23 more", ""),
  )

  machine.on_a_machine(() => {
    rest = `"level":"first_win","score":{"hinted":["first_win"]}`
    games = List.filled_by(40, at => "\{\"seed\":{at + 1},{rest}}")
    scenarios.write_file(machine.main_save, "\{\"games\":[{games.join(",")}]}\n")
    var running = machine.playing("")
    running.press("\tl" + down.repeat(presses), then: "› Game {presses + 1} ")

    screen = running.screen()
    seeds = screens.listed_games(screen).map(row => row.trim_prefix("› ").words().get(1)?.to_int())
    expect seeds == List.filled_by(17, at => some(first + at))
    expect screen.lines()[3].trim() == above and screen.lines()[21].trim() == below
  })
}

test "x isn't offered on the game that I'm in, and does nothing" {
  var player = Player.at_the_list()
  list = player.screen()
  player.press("xy")
  expect player.screen() == list and not list.contains("x forget")
}

test "x asks before it forgets a game, and only y does" {
  var player = Player.at_the_list()
  player.press(down)
  (was, list) = (copy player.game, player.screen())
  player.press("x")
  question = player.screen()
  expect question.contains("game 1 for good?") and question.contains("lose 3 stars")
  expect question.contains("not saved")

  for key in every_key().filter(key => not "ynq\r\x1b".contains(key.lower_ascii())) {
    player.press(key)
    expect player.screen() == question and not player.session.has_quit()
  }

  player.press(each("n", "N", "\r", "\x1b"))
  expect player.game == was and player.screen() == list

  player.press(each("xy", "XY"))
  expect player.rows() == ["› Game {was.seed} course 1 0 of 30 stars ◂ playing"]
}

test "x asks about a game with no stars too, and forgets just that one, hints and all" {
  var player = Player.new(1, :first_win)
  for seed in [1, 2, Int.min_value(), 4] {
    player.game = Game.new(seed)
    player.press("h")
  }

  player.press("\tl{down}x")
  expect player.screen().contains("Forget game -9223372036854775808 for good?")
  expect player.screen().contains("lose 0 stars")
  player.press("y")
  expect player.library.games.map(kept => kept.seed) == [4, 2, 1]
  expect player.rows()[1].starts_with("› Game 2 ")
  expect player.library.progress(Int.min_value()).score.hinted.is_empty()
}

test "q quits at the list and at the question" {
  var player = Player.at_the_list()
  player.press(each("q", "{down}xq"))
  expect player.session.has_quit() and player.library.games.size == 2
}

test "only y takes stars away, on a screen that says how many" (level: Level, moves: Moves) {
  var player = Player.after(level, each("", "hs"))
  player.make(:win)
  for move in moves { player.make(move) }
  while player.game.sheet is not none { player.press("\r") }
  player.press(each("", "?", "\t", "\tl", "\tg\tl{down}", "\tg\tl{down}x"))

  (stars, screen) = (player.library.progress(1).score.total(), player.screen())
  is_asking = screen.contains("game 1 ")
    and screen.contains(if stars == 1 { "lose 1 star." } else { "lose {stars} stars." })
  for key in player.session.active_events() {
    var trial = player.twin()
    trial.session.send_event(key)
    _ = trial.screen()
    expect (trial.library.progress(1).score.total() < stars)
      == (is_asking and key is :key(:char('y') | :char('Y'), _))
  }
}

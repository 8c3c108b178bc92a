// What each screen shows.
import ./player { Action, Move, Moves, Player, every_key }
import ./race
import ./screens { down, squeezed, up }

test "the generator's run can be played with the keys" {
  var player = Player.new(7, each(Level.all))
  player.play_solution()
  expect player.game.is_won()
}

test "the forecast follows the gates" {
  var player = Player.new(1, :first_win)
  expect player.screen()
    .contains("Wanted        V  ›  I  ›  B  ›  G  ›  Y  ›  O  ›  R                  not saved\n")
  expect player.screen().contains("Heading for   R  ›  O  ›  Y  ›  G  ›  B  ›  I  ›  V\n")
  expect not player.screen().contains("on course")
  player.press("1")
  expect player.screen()
    .contains("Heading for   V  ›  I  ›  B  ›  G  ›  Y  ›  O  ›  R   ✓ on course")
}

test "the race hurries once every color has passed the last gate" {
  (keys, ms) = each((" ", 125), ("s ", 375))
  var player = Player.after(:first_win, keys)
  expect List.filled_by(7, _ => player.wait().ms()) == [ms, ms, ms, ms, ms, 45, 45]
}

test "flicking slow motion on and off between ticks doesn't hold the clock back" {
  var player = Player.after(:final, " ")
  for _ in 0..40 {
    player.press("ss")
    player.session.advance(25ms)
    _ = player.screen()
  }

  expect player.game.clock == 8
}

test "the race waits while the terminal is too small" {
  var player = Player.after(:first_win, " ")
  player.session.resize(each((79, 24), (80, 23)))
  expect player.screen().contains("needs 80 columns")
  player.session.advance(10s)
  player.press("Q")
  expect player.game.clock == 0 and player.session.has_quit()
}

// A game on each of its screens, and in each state of a race.
fn Player.anywhere() -> Player {
  (keys, ticks) =
    each(("", 0), ("1 ", 3), ("1  ", 0), ("w", 3), (" ", 250), (" ?", 0), (" \t", 0), (" \tl", 0))
  var player = Player.after(:middle_split, keys)
  player.skip_ticks(ticks)
  player
}

test "only quitting works while the terminal is too small" {
  var player = Player.anywhere()
  var twin = player.twin()
  if twin.game.phase is :racing { twin.press(" ") }
  (was, screen) = (copy twin.game, twin.screen())
  player.session.resize(each((79, 24), (80, 23), (200, 1), (1, 60)))
  _ = player.screen()
  for key in every_key().filter(key => key.lower_ascii() != "q") {
    player.session.advance(1s)
    player.press(key)
    expect player.game == was and not player.session.has_quit()
  }

  // Nor were the keys or the ticks saved up for later.
  player.session.resize((80, 24))
  expect player.screen() == screen and player.game == was

  player.session.resize((79, 23))
  player.press("q")
  expect player.session.has_quit()
}

test "a sheet holds the race still, and takes only its own keys" {
  var player = Player.new(1, :middle_split)
  (opener, own_keys) = each(("?", "\r\t\x1b ?q"), ("\t", "\r\t\x1b ?qgl"), ("\tl", "\r\t\x1bq"))
  player.press(each(" ", "w") + opener)
  was = copy player.game
  expect was.phase is :paused and was.sheet is not none
  for key in every_key().filter(key => not own_keys.contains(key.lower_ascii())) {
    player.session.advance(1s)
    player.press(key)
    expect player.game == was
  }
}

test "each digit flips its own gate at the present tick, and no other key flips one" {
  var player = Player.after(:final, " ")
  player.wait_until(3)
  racing = copy player.game
  for key in every_key().filter(key => not "wWqQ".contains(key)) {
    player.game = racing
    player.press(key)
    expect player.game.flips == match key.to_int() {
      some(digit) if 1 <= digit <= 4 => [race.Flip { time: 3, gate: digit - 1 }]
      else => []
    }
  }
}

test "each level's advice fits on the screen" {
  chosen = each(Level.all)
  expect Player.new(1, chosen).screen().contains(level.advice(chosen))
}

test "any keys can be pressed on a screen of any size" (columns: u8, rows: u8, choices: List<u8>) {
  var player = Player.new(1, :final)
  player.resize(columns, rows)
  for choice in choices.first_items(30) {
    events = player.session.active_events()
    player.session.send_event(events[choice % events.size])
    player.session.advance(1s)
    expect player.screen() succeeds
  }
}

test "the photo finish shows each color's route and sum" {
  var player = Player.new(1, :first_split)
  player.play_solution()
  screen = player.screen()
  expect screen.contains("PHOTO FINISH") and screen.contains("Violet wins")
  expect screen.contains("1st Violet  5 + 20 mirrors + 16 air     =  41")
  expect screen.contains("7th Yellow  5 + 36 mirrors + 34 glass   =  75")
}

test "every sum in a photo finish adds up" (seed: Int, level: Level) {
  var player = Player.new(seed, level)
  for flip in copy player.game.course.solution {
    if flip.time == 0 { player.press("{flip.gate + 1}") }
  }

  player.press(" ")
  player.skip_to_photo()

  screen = player.screen()
  for line in screen.lines()[14..21] {
    numbers = line.words().filter_map(word => word.to_int())
    expect numbers.size == level.gates + 2
    expect numbers[..numbers.size - 1].sum() == numbers.last()
  }
}

test "each hint marks one more gate, and another course starts with none" {
  var player = Player.new(1, :first_split)
  for marks in [7, 14, 0, 7] {
    player.press("h")
    expect player.screen().lines()[5..20].sum(line => line.count("»")) == marks
  }

  player.press("p")
  expect not player.screen().contains("»")
}

test "the hints show where the procession divides" {
  var player = Player.after(:first_split, "hh")
  screen = player.screen()
  top_lanes = screen.lines()[5..12]
  expect top_lanes.map(line => line.count("»")) == [2, 2, 2, 1, 1, 1, 1]
}

test "w plays the generator's run" {
  var player = Player.after(:final, "w")
  player.wait_for_photo()
  expect player.screen().contains("1st Violet") and player.screen().contains("your turn")
}

test "slow motion takes three times as long, and the photo shows what it cost" {
  var player = Player.after(:first_win, "1s ")
  expect player.wait() == 375ms and player.screen().contains("slow motion")
  player.wait_for_photo()
  expect player.screen().count("★★☆") == 2
}

test "the rules pause a race, and the gates can't be flipped behind them" {
  var player = Player.after(:first_win, " ?1")
  expect player.screen().contains("tired of finishing last")
  player.press(each("\r", " ", "?"))
  expect player.screen().contains("Paused") and player.game.flips.is_empty()
}

test "winning all ten courses takes the cup, and g starts a new game" {
  var player = Player.new(3, :first_win)
  player.press("\t")
  expect player.screen().contains("10 courses to go")
  player.press("\th")
  for _ in Level.all {
    player.play_solution()
    player.press("\r")
  }

  screen = player.screen()
  expect screen.contains("Violet takes the Spectrum Cup!") and screen.contains("29 of 30 stars")
  expect screen.contains("--seed 3")
  player.press("g")
  expect player.screen().contains("Course 1 of 10") and player.game.score.total() == 0
  player.press("\tl")
  expect player.rows()[1] == "Game 3 course 10 29 of 30 stars ★ cup"
}

test "the cup needs a win on every course, and the scores list each one's stars" {
  var player = Player.new(3, :first_win)
  (skipped, headline) = each((some(4), "1 course to go"), (none, "Violet is ultra."))
  for at in 0..10 {
    if at == skipped {
      player.press("n")
    } else {
      player.play_solution()
      player.press("\r")
    }
  }

  screen = player.screen()
  expect screen.contains(headline)
  for at, line in screen.lines()[5..15] {
    expect line.ends_with(if at == skipped { "☆☆☆" } else { "★★★" })
  }

  player.press("l")
  expect player.rows()[0].contains("cup") == (skipped is none)
}

test "once every gate is hinted, no screen offers another hint" {
  (keys, ticks) = each(("h", 0), ("h ", 3), ("h ", 250))
  var player = Player.after(:first_win, keys)
  player.skip_ticks(ticks)
  expect not player.screen().contains("h hint") and not player.screen().contains("next gate")
}

test "a replay doesn't offer to flip the gates" {
  var player = Player.after(:first_split, "w")
  expect not player.screen().contains("flip")
}

// Whether the key that turned `earlier` into `now` did what this label says.
fn did_as_labeled(label: Str, earlier: Player, now: Player) -> Bool {
  (was, game, listed) = (earlier.game, now.game, earlier.library.games.size)
  match label {
    "flip" => game.flips.size == was.flips.size + 1
    "undo" => not was.flips.is_empty() and game.flips == was.flips[..was.flips.size - 1]
    "fire" | "go" => was.phase is not :racing and game.phase is :racing
    "pause" => was.phase is :racing and game.phase is :paused
    "retry" | "try again" | "race again" => game.phase is :setting_up and game.level == was.level
    "carry on" => Int(game.level) == Int(was.level) + 1 or game.sheet is some(:scores)
    "slow" => game.is_slow_motion
    "fast" => not game.is_slow_motion
    "hint" => game.hinted_gates == was.hinted_gates + 1
    "hide hints" => was.hinted_gates > 0 and game.hinted_gates == 0
    "watch a winning run" => game.is_replay and game.phase is :racing
    "help" => game.sheet is some(:rules)
    "play" if was.sheet is some(:games(row)) and row > 0 =>
      game.sheet is none and game.seed != was.seed
    "play" | "back to the track" => game.sheet is none
    "new game" => game.seed != was.seed and game == Game.new(game.seed)
    "forget" => was.sheet is some(:games(row)) and game.sheet == :question(row)
    "forget it" => game.sheet is some(:games(_)) and now.library.games.size == listed - 1
    "keep it" => game.sheet is some(:games(_)) and now.library.games.size == listed
    "my games" => game.sheet is some(:games(0))
    "move" => game.sheet is some(:games(_)) and (game.sheet != was.sheet or listed == 1)
    "back to the scores" => game.sheet is some(:scores) and game.score == was.score
    "quit" => now.session.has_quit()
    else => panic("this test doesn't know what {label} should do")
  }
}

// The keys that a name on the last row stands for.
fn keys_named(name: Str, sheet: game.Sheet?) -> List<Text> {
  if name.strip_prefix("1-")?.to_int() is some(last) {
    return List.filled_by(last, at => "{at + 1}")
  }

  match name {
    "Space" => [" "]
    "Enter" => ["\r"]
    "Esc" => ["\x1b"]
    "↑↓" => [if sheet is some(:games(0)) { down } else { up }]
    else => [name]
  }
}

test "every key that a screen offers does what the screen says" (level: Level, moves: Moves) {
  var player = Player.after(level, "h".repeat(each(0, level.gates - 1, level.gates)))
  for move in moves { player.make(move) }
  to_list: List<Move> = [:win, :scores, :new_game, :scores, :games]
  ending = each(List<Move>(), [:finish], to_list, to_list + [:down], to_list + [:down, :forget])
  for move in ending { player.make(move) }

  (was, screen) = (copy player.game, player.screen())
  var offers = screen.lines()[23].trim().split_text("  ").map(offer => Text(offer))
  if screen.contains("h for the next gate") { offers.push("h hint") }
  if screen.contains("h to hide") { offers.push("h hide hints") }
  for offer in offers {
    (name, some(label)) = offer.cut(' ') else panic("{offer} has no label")
    for key in keys_named(name, was.sheet) {
      var trial = player.twin()
      trial.press(key)
      expect did_as_labeled(label, player, trial)
    }
  }
}

test "leaving keeps the stars once the last color has finished, and not a tick sooner" {
  tick = each(62..=72)
  var player = Player.winning_until(tick)
  player.press(each("n", "r", "w") + "\t")
  expect player.screen().contains(if tick == 62 { " 0 of 30" } else { " 3 of 30" })
  expect player.game.score.stars(:first_win) == player.game.score.total()
}

test "a hint after the finish takes nothing from that race, but counts against the next" {
  var player = Player.winning_until(65)
  player.press("h")
  player.wait_for_photo()
  screen = player.screen()
  expect player.game.clock == 73 and screen.contains("PHOTO FINISH")
  expect screen.lines()[2].ends_with("★★★")
  player.press("\t")
  expect player.screen().contains(" 3 of 30")

  player.press("\tr ")
  player.wait_for_photo()
  expect player.screen().lines()[2].ends_with("★★☆") and player.game.score.total() == 3
}

type Pause = Int where 0 <= it <= 4
type TrackKey = Int where 0 <= it < 15
type Presses = List<(Pause, TrackKey)> where it.size <= 6

test "the stars are settled at the finish, whatever is pressed next" (
  seed: Int,
  level: Level,
  is_hinted: Bool,
  is_slow: Bool,
  presses: Presses,
) {
  var player = Player.new(seed, level)
  player.press((if is_hinted { "h" } else { "" }) + (if is_slow { "s " } else { " " }))
  (course, stars) = (copy player.game.course, 3 - Int(is_hinted) - Int(is_slow))
  finish = race.arrivals(course.track, course.solution).max() else panic("there are seven")
  for tick in 0..finish {
    expect player.game.score.total() == 0
    for flip in course.solution {
      if flip.time == tick { player.press("{flip.gate + 1}") }
    }

    player.game.tick()
  }

  for (ticks, key) in presses {
    player.skip_ticks(ticks)
    player.press("1234u rshwnp?\t\r"[key..key + 1])
    expect player.game.score.stars(level) == stars
  }

  // If the race is still on the track, its photo comes on time and shows those stars.
  if player.game.clock < finish { return }
  player.game.close_sheet()
  if player.game.phase is :paused { player.press(" ") }
  player.skip_to_photo()
  expect player.game.clock == finish + 10 and player.game.score.total() == stars
  expect player.stars_in_photo() == stars
}

test "shrinking the terminal or Ctrl-Z pauses a race, and costs a star until it's decided" {
  (tick, stars) = each((2, 2), (4, 2), (5, 3), (10, 3), (65, 3))
  var player = Player.winning_until(tick)
  if each("shrink", "suspend") == "shrink" {
    player.resize(70, 20)
    player.session.advance(10s)
    player.session.resize((80, 24))
  } else {
    player.suspend()
  }

  for _ in 0..3 {
    expect player.screen().contains("Paused") and player.game.clock == tick
    player.session.advance(10s)
  }

  player.press(" ")
  player.wait_for_photo()
  expect player.game.is_won() and player.game.score.total() == stars
}

test "a resize that leaves room for the game isn't a pause" {
  var player = Player { game: Game.new(1), session: ui.Session.new((100, 30)) }
  player.press("1 ")
  player.wait_until(2)
  player.session.resize((80, 24))
  expect not player.screen().contains("Paused") and player.wait() == 125ms
  player.wait_for_photo()
  expect player.game.score.total() == 3
}

test "a paused replay says so" {
  var player = Player.after(:first_win, "w ")
  expect player.screen().contains("Paused") and not player.screen().contains("gates still work")
}

test "firing in slow motion costs a star, even if it's off by the first tick" {
  var player = Player.after(:first_win, "1s ")
  player.session.advance(300ms)
  player.press("s")
  expect player.game.clock == 0
  player.wait_for_photo()
  expect player.game.score.total() == 2
}

// Something that a player can do in a race without steering it.
type Stall = Action
  where it is :wait | :slow | :space | :rules | :scores | :shrink | :resize | :suspend | :redraw

type Stalls = List<(Stall, u8)> where it.size <= 6

// On this course, every color reaches the only gate on tick 5.
test "three stars mean that the flash reached its gate at full speed" (stalls: Stalls) {
  var player = Player.new(1, :first_win), taken = 0s
  player.press(each("1 ", "1s "))
  for (stall, ms) in stalls {
    if player.game.clock >= 5 { break }
    player.make(stall)

    // The game is out of sight for a second. Its timers don't count the time that it's suspended.
    if stall is :shrink | :suspend { taken += 1s }
    var left = Duration.from_ms(Int(ms))
    while left > 0s and player.game.clock < 5 {
      step = min(left, player.session.next_timeout() else left)
      player.session.advance(step)
      _ = player.screen()
      (taken, left) = (taken + step, left - step)
    }
  }

  if player.game.sheet is not none { player.press("\r") }
  if player.game.phase is :paused { player.press(" ") }
  while player.game.clock < 5 { taken += player.wait() }
  player.skip_to_photo()
  expect player.game.score.total() == 2 or (player.game.score.total() == 3 and taken == 625ms)
}

test "shrinking and Ctrl-Z do what Space does to a running race, and otherwise nothing" (
  level: Level,
  moves: Moves,
  ticks: u8,
) {
  var player = Player.new(1, level)
  for move in moves { player.make(move) }
  player.press(each("", " ", "w"))
  player.skip_ticks(ticks)

  var twin = player.twin()
  if twin.game.phase is :racing { twin.press(" ") }
  player.make(each(Action.shrink, :suspend))
  player.session.advance(10s)
  screen = player.screen()
  expect screen == twin.screen() and player.game == twin.game
  expect screen.contains("Paused") == (player.game.phase is :paused and player.game.sheet is none)
}

test "the title page names the game, its course and its stars" {
  seed = each(1, Int.min_value())
  var player = Player.new(seed, :first_win)
  for _ in Level.all {
    player.make(:win)
    player.press("\r")
  }

  player.press("\r?")
  screen = player.screen()
  expect screen.contains("Game {seed}\n") and screen.contains("Course 10, with 30 of 30 stars\n")
}

test "with no saves, every screen says so, and the warning covers nothing" {
  var player = Player.new(Int.min_value(), each(Level.all))
  player.press("hs")
  moves = each(List<Move>(), [:space], [:finish], [:win], [:rules], [:scores], [:scores, :games])
  for move in moves { player.make(move) }
  screen = player.screen()
  expect screen.lines()[1].ends_with("  not saved") and screen.count("not saved") == 1
  if player.game.sheet is none and player.game.course.goal is :tie {
    expect screen.contains("a perfect tie")
  }

  player.session.resize(each((79, 24), (80, 1), (9, 5)))
  expect player.screen().contains("not saved")
}

test "the row of keys fits, with all of its longest labels" {
  var player = Player.after(:final, "hhhhs4 ")
  expect player.screen().lines()[23].trim()
    == "1-4 flip  u undo  Space pause  r retry  s fast  h hide hints  ? help  q quit"
}

test "the rules list u, among the other keys" {
  screen = Player.after(:first_win, "?").screen()
  expect screen.lines()[15..22].map(line => squeezed(line)) == [
    "1-4 flip a gate, at any time s slow motion",
    "u undo a flip no color has met h hint",
    "Space fire the flash, or pause w watch a winning run",
    "r retry Tab scores",
    "n p next or previous course",
    "",
    "★ for a win, ★ more without hints, and ★ more without slowing or pausing.",
  ]
}

// What the keys do, and that a screen offers just those that work.
import ./player { Move, Moves, Player, every_key }
import ./screens { down, up }

// Whether the key that turned `earlier` into `now` did what this label says.
fn did_as_labeled(label: Str, earlier: Player, now: Player) -> Bool {
  (was, game, listed) = (earlier.game, now.game, earlier.library.games.size)
  match label {
    "flip" => game.flips.size == was.flips.size + 1
    "undo" => not was.flips.is_empty() and game.flips == was.flips[..was.flips.size - 1]
    "fire" | "go" => was.phase is not :racing and game.phase is :racing
    "pause" => was.phase is :racing and game.phase is :paused
    "retry" | "try again" | "race again" => game.phase is :setting_up and game.level == was.level
    "carry on" => Int(game.level) == Int(was.level) + 1 or game.sheet is some(:scores)
    "slow" => game.is_slow_motion
    "fast" => not game.is_slow_motion
    "hint" => game.hinted_gates == was.hinted_gates + 1
    "hide hints" => was.hinted_gates > 0 and game.hinted_gates == 0
    "watch a winning run" => game.is_replay and game.phase is :racing
    "help" => game.sheet is some(:rules)
    "play" if was.sheet is some(:games(row)) and row > 0 =>
      game.sheet is none and game.seed != was.seed
    "play" | "back to the track" => game.sheet is none
    "new game" => game.seed != was.seed and game == Game.new(game.seed)
    "forget" => was.sheet is some(:games(row)) and game.sheet == :question(row)
    "forget it" => game.sheet is some(:games(_)) and now.library.games.size == listed - 1
    "keep it" => game.sheet is some(:games(_)) and now.library.games.size == listed
    "my games" => game.sheet is some(:games(0))
    "move" => game.sheet is some(:games(_)) and (game.sheet != was.sheet or listed == 1)
    "back to the scores" => game.sheet is some(:scores) and game.score == was.score
    "quit" => now.session.has_quit()
    else => panic("this test doesn't know what {label} should do")
  }
}

// The keys that a name on the last row stands for.
fn keys_named(name: Str, sheet: game.Sheet?) -> List<Text> {
  if name.strip_prefix("1-")?.to_int() is some(last) {
    return List.filled_by(last, at => "{at + 1}")
  }

  match name {
    "Space" => [" "]
    "Enter" => ["\r"]
    "Esc" => ["\x1b"]
    "↑↓" => [if sheet is some(:games(0)) { down } else { up }]
    else => [name]
  }
}

test "the generator's run can be played with the keys" {
  var player = Player.new(7, each(Level.all))
  player.play_solution()
  expect player.game.is_won()
}

test "each digit flips its own gate at the present tick, and no other key flips one" {
  var player = Player.after(:final, " ")
  player.wait_until(3)
  racing = copy player.game
  for key in every_key().filter(key => not "wWqQ".contains(key)) {
    player.game = racing
    player.press(key)
    expect player.game.flips == match key.to_int() {
      some(digit) if 1 <= digit <= 4 => [race.Flip { time: 3, gate: digit - 1 }]
      else => []
    }
  }
}

test "w plays the generator's run" {
  var player = Player.after(:final, "w")
  player.wait_for_photo()
  expect player.screen().contains("1st Violet") and player.screen().contains("your turn")
}

test "any keys can be pressed on a screen of any size" (columns: u8, rows: u8, choices: List<u8>) {
  var player = Player.new(1, :final)
  player.resize(columns, rows)
  for choice in choices.first_items(30) {
    events = player.session.active_events()
    player.session.send_event(events[choice % events.size])
    player.session.advance(1s)
    expect player.screen() succeeds
  }
}

test "once every gate is hinted, no screen offers another hint" {
  (keys, ticks) = each(("h", 0), ("h ", 3), ("h ", 250))
  var player = Player.after(:first_win, keys)
  player.skip_ticks(ticks)
  expect not player.screen().contains("h hint") and not player.screen().contains("next gate")
}

test "a replay doesn't offer to flip the gates" {
  var player = Player.after(:first_split, "w")
  expect not player.screen().contains("flip")
}

test "every key that a screen offers does what the screen says" (level: Level, moves: Moves) {
  var player = Player.after(level, "h".repeat(each(0, level.gates - 1, level.gates)))
  for move in moves { player.make(move) }
  to_list: List<Move> = [:win, :scores, :new_game, :scores, :games]
  ending = each(List<Move>(), [:finish], to_list, to_list + [:down], to_list + [:down, :forget])
  for move in ending { player.make(move) }

  (was, screen) = (copy player.game, player.screen())
  var offers = screen.lines()[23].trim().split_text("  ").map(offer => Text(offer))
  if screen.contains("h for the next gate") { offers.push("h hint") }
  if screen.contains("h to hide") { offers.push("h hide hints") }
  for offer in offers {
    (name, some(label)) = offer.cut(' ') else panic("{offer} has no label")
    for key in keys_named(name, was.sheet) {
      var trial = player.twin()
      trial.press(key)
      expect did_as_labeled(label, player, trial)
    }
  }
}

import ./races { GateKey, Wait, game_at }
import ./winnable

// Plays a whole race as a player would, making each flip when the clock shows its time.
fn Game.play(edit self, flips: [Flip]) {
  @fire_or_pause()
  while @phase is :racing {
    for flip in flips {
      if flip.time == @clock { @flip(Size(flip.gate)) }
    }

    @tick()
  }
}

test "a player who repeats the generator's run wins" (seed: Int, level: Level) {
  var game = game_at(seed, level)
  var twin = copy game
  game.play(game.course.solution)
  expect game.is_won()

  // The player in the proof makes those same moves.
  winnable.copy_the_generator(edit twin)
  expect twin == game and twin.flips == game.course.solution
}

test "a player who does nothing loses, and tries the same course again" (seed: Int, level: Level) {
  var game = game_at(seed, level)
  game.play([])
  expect game.phase is :photo and not game.is_won()
  game.carry_on()
  expect game == game_at(seed, level)
}

test "a win leads to the next course, with its gates at rest" {
  var game = Game.new(1)
  game.flip(0)
  expect not game.is_won()
  game.play([])
  game.carry_on()
  expect game.level is :first_tie and game.phase is :setting_up and game.flips.is_empty()
}

test "the clock runs only while racing" {
  var game = Game.new(1)
  for expected in [0, 1, 1, 2] {
    game.tick()
    expect game.clock == expected
    game.fire_or_pause()
  }
}

test "a retry keeps the gates as they were at the start" {
  var game = game_at(1, :first_split)
  game.play([Flip { time: 0, gate: 0 }, Flip { time: 9, gate: 0 }, Flip { time: 30, gate: 1 }])
  game.retry()
  expect game.open_side(0) is :bottom and game.open_side(1) is :top
}

test "a hint leaves the photo for another try, and Space doesn't" {
  var game = Game.new(1)
  game.play([])
  finished = copy game
  game.fire_or_pause()
  expect game == finished
  game.hint()
  expect game.phase is :setting_up and game.clock == 0 and game.hinted_gates == 1
}

test "there's no course before the first or after the last" {
  var game = Game.new(1)
  game.skip(each(-1, 10))
  expect game == Game.new(1)
}

test "a color goes where the gate pointed just before it got there, and stays there" (
  seed: Int,
  level: Level,
  steps: List<(Wait, GateKey)>,
) {
  var game = game_at(seed, level), seen = List<(Color, Int, Side)>()
  game.fire_or_pause()
  for (wait, key) in steps {
    for _ in 0..wait {
      if game.phase is :photo { break }
      for color in Color.all {
        for gate, leg in game.journey(color).legs {
          if leg.start == game.clock + 1 { seen.push((color, gate, game.open_side(gate))) }
        }
      }

      game.tick()
    }

    game.flip(key)
  }

  for (color, gate, side) in seen { expect game.journey(color).legs[gate].side == side }
}

test "a replay meets the goal whatever is pressed, but isn't a win" (seed: Int, level: Level) {
  var game = game_at(seed, level)
  game.flip(0)
  game.watch()
  while game.phase is :racing {
    game.flip(0)
    game.tick()
  }

  expect game.flips == game.course.solution and game.course.goal.is_met_by(game.arrivals())
  expect not game.is_won() and game.score.total() == 0
  game.carry_on()
  expect game.level == level and game.phase is :setting_up and not game.is_replay
}

test "a hint or a replay costs one star, and slow motion or a pause another" {
  var game = Game.new(1)
  (help, easing) = (each("none", "hint", "watch"), each("none", "slow", "pause"))
  if help == "hint" { game.hint() }
  if help == "watch" { game.watch() }

  // Leaving the course and coming back doesn't wipe out the hint.
  game.skip(1)
  game.skip(-1)
  if easing == "slow" { game.toggle_slow_motion() }
  if easing == "pause" {
    for _ in 0..2 { game.fire_or_pause() }
  }

  game.play(game.course.solution)
  expect game.score.total() == 3 - Int(help != "none") - Int(easing != "none")
}

// On this course Red is the last to reach the last gate, at tick 49.
test "a pause or slow motion is free once the race is decided, and not a tick sooner" {
  var game = game_at(1, :first_split)
  (eased_at, stars) = each((48, 2), (49, 3))
  game.flip(1)
  game.fire_or_pause()
  while game.phase is :racing {
    if game.clock == 39 { game.flip(1) }
    if game.clock == eased_at {
      match each("slow", "pause", "sheet") {
        "slow" => game.toggle_slow_motion()
        "pause" => for _ in 0..2 { game.fire_or_pause() }
        else => {
          game.open(:rules)
          game.close_sheet()
          game.fire_or_pause()
        }
      }
    }

    game.tick()
  }

  expect game.score.stars(:first_split) == stars
}

test "a pause is free once the race is decided" {
  var game = Game.new(1)
  game.flip(0)
  game.fire_or_pause()
  for _ in 0..5 { game.tick() }
  game.fire_or_pause()
  game.play([])
  expect game.score.stars(:first_win) == 3
}

test "a course keeps its best win" {
  var game = Game.new(1)
  game.flip(0)
  for best in [2, 3, 3] {
    game.toggle_slow_motion()
    game.play([])
    expect game.score.total() == best
    game.retry()
  }
}

test "one flip in flight doesn't win a course that's made for more" {
  (seed, level, switched, flip) = each(
    (4, Level.final, 3, Flip { time: 90, gate: 2 }),
    (3, Level.flip_back, 2, Flip { time: 53, gate: 1 }),
  )

  var game = game_at(seed, level)
  game.play(List.filled_by(switched, gate => Flip { time: 0, gate }) + [flip])
  expect game.phase is :photo and game.score.total() == 0
}

test "a game resumes on its course with its stars and hints, and nothing of its race" {
  var game = Game.new(1)
  game.play(game.course.solution)
  game.carry_on()
  game.hint()
  game.flip(0)
  game.fire_or_pause()
  game.tick()

  resumed = Game.resume(game.progress())
  expect resumed == Game { ..game_at(1, :first_tie), score: game.score }
  expect resumed.score.total() == 3 and resumed.score.hinted.has(:first_tie)
}

fn Game.run_until(edit self, tick: Int) {
  while @phase is :racing and @clock < tick { @tick() }
}

// On this course Violet is the first to reach gate 2, on tick 25, and Red the last, on tick 49.
test "a flip can be taken back until a color meets it, and not a tick later" {
  (flipped_at, undone_at, works) = each(
    (0, 24, true),
    (0, 25, false),
    (24, 25, false),
    (25, 28, true),
    (25, 29, false),
    (48, 49, false),
    (49, 60, true),
  )

  var game = game_at(1, :first_split)
  game.fire_or_pause()
  var without = copy game
  game.run_until(flipped_at)
  game.flip(1)
  game.run_until(undone_at)
  without.run_until(undone_at)

  was = copy game
  game.undo()
  expect was.can_undo() == works and game == if works { without } else { was }
}

test "undo doesn't skip a flip that has been met, to take back an earlier one" {
  var game = game_at(1, :first_split)
  for gate in [1, 0] { game.flip(Size(gate)) }
  game.fire_or_pause()
  game.run_until(10)
  was = copy game
  game.undo()
  expect game == was
}

test "the settings that a retry keeps from a replay are taken back from right to left" (
  seed: Int,
  level: Level,
) {
  var game = game_at(seed, level)
  game.watch()
  game.run_until(60)
  game.retry()
  for gate in reverse 0..level.gates {
    if game.open_side(gate) is :bottom { game.undo() }
    expect game.open_side(gate) is :top
  }

  expect not game.can_undo()
}

type Move = flip(GateKey) | undo | wait(Wait) | space | slow | hint
type Moves = List<Move> where it.size <= 20

fn Game.make(edit self, move: Move) {
  match move {
    :flip(gate) => @flip(gate)
    :undo => @undo()
    :wait(ticks) => for _ in 0..ticks { @tick() }
    :space => @fire_or_pause()
    :slow => @toggle_slow_motion()
    :hint => @hint()
  }
}

// The lanes that each color has entered so far.
fn Game.lanes_entered(self) -> List<List<race.Leg>> {
  Color.all.map(color => @journey(color).legs.filter(leg => leg.start <= @clock))
}

// A plain model from the rule's words: strike the flip out of the moves, and play them all again.
test "undo leaves the game as though the flip had never been made, unless that changes the past" (
  seed: Int,
  level: Level,
  moves: Moves,
) {
  start = game_at(seed, level)
  var game = copy start, made = List<Move>()
  for move in each(List<Move>(), [:space]) + moves + [:undo, :undo] {
    if game.phase is :photo { break }
    var expected = copy game
    if move is not :undo {
      made.push(move)
      expected.make(move)
    } else if made.find_last_where(other => other is :flip(gate) and gate < level.gates)
        is some(at) {
      rest = made[..at] + made[at + 1..]
      var without = copy start
      for other in rest { without.make(other) }
      if without.lanes_entered() == game.lanes_entered() { (expected, made) = (without, rest) }
    }

    game.make(move)
    expect game == expected
  }
}

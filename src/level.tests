import ./light { Color }
import ./race { Flip, Stage, arrivals }
import ./runs

// The flips that the generator made after the flash was fired.
fn splits_of(made: Course) -> List<Flip> { made.solution.filter(flip => flip.time > 0) }

test "every course has its level's gates and challenge" (seed: Int, level: Level) {
  made = level.course(seed)
  expect made.track.size == level.gates
  match level.challenge {
    :tie => expect made.goal is :tie and splits_of(made).is_empty()
    :splits(count) => expect made.goal is :order(_) and splits_of(made).size == count
  }
}

test "Violet is last if nothing is done, and first in every order" (seed: Int, level: Level) {
  made = level.course(seed)
  idle = arrivals(made.track, [])
  expect idle[..6].all(time => time < idle[6])
  if made.goal is :order(colors) {
    expect colors[0] == :violet and Color.all.all(color => colors.has(color))
  }
}

test "a player may be two ticks early or one late with each split" (seed: Int, level: Level) {
  made = level.course(seed)

  // Every combination, since a person can be early with one flip and late with the next.
  var runs: List<List<Flip>> = [[]]
  for flip in made.solution {
    errors: List<Int> = if flip.time > 0 { [-2, -1, 0, 1] } else { [0] }
    runs =
      runs.flat_map(run => errors.map(error => run + [Flip { ..flip, time: flip.time + error }]))
  }

  for run in runs { expect made.goal.is_met_by(arrivals(made.track, run)) }

  splits = splits_of(made)
  for at in 1..splits.size { expect splits[at].time - splits[at - 1].time >= 4 }
}

test "a seed repeats its courses, and other seeds give others" {
  expect Level.final.course(1) == Level.final.course(1)
  expect Set.of(List.filled_by(20, seed => "{Level.final.course(seed).track}")).size == 20
}

test "setting the gates and leaving them wins in one way, or in none if a split is needed" (
  seed: Int,
  level: Level,
) {
  made = level.course(seed)
  wins =
    runs.settings_of(level.gates).count(flips => made.goal.is_met_by(arrivals(made.track, flips)))
  expect wins == if level.challenge is :tie | :splits(0) { 1 } else { 0 }
}

test "a course that fewer flips would win is replaced" {
  (seed, level, needed) = each((4, Level.final, 3), (3, Level.flip_back, 2))
  made = level.course(seed)
  expect splits_of(made).size == needed and made.goal.is_met_by(arrivals(made.track, made.solution))
  expect not runs.can_be_won(made.track, made.goal, needed - 1)
}

test "a course that needs its flips is kept" {
  final = Level.final.course(8)
  expect final.goal == :order([:violet, :indigo, :red, :green, :yellow, :orange, :blue])
  expect final.track == [
    Stage { top: :mirrors(3), bottom: :glass(1) },
    Stage { top: :glass(1), bottom: :glass(3) },
    Stage { top: :glass(3), bottom: :mirrors(3) },
    Stage { top: :glass(1), bottom: :air },
  ]

  fourth = Level.flip_back.course(1)
  expect fourth.goal == :order([:violet, :indigo, :orange, :red, :yellow, :green, :blue])
  expect fourth.track
    == [Stage { top: :mirrors(2), bottom: :glass(1) }, Stage { top: :glass(3), bottom: :air }]
}

test "a course can be won with the flips that it's made for, and not with fewer" (seed: Int) {
  (level, needed) = each(
    (Level.first_split, 1),
    (Level.flip_back, 2),
    (Level.middle_split, 1),
    (Level.two_splits, 2),
    (Level.long_splits, 2),
    (Level.final, 3),
  )

  made = level.course(seed)
  expect runs.wins_with_more(made.track, made.goal, made.solution_until(0), needed)
  expect not runs.can_be_won(made.track, made.goal, needed - 1)
}

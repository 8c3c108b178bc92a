import ./level { Level }

fn hinted(seed: Int) -> Progress {
  var game = Progress.new(seed)
  game.score.note_hint(:final)
  game
}

fn won(seed: Int) -> Progress {
  var game = Progress.new(seed)
  game.score.record_win(:first_tie, was_slowed: true)
  game
}

test "the last game entered comes first, and one with nothing in it drops off when it's left" {
  var library = Library.new()
  skipped = Progress { ..Progress.new(4), level: Level.final }
  for game in [won(1), hinted(8), skipped] { library.note(game) }
  expect library.games[..] == [skipped, hinted(8), won(1)]

  library.note(library.progress(1))
  expect library.games[..] == [won(1), hinted(8)] and library.progress(4) == Progress.new(4)
}

test "a new seed is never one that's listed" {
  var library = Library.new()
  for game in [won(1), Progress.new(2)] { library.note(game) }
  for seed in [1, 2, 3] { Random.below.answer_next(seed) }
  expect library.new_seed() == 3
}

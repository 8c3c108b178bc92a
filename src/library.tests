import system { FakeDisk }
import ./level { Level }

fn hinted(seed: Int) -> Progress {
  var game = Progress.new(seed)
  game.score.note_hint(:final)
  game
}

fn won(seed: Int) -> Progress {
  var game = Progress.new(seed)
  game.score.record_win(:first_tie, was_slowed: true)
  game
}

test "the last game entered comes first, and one with nothing in it drops off when it's left" {
  var library = Library.new()
  skipped = Progress { ..Progress.new(4), level: Level.final }
  for game in [won(1), hinted(8), skipped] { library.note(game) }
  expect library.games[..] == [skipped, hinted(8), won(1)]

  library.note(library.progress(1))
  expect library.games[..] == [won(1), hinted(8)] and library.progress(4) == Progress.new(4)
}

test "a new seed is never one that's listed" {
  var library = Library.new()
  for game in [won(1), Progress.new(2)] { library.note(game) }
  for seed in [1, 2, 3] { Random.below.answer_next(seed) }
  expect library.new_seed() == 3
}

// One key or tick. The disk may fail once, at one of the changes that a save makes to it.
data Step { is_racing: Bool, wins: Bool, fails_at: DiskChange? }
type DiskChange = Int where 0 <= it < 12

test "whatever has failed, with no warning a power cut loses nothing from before this race" (
  steps: List<Step>,
  power_cut: u8,
) with Fs, Disk, FileInfo, FileControl = FakeDisk.new() {
  var before_race = List<Progress>(), is_warned = false
  with saves.Locks = saves.HeldLock {} {
    var library = Library.open(".")
    for seed, step in steps {
      Fs.failing_changes = if step.fails_at is some(change) { [change] } else { [] }
      if step.wins { library.note(won(seed)) }
      library.save(step.is_racing)
      is_warned = not library.is_saved()
      if not step.is_racing { before_race = library.games.value }

      // Nor does the warning outlast a good save outside a race.
      if step.wins and not step.is_racing and step.fails_at is none { expect not is_warned }
    }
  }

  Fs.failing_changes = []
  Disk.restart(power_cut)
  restarted = Library.open(".")
  expect is_warned or before_race.all(game => restarted.progress(game.seed) == game)
}

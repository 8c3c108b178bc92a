import system { FakeDisk }
import ./level { Level }
import ./score { Score }

with Fs, Disk, FileInfo, FileControl = FakeDisk.new()

// These three stand for one game as it goes on.
fn games_after(steps: Int) -> List<Progress> {
  var game = Progress.new(Int.min_value())
  if steps >= 1 { game.score.note_hint(:first_tie) }
  if steps >= 2 { game.score.record_win(:first_win, was_slowed: false) }
  [game, Progress.new(7)]
}

// Each of these is a run of its own.
fn read(folder: Path) -> List<Progress> {
  with Locks = HeldLock {} { open(folder).1 }
}

fn write(folder: Path, games: [Progress], is_durable: Bool) {
  with Locks = HeldLock {} {
    var saves = open(folder).0
    saves.write(games, is_durable)
  }
}

test "there are no games before the first save" { expect read(".").is_empty() }

test "the last save is the one that's read, whichever were durable" {
  for steps in 0..3 {
    write(".", games_after(steps), is_durable: each(true, false))
    expect read(".") == games_after(steps)
  }
}

test "a save from this version is understood" {
  saved = `
    {"games":[
      {"seed":-9223372036854775808,"level":"first_win",
        "score":{"best":[["first_win",3]],"hinted":["first_tie"]}},
      {"seed":7,"level":"first_win","score":{}}]}
    `
  Fs.files["games.json"] = copy saved.bytes
  expect read(".") == games_after(2)
}

test "a save that's damaged, or from a later version, is refused" {
  write(".", games_after(0), is_durable: true)
  write(".", games_after(1), is_durable: false)
  game = `{"seed":1,"level":"final","score":{}}`
  damaged = each(
    "junk",
    "\{junk\n",
    `{}`,
    `{"games":[],"coins":1}`,
    "\{\"games\":[{game},{game}]}",
    `{"games":[{"seed":1,"level":"eleventh","score":{}}]}`,
    `{"games":[{"seed":1,"level":"final","score":{"best":[["final",4]]}}]}`,
  )

  Fs.files[each("games.json", "games.new.json")] = copy damaged.bytes
  expect read(".") fails NotUnderstood { .. }
}

test "a torn file is passed over only if it was a save in progress" {
  write(".", games_after(0), is_durable: true)
  write(".", games_after(2), is_durable: false)
  whole = io.read("games.new.json")
  size = each(0..whole.size - 1)  // Without just its newline, it can still be read.
  torn = whole[..size] + List.filled(each(0, whole.size - size), u8(0))
  Fs.files["games.new.json"] = torn
  expect read(".") == games_after(0)

  Fs.files["games.json"] = torn
  expect read(".") fails NotUnderstood { .. }
}

test "a power cut at any moment leaves the last durable save, or a later one" {
  write(".", games_after(0), is_durable: true)
  Disk.power_loss_after = Disk.changes_tried + each(0..20)
  var durable_steps = 0
  for (steps, is_durable) in [(1, false), (2, each(true, false))] {
    write(".", games_after(steps), is_durable) catch _ { break }
    if is_durable { durable_steps = steps }
  }

  Disk.restart(each(0..10))
  games = read(".")
  expect [0, 1, 2][durable_steps..].any(steps => games == games_after(steps))
}

test "however far a write gets before it fails, the next doesn't take that for another's change" {
  var saves = open(".").0
  saves.write(games_after(0), is_durable: each(true, false))
  calls = each(0..=150)
  Fs.failing_calls = [calls]
  saves.write(games_after(1), is_durable: each(true, false)) catch io.Error(_) {}
  if calls == 150 { expect not Fs.failing_calls.is_empty() }  // So no call was left out.

  Fs.failing_calls = []
  saves.write(games_after(2), is_durable: true)
  expect games_in(".", read_files(".")) == games_after(2)
}

// Few enough that two lists often share a game, and a course.
type Seed = Int where 0 <= it < 5
type Played = (Seed, Level, List<(Level, Outcome)>)
type Outcome = hint | win | slow_win

fn list_of(played: [Played]) -> List<Progress> {
  var games = List<Progress>()
  for (seed, level, outcomes) in played {
    var game = Progress { ..Progress.new(seed), level }
    for (course, outcome) in outcomes {
      if outcome is :hint {
        game.score.note_hint(course)
      } else {
        game.score.record_win(course, was_slowed: outcome is :slow_win)
      }
    }

    if games.all(other => other.seed != seed) { games.push(game) }
  }

  games
}

test "whatever the two saves hold, a start keeps just the best of both" (
  played_in_main: List<Played>,
  played_in_progress: List<Played>,
) {
  (main, in_progress) = (list_of(played_in_main), list_of(played_in_progress))
  write(".", main, is_durable: true)
  write(".", in_progress, is_durable: false)
  games = read(".")

  only_in_main = main.filter(game => in_progress.all(other => other.seed != game.seed))
  listed = in_progress + only_in_main.filter(game => game.score != Score.new())
  expect games.map(game => (game.seed, game.level)) == listed.map(game => (game.seed, game.level))
  for game in games {
    scores = (main + in_progress).filter(was => was.seed == game.seed).map(was => was.score)
    for level in Level.all {
      expect game.score.stars(level) == scores.map(score => score.stars(level)).max()
      expect game.score.hinted.has(level) == scores.any(score => score.hinted.has(level))
    }
  }
}

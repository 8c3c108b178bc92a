// The files that hold the player's games. A save first goes whole into `newest`, where it survives
// a kill. That needn't wait for the disk, so it can be done in a race. Outside a race it's then
// moved to `settled`, where it survives a power cut too. So if `newest` exists, it's the later one.
import io
import json { Json }
import settings
import ./progress { Progress, has_distinct_seeds }

const settled = "games.json"
const newest = "games.new.json"

// The most recently entered game comes first.
data Save { games: List<Progress> }

Save is Json { is_saved = true }

pub data NotUnderstood { file: Text, reason: LogLine }

pub data AlreadyRunning {}

// A copy that has just been killed may take a moment to let go of the lock.
const lock_wait = 200ms

pub fn folder() -> Path {
  settings.path("XDG_STATE_HOME/let-violet-win")
    else settings.path("HOME/.local/state/let-violet-win")
    else fail settings.invalid("HOME", "neither it nor XDG_STATE_HOME is set")
}

// Makes the folder if it's missing, and keeps other copies out until the result is dropped.
pub fn lock(folder: Path) -> io.Lock {
  io.make_folders(folder)
  io.lock("{folder}/", lock_wait) catch io.Error { reason: :busy, .. } { fail AlreadyRunning {} }
}

pub fn write(folder: Path, games: [Progress], is_durable: Bool) {
  // Otherwise `read` would refuse it.
  proved require has_distinct_seeds(games)

  io.save("{folder}/{newest}", json.encode(Save { games }) + "\n", durable: is_durable)
  if is_durable { io.rename("{folder}/{newest}", "{folder}/{settled}") }
}

// Both files are about to be replaced, so both have to be understood.
pub fn read(folder: Path) -> List<Progress> {
  claim if succeeds { has_distinct_seeds(result) }

  var games = List<Progress>()
  for name in [settled, newest] {
    path: Path = "{folder}/{name}"
    bytes = io.read(path) catch io.Error { reason: :missing, .. } { continue }
    save = json.decode_saved<Save>(bytes) catch e {
      if name == newest and is_torn(bytes, e) { continue }
      fail NotUnderstood { file: path.display(), reason: "{e}" }
    }

    if Set.of(save.games.map(game => game.seed)).size < save.games.size {
      fail NotUnderstood { file: path.display(), reason: "a seed is listed twice" }
    }

    games = save.games
  }

  games
}

// A power cut can leave a file that wasn't synced with zeros in it, or without its end.
fn is_torn(bytes: [u8], error: json.Error) -> Bool {
  lacks_end = bytes.is_empty() or (bytes.starts_with("\{") and not bytes.ends_with("\n"))
  error.cause is :not_json and (lacks_end or bytes.has(0))
}

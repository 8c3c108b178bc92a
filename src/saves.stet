// The files that hold the player's games. A save first goes whole into `newest`, where it survives
// a kill. That needn't wait for the disk, so it can be done in a race. Outside a race it's then
// moved to `settled`, where it survives a power cut too. If both exist, either may have come from
// a backup, so a start keeps the best of both.
import file_changes { Snapshot }
import file_details
import io
import json { Json }
import settings
import unix
import ./progress { Progress, has_distinct_seeds }

const settled = "games.json"
const newest = "games.new.json"

// The most recently entered game comes first.
data Save { games: List<Progress> }

Save is Json { is_saved = true }

pub data NotUnderstood { file: Text, reason: LogLine }

pub data AlreadyRunning {}

pub AlreadyRunning is Shown {
  fn text(self) -> LogLine { "another copy is using the saves" }
}

pub data Changed {}

pub Changed is Shown {
  fn text(self) -> LogLine { "something else has changed the saves" }
}

// These are frozen so that they're cheap to copy.
pub type Files { settled: Frozen<Snapshot>, newest: Frozen<Snapshot> }

// A copy that has just been killed may take a moment to let go of the lock.
const lock_wait = 200ms

pub fn folder() -> Path {
  if_absolute(settings.path("XDG_STATE_HOME/let-violet-win"))
    else if_absolute(settings.path("HOME/.local/state/let-violet-win"))
    else fail settings.invalid("HOME", "neither it nor XDG_STATE_HOME is a path that begins with /")
}

// A relative path would lead to other saves from each working folder, so it counts as unset.
fn if_absolute(setting: Path?) -> Path? {
  path = try setting
  if path.display().starts_with("/") { path } else { none }
}

// The view copies its state for every key and tick, and a lock can't be copied. So it's kept here,
// until another takes its place.
pub shared port Locks = HeldLock { hold }

pub type HeldLock { pub lock: io.Lock? = none }

fn HeldLock.hold(edit self, take lock: io.Lock) { @lock = lock }

// This is for play without saves, which never holds one.
default Locks = HeldLock {}

// The folder, as one running copy knows it.
pub type Saves {
  folder: Path,
  // Which folder is locked. A lock stays with it, even if another is put in its place.
  locked: unix.Metadata,
  // The files as this copy read or left them. After a failed write, they're one of two ways.
  known: List<Files>,
}

// Makes the folder if it's missing, keeps other copies out, and returns the games in it.
pub fn open(folder: Path) -> (Saves, List<Progress>) {
  claim if succeeds { has_distinct_seeds(result.1) }

  io.make_folders(folder)
  lock = lock_folder(folder, lock_wait)
  files = read_files(folder)
  saves = Saves { folder, locked: file_details.metadata_of(lock.file), known: [files] }
  Locks.hold(lock)
  (saves, games_in(folder, files))
}

pub fn Saves.write(edit self, games: [Progress], is_durable: Bool) {
  // Otherwise `open` would refuse it.
  proved require has_distinct_seeds(games)

  save = (json.encode(Save { games }) + "\n").into_bytes()
  contents = Frozen.of(Snapshot { bytes: save })
  found = @check()
  written = Files { ..found, newest: contents }
  @known = [found, written]
  path: Path = "{@folder}/{newest}"
  if is_durable {
    found.newest.replace_if_unchanged(path, save)
  } else {
    io.save(path, save, durable: false)
  }

  @known = [written]
  if is_durable { @settle() }
}

// Moves `newest`, which has been synced, to `settled`. That took time, so this checks again, and
// then doesn't wait for the disk until after the move.
fn Saves.settle(edit self) {
  found = @check()
  moved = Files { settled: found.newest, newest: Frozen.of(Snapshot { bytes: none }) }
  @known = [found, moved]
  io.rename("{@folder}/{newest}", "{@folder}/{settled}", durable: false)
  @known = [moved]
  io.sync_parent("{@folder}/{settled}")
}

// Fails unless the files are as this copy read or left them, and no other copy is using them.
pub fn Saves.check(edit self) -> Files {
  here = file_details.metadata(@folder, follow: true) else fail Changed {}
  new_lock: io.Lock? = if here.is_same_file(@locked) { none } else { lock_folder(@folder, 0s) }
  found = read_files(@folder)
  files = @known.first_where(files => files == found) else fail Changed {}
  if take new_lock is some(lock) {
    @locked = file_details.metadata_of(lock.file)
    Locks.hold(lock)
  }

  files
}

fn lock_folder(folder: Path, wait: Duration) -> io.Lock {
  io.lock("{folder}/", wait) catch io.Error { reason: :busy, .. } { fail AlreadyRunning {} }
}

fn read_files(folder: Path) -> Files {
  Files {
    settled: Frozen.of(file_changes.snapshot("{folder}/{settled}")),
    newest: Frozen.of(file_changes.snapshot("{folder}/{newest}")),
  }
}

// Both files are about to be replaced, so both have to be understood.
fn games_in(folder: Path, files: Files) -> List<Progress> {
  claim if succeeds { has_distinct_seeds(result) }

  var games = List<Progress>()
  for (name, file) in [(settled, files.settled), (newest, files.newest)] {
    path: Path = "{folder}/{name}"
    bytes = file.bytes else continue
    save = json.decode_saved<Save>(bytes) catch e {
      if name == newest and is_torn(bytes, e) { continue }
      fail NotUnderstood { file: path.display(), reason: "{e}" }
    }

    if Set.of(save.games.map(game => game.seed)).size < save.games.size {
      fail NotUnderstood { file: path.display(), reason: "a seed is listed twice" }
    }

    games = if name == newest { progress.merged(save.games, games) } else { save.games }
  }

  games
}

// A power cut can leave a file that wasn't synced with zeros in it, or without its end.
fn is_torn(bytes: [u8], error: json.Error) -> Bool {
  lacks_end = bytes.is_empty() or (bytes.starts_with("\{") and not bytes.ends_with("\n"))
  error.cause is :not_json and (lacks_end or bytes.has(0))
}

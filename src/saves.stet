// The two files that hold the player's games. A save first goes whole into the save in progress,
// where it survives a kill. That needn't wait for the disk, so it can be done in a race. Outside a
// race it then becomes the main save, where it survives a power cut too. If both exist, either may
// have come from a backup, so a start keeps the best of both.
import file_changes { Snapshot }
import file_details
import io
import json { Json }
import settings
import unix
import ./progress { Progress, has_distinct_seeds }

const main_save = "games.json"
const save_in_progress = "games.new.json"

// The most recently entered game comes first.
data Save { games: List<Progress> }

Save is Json { is_saved = true }

pub data NotUnderstood { file: Text, reason: LogLine, looks_torn: Bool = false }

pub data AlreadyRunning {}

pub AlreadyRunning is Shown {
  fn text(self) -> LogLine { "another copy is using the saves" }
}

pub data Changed {}

pub Changed is Shown {
  fn text(self) -> LogLine { "something else has changed the saves" }
}

// These are frozen so that they're cheap to copy.
type Files { main: Frozen<Snapshot>, in_progress: Frozen<Snapshot> }

// A copy that has just been killed may take a moment to let go of the lock.
const lock_wait = 200ms

pub fn folder() -> Path {
  if_absolute(settings.path("XDG_STATE_HOME/let-violet-win"))
    else if_absolute(settings.path("HOME/.local/state/let-violet-win"))
    else fail settings.invalid("HOME", "neither it nor XDG_STATE_HOME is a path that begins with /")
}

// A relative path would lead to other saves from each working folder, so it counts as unset.
fn if_absolute(setting: Path?) -> Path? {
  path = try setting
  if path.display().starts_with("/") { path } else { none }
}

// term_ui copies the state for every key and tick, and a lock can't be copied. So it's kept here,
// until another takes its place.
pub shared port Locks = HeldLock { hold }

pub type HeldLock { pub lock: io.Lock? = none }

fn HeldLock.hold(edit self, take lock: io.Lock) { @lock = lock }

// This is for play without saves, which never holds one.
default Locks = HeldLock {}

// The folder, as one running copy knows it.
pub type Saves {
  folder: Path,
  // Which folder is locked. A lock stays with it, even if another is put in its place.
  locked: unix.Metadata,
  // The files as this copy last read or left them.
  known: Files,
  // What this copy was making of them when it failed. That may have taken effect even so.
  attempted: Files? = none,
}

// Makes the folder if it's missing, keeps other copies out, and returns the games in it.
pub fn open(folder: Path) -> (Saves, List<Progress>) {
  claim if succeeds { has_distinct_seeds(result.1) }

  io.make_folders(folder)
  lock = lock_folder(folder, lock_wait)
  files = read_files(folder)
  saves = Saves { folder, locked: file_details.metadata_of(lock.file), known: files }
  Locks.hold(lock)
  (saves, games_in(folder, files))
}

// A durable write ends in the main save, and any other stays in the save in progress.
pub fn Saves.write(edit self, games: [Progress], is_durable: Bool) {
  // Otherwise `open` would refuse it.
  proved require has_distinct_seeds(games)

  save = (json.encode(Save { games }) + "\n").into_bytes()
  contents = Frozen.of(Snapshot { bytes: save })
  path: Path = "{@folder}/{save_in_progress}"
  @check_and_lock()
  found = @known
  @attempt(Files { ..found, in_progress: contents }, () => {
    if is_durable {
      // The file may change while this waits for the disk, so it checks again before replacing it.
      found.in_progress.replace_if_unchanged(path, save)
    } else {
      // `replace_if_unchanged` always waits. With no wait, the check above is recent enough.
      io.save(path, save, durable: false)
    }
  })

  if is_durable { @replace_main_save() }
}

// Moves the save in progress, which has been synced, over the main save. That took time, so this
// checks again, and then doesn't wait for the disk until after the move.
fn Saves.replace_main_save(edit self) {
  from: Path = "{@folder}/{save_in_progress}"
  to: Path = "{@folder}/{main_save}"
  @check_and_lock()
  moved = Files { main: @known.in_progress, in_progress: Frozen.of(Snapshot { bytes: none }) }
  @attempt(moved, () => io.rename(from, to, durable: false))
  io.sync_parent(to)
}

// Makes a change that should leave the files as `outcome`. If it fails they may be either way, and
// the next check mustn't take this copy's own change for another's.
fn Saves.attempt(edit self, outcome: Files, change: fn() fails io.Error) {
  @attempted = outcome
  change()
  (@known, @attempted) = (outcome, none)
}

// Fails unless the files are as this copy read or left them, and no other copy is using them. If an
// exact copy has been put in the folder's place, this locks that one and lets go of the old one.
pub fn Saves.check_and_lock(edit self) {
  here = file_details.metadata(@folder, follow: true) else fail Changed {}
  new_lock: io.Lock? = if here.is_same_file(@locked) { none } else { lock_folder(@folder, 0s) }
  found = read_files(@folder)
  if found != @known {
    if found != @attempted { fail Changed {} }
    @known = found
  }

  @attempted = none
  if take new_lock is some(lock) {
    @locked = file_details.metadata_of(lock.file)
    Locks.hold(lock)
  }
}

fn lock_folder(folder: Path, wait: Duration) -> io.Lock {
  io.lock("{folder}/", wait) catch io.Error { reason: :busy, .. } { fail AlreadyRunning {} }
}

fn read_files(folder: Path) -> Files {
  Files {
    main: Frozen.of(file_changes.snapshot("{folder}/{main_save}")),
    in_progress: Frozen.of(file_changes.snapshot("{folder}/{save_in_progress}")),
  }
}

// Both files are about to be replaced, so both have to be understood. Only the save in progress is
// ever left unsynced, so only that may be passed over as torn.
fn games_in(folder: Path, files: Files) -> List<Progress> {
  claim if succeeds { has_distinct_seeds(result) }

  main = if files.main.bytes is some(bytes) { decode("{folder}/{main_save}", bytes) } else { [] }
  bytes = files.in_progress.bytes else return main
  path: Path = "{folder}/{save_in_progress}"
  in_progress = decode(path, bytes) catch NotUnderstood { looks_torn: true, .. } { return main }
  progress.merged(in_progress, main)
}

fn decode(path: Path, bytes: [u8]) -> List<Progress> {
  claim if succeeds { has_distinct_seeds(result) }

  save = json.decode_saved<Save>(bytes) catch e {
    fail NotUnderstood { file: path.display(), reason: "{e}", looks_torn: is_torn(bytes, e) }
  }

  if Set.of(save.games.map(game => game.seed)).size < save.games.size {
    fail NotUnderstood { file: path.display(), reason: "a seed is listed twice" }
  }

  save.games
}

// A power cut can leave a file that wasn't synced with zeros in it, or without its end.
fn is_torn(bytes: [u8], error: json.Error) -> Bool {
  lacks_end = bytes.is_empty() or (bytes.starts_with("\{") and not bytes.ends_with("\n"))
  error.cause is :not_json and (lacks_end or bytes.has(0))
}

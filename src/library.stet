// The player's games, and when they're saved.
import io
import ./progress { Progress, has_distinct_seeds }
import ./saves { Saves }

// What saving has yet to try. A change needs a write, to survive a kill. If that was made in a
// race, it then needs a durable write, to survive a power cut too. A failure leaves nothing due, so
// the next try comes with the next change, or on quitting.
type Due = write | durable_write | nothing

pub type Library {
  // The most recently entered comes first. It's frozen because term_ui copies the state for every
  // key and tick.
  pub readonly games: Frozen<List<Progress>>,
  // This is none if the games last only until the player quits.
  saves: Saves? = none,
  due: Due = :write,
  // Whether a write has failed since the last durable one. What it held may be older than this
  // race, so a write that isn't durable doesn't make up for it.
  has_failed: Bool = false,
}
  claim has_distinct_seeds(@games)

pub fn Library.new() -> Library { Library { games: Frozen.of([]) } }

// Reads the saves, and writes them back to be sure that the folder can be used.
pub fn Library.open(folder: Path) -> Library {
  (held, games) = saves.open(folder)
  var library = Library { games: Frozen.of(games), saves: held }
  library.write(is_durable: true)
  library
}

// While this is false, every screen says "not saved".
pub fn Library.is_saved(self) -> Bool {
  claim if @has_failed { not result }

  @due is not :write and not @has_failed
}

// A game that isn't listed is at its beginning.
pub fn Library.progress(self, seed: Int) -> Progress {
  @games.first_where(game => game.seed == seed) else Progress.new(seed)
}

// A seed that isn't listed, and is short enough to pass on to a friend.
pub fn Library.new_seed(self) -> Int {
  claim every game in @games { game.seed != result }

  loop {
    // However long the list is, at least half of these are free.
    seed = Random.below(max(1_000_000, 2 * @games.size))
    if @games.all(game => game.seed != seed) { return seed }
  }
}

// Whether this game is just as it was, or else had no star and no hint, and has dropped off.
pub spec fn is_left_alone(was: Library, now: Library, seed: Int) -> Bool {
  identical(now.progress(seed), was.progress(seed))
    or (not was.progress(seed).is_worth_keeping() and every game in now.games { game.seed != seed })
}

// Puts the game that the player is in at the top. If they've left one with nothing in it, that one
// drops off.
pub fn Library.note(edit self, current: Progress) {
  claim @games.first() == current
  claim every seed: Int { seed == current.seed or is_left_alone(old self, self, seed) }
  claim identical(self, old self) or @due is :write
  claim @has_failed == old @has_failed

  if @games.first() == current { return }
  others = @games.filter(game => game.seed != current.seed and game.is_worth_keeping())
  @games = Frozen.of([current] + others)
  @due = :write
}

pub fn Library.forget(edit self, seed: Int) {
  claim every game in @games { game.seed != seed }
  claim every other: Int {
    other == seed or identical(@progress(other), (old self).progress(other))
  }

  claim @due is :write and @has_failed == old @has_failed

  @games = Frozen.of(@games.filter(game => game.seed != seed))
  @due = :write
}

// Saves any change. Waiting for the disk would make a race stutter, so that's put off until the
// race stops.
pub fn Library.save(edit self, is_racing: Bool) {
  claim identical(@games, old @games)
  claim @due is not :write or @saves is none
  claim if @is_saved() and not (old self).is_saved() { last Saves.write(games: @games) returned _ }
  claim before Saves.write(_, _, is_durable) { is_durable == not is_racing }

  // Once a save has failed, only a durable one takes the warning away.
  claim if Saves.write failed { @has_failed and not @is_saved() }
  claim if old @has_failed and (@is_saved() or not @has_failed) {
    last Saves.write(is_durable: true) returned _
  }

  if @due is :write or (@due is :durable_write and not is_racing) {
    @write(is_durable: not is_racing) catch _ {}  // `is_saved` shows the failure.
  }
}

// The last try, on quitting. Even with nothing new to save, something else may have replaced what
// was saved. A disk that merely can't be read now is no sign of that.
pub fn Library.finish(edit self) {
  if @due is not :nothing or @has_failed { return @write(is_durable: true) }
  if edit @saves is some(held) {
    held.check_and_lock() catch io.Error(_) {}
  }
}

fn Library.write(edit self, is_durable: Bool) {
  edit held = @saves else return
  held.write(@games, is_durable) catch e {
    (@due, @has_failed) = (:nothing, true)
    fail e
  }

  @due = if is_durable { :nothing } else { :durable_write }
  if is_durable { @has_failed = false }
}

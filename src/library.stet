// The player's games.
import ./progress { Progress }

pub type Library {
  // The most recently entered comes first. It's frozen because the view copies its state for every
  // key and tick.
  pub readonly games: Frozen<List<Progress>>,
}

pub fn Library.new() -> Library { Library { games: Frozen.of([]) } }

// A game that isn't listed is at its beginning.
pub fn Library.progress(self, seed: Int) -> Progress {
  @games.first_where(game => game.seed == seed) else Progress.new(seed)
}

// A seed that isn't listed, and is short enough to pass on to a friend.
pub fn Library.new_seed(self) -> Int {
  loop {
    // However long the list is, at least half of these are free.
    seed = Random.below(max(1_000_000, 2 * @games.size))
    if @games.all(game => game.seed != seed) { return seed }
  }
}

// Puts the game that the player is in at the top. If they've left one with nothing in it, that one
// drops off.
pub fn Library.note(edit self, current: Progress) {
  if @games.first() == current { return }
  others = @games.filter(game => game.seed != current.seed and game.is_worth_keeping())
  @games = Frozen.of([current] + others)
}

pub fn Library.forget(edit self, seed: Int) {
  @games = Frozen.of(@games.filter(game => game.seed != seed))
}

// The terms that app.stet and keys.stet use to claim what a key or a tick may do to the list of
// games. In each, `was` is from before that key or tick, and `now` from after it.
import ./game { Game }
import ./level { Level }
import ./library { Library, is_left_alone }
import ./progress { keeps_all }

// Whether the list has the game that's being played at its top, and up to date.
pub spec fn is_listed(game: Game, library: Library) -> Bool {
  library.games.first() == game.progress()
}

// No game loses a star or a hint, except one that the player was being asked whether to forget.
pub spec fn loses_nothing_unasked(was: Library, now: Library, game_before: Game) -> Bool {
  every seed: Int {
    is_asked_about(game_before, was, seed) or keeps_all(was.progress(seed), now.progress(seed))
  }
}

// No game changes but one that the player was in, is in, or was being asked about.
pub spec fn leaves_other_games_alone(
  was: Library,
  now: Library,
  game_before: Game,
  game: Game,
) -> Bool {
  every seed: Int {
    seed == game_before.seed
      or seed == game.seed
      or is_asked_about(game_before, was, seed)
      or is_left_alone(was, now, seed)
  }
}

// A star is gained only by a race that has just been won, in that game and on that course.
pub spec fn gains_stars_only_by_a_win(was: Library, now: Library, game: Game) -> Bool {
  every seed: Int {
    every level: Level {
      now.progress(seed).score.stars(level) <= was.progress(seed).score.stars(level)
        or (seed == game.seed and level == game.level and game.is_won())
    }
  }
}

// Whether the player is still in the same game, or has entered one just as the list has it.
pub spec fn stays_or_enters(was: Game, now: Game, library: Library) -> Bool {
  identical(now.progress(), was.progress())
    or (identical(now.progress(), library.progress(now.seed)) and now.phase is :setting_up)
}

pub spec fn is_asked_about(game: Game, library: Library, seed: Int) -> Bool {
  game.sheet is some(:question(row)) and library.games.get(row)?.seed == seed
}

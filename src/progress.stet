// What's kept of a game. A race isn't.
import json { Json }
import ./level { Level }
import ./score { Score }

pub data Progress { seed: Int, level: Level, score: Score }

pub Progress is Json

pub fn Progress.new(seed: Int) -> Progress {
  Progress { seed, level: :first_win, score: Score.new() }
}

// Whether it has a star, a hint or a replay.
pub fn Progress.is_worth_keeping(self) -> Bool {
  Level.all.any(level => @score.stars(level) > 0 or @score.hinted.has(level))
}

pub spec fn has_distinct_seeds(games: [Progress]) -> Bool {
  every later in 0..games.size {
    every earlier in 0..later { games[earlier].seed != games[later].seed }
  }
}

// Whether `now` has every star and every hint that `was` has.
pub spec fn keeps_all(was: Progress, now: Progress) -> Bool {
  every level: Level {
    now.score.stars(level) >= was.score.stars(level)
      and (now.score.hinted.has(level) or not was.score.hinted.has(level))
  }
}

// The games of `leading`, in their order and on their courses, with the best stars and every hint
// of both lists. After them come those that only `other` has, unless there's nothing in them.
pub fn merged(leading: [Progress], other: [Progress]) -> List<Progress> {
  proved require has_distinct_seeds(leading) and has_distinct_seeds(other)
  claim has_distinct_seeds(result)

  // Neither list loses a star or a hint.
  claim result.size >= leading.size and every at, was in leading {
    result[at].seed == was.seed and result[at].level == was.level and keeps_all(was, result[at])
  }

  claim every was in other {
    every at, game in leading {
      if game.seed == was.seed { keeps_all(was, result[at]) }
    }
  }

  claim every was in other {
    if not keeps_all(was, Progress.new(was.seed))
        and every game in leading { game.seed != was.seed } {
      result.has(was)
    }
  }

  scores = Map.of(other, game => (game.seed, game.score))
  seeds = Set.of(leading.map(game => game.seed))
  improved = leading.map(game => {
    Progress { ..game, score: game.score.best_of(scores.get(game.seed) else Score.new()) }
  })

  improved + other.filter(game => not seeds.has(game.seed) and game.is_worth_keeping())
}

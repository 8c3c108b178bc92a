// What's kept of a game. A race isn't.
import json { Json }
import ./level { Level }
import ./score { Score }

pub data Progress { seed: Int, level: Level, score: Score }

pub Progress is Json

pub fn Progress.new(seed: Int) -> Progress {
  Progress { seed, level: :first_win, score: Score.new() }
}

// Whether it has a star, a hint or a replay.
pub fn Progress.is_worth_keeping(self) -> Bool {
  Level.all.any(level => @score.stars(level) > 0 or @score.hinted.has(level))
}

pub spec fn has_distinct_seeds(games: [Progress]) -> Bool {
  every later in 0..games.size {
    every earlier in 0..later { games[earlier].seed != games[later].seed }
  }
}

// The stars that the player has earned on each course.
import json { Json }
import ./level { Level }

pub const max_stars = 3

pub const max_total = max_stars * Level.all.size

pub type Stars = Int where 0 <= it <= max_stars

pub type Score { best: Map<Level, Stars> = Map(), pub readonly hinted: Set<Level> = Set() }

pub Score is Json

pub fn Score.new() -> Score { Score {} }

pub fn Score.stars(self, level: Level) -> Stars { @best.get(level) else 0 }

pub fn Score.total(self) -> Int { Level.all.sum(level => @stars(level)) }

pub fn Score.has_cup(self) -> Bool { Level.all.all(level => @stars(level) > 0) }

// A hint can't be unseen, so it counts against every later win on that course.
pub fn Score.note_hint(edit self, level: Level) { @hinted.add(level) }

// What a win is worth: one star, one more without hints, and one more at full speed.
pub fn Score.prize(self, level: Level, was_slowed: Bool) -> Stars {
  claim result >= 1
  claim (result == 3) == (not @hinted.has(level) and not was_slowed)
  claim (result == 1) == (@hinted.has(level) and was_slowed)

  1 + Int(not @hinted.has(level)) + Int(not was_slowed)
}

pub fn Score.record_win(edit self, level: Level, was_slowed: Bool) {
  // Racing again never costs a star.
  claim every other: Level { @stars(other) >= (old self).stars(other) }
  claim @stars(level) == max((old self).stars(level), @prize(level, was_slowed))
  claim every other: Level { other == level or @stars(other) == (old self).stars(other) }

  @best[level] = max(@stars(level), @prize(level, was_slowed))
}

// Each course's best stars, and every hint, from both.
pub fn Score.best_of(self, other: Score) -> Score {
  claim every level: Level {
    result.stars(level) == max(@stars(level), other.stars(level))
      and result.hinted.has(level) == (@hinted.has(level) or other.hinted.has(level))
  }

  var best = copy @best
  for level, stars in other.best {
    invariant every course: Level {
      (best.get(course) else 0)
        == if _rest.has(course) { @stars(course) } else { max(@stars(course), other.stars(course)) }
    }

    best[level] = max(@stars(level), stars)
  }

  Score { best, hinted: @hinted.union(other.hinted) }
}

pub fn star_text(stars: Stars) -> Text { "★".repeat(stars) + "☆".repeat(max_stars - stars) }

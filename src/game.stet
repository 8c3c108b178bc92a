// The state of a game, and what the player can do to it. This module knows nothing about the screen
// or real time: pace.stet calls `tick` on a timer.
import ./course { Course }
import ./level { Level }
import ./light { Color }
import ./past
import ./progress { Progress }
import ./race { Arrivals, Flip, Journey, Side }
import ./score { Score, Stars }

// The ticks between the last arrival and the photo, which let the player see it cross the line.
const photo_delay = 10

// No race lasts this many ticks. The longest could take 247: 5 to reach the first gate, 58 in each
// of four lanes, and 10 more until the photo. It's rounded up, and only claims use it.
pub const tick_bound = 250

pub type Phase = setting_up | racing | paused | photo

// A page that covers the track. `row` is the highlighted game's place on the list, and the
// question is whether to forget that game.
pub type Sheet = rules | scores | games(row: Size) | question(row: Size)

pub type Game {
  pub readonly seed: Int,
  pub readonly level: Level,
  pub readonly course: Course,
  pub readonly phase: Phase = :setting_up,
  // The ticks since the flash was fired.
  pub readonly clock: Int = 0,
  pub readonly flips: List<Flip> = [],
  // Whether the generator is at the gates, and the player only watches.
  pub readonly is_replay: Bool = false,
  // How many gates, from the left, show the way that the generator's run went.
  pub readonly hinted_gates: Int = 0,
  pub readonly is_slow_motion: Bool = false,
  // Whether this race was paused or in slow motion while there was still something to steer.
  pub readonly was_slowed: Bool = false,
  // The stars that this race won, which were settled when its last color finished.
  pub readonly earned: Stars = 0,
  pub readonly score: Score = Score.new(),
  pub readonly sheet: Sheet? = none,
}
  // The log has no flip from the future, so a gate stays as it is now until it's flipped again.
  claim @clock >= 0 and every flip in @flips { 0 <= flip.time <= @clock }
  claim if @phase is :setting_up { @clock == 0 and not @is_replay }
  claim if @is_replay {
    @flips == @course.solution.filter(flip => flip.time <= @clock)
  }
  // Only gates that exist have been flipped.
  claim every flip in @flips { 0 <= flip.gate < @course.track.size }
  // The photo is never a forecast: every color has finished by then.
  claim if @phase is :photo {
    every color: Color { race.journey(@course.track, @flips, color).arrival <= @clock }
  }
  // No move rewrites a race. It either carries the race on, or takes the flash back to the lamp.
  claim every method { continues(old self, self) or @clock == 0 }
  // Before the photo, only these three can take it back.
  claim every method except [retry, watch, skip] {
    if old @phase is not :photo { continues(old self, self) }
  }
  // While the player's own race goes on, nothing moves a gate but a flip, or taking one back.
  claim every method except [flip, undo, retry, watch, skip] {
    if old @phase is not :photo and not old @is_replay { @flips == old @flips }
  }
  // Help that's showing has been counted, and a hint is never forgotten.
  claim if @is_replay or @hinted_gates > 0 { @score.hinted.has(@level) }
  claim every method {
    every level: Level {
      if (old @score).hinted.has(level) { @score.hinted.has(level) }
    }
  }
  // Each race begins unslowed, and once it has been slowed it stays so.
  claim if @phase is :setting_up { not @was_slowed }
  claim every method {
    if old @was_slowed { @was_slowed or @clock == 0 }
  }
  // A player whose colors have all finished as asked already has stars for it.
  claim (@earned >= 1) == has_finished_as_asked(self) and @score.stars(@level) >= @earned
  // Nothing changes what a race has earned, short of starting another.
  claim every method {
    if old @earned >= 1 { @earned == old @earned or @clock == 0 }
  }
  // Stars are never lost, and are gained only by a win on that course.
  claim every method {
    every level: Level {
      @score.stars(level) == (old @score).stars(level)
        or (@score.stars(level) > (old @score).stars(level) and level == @level and @is_won())
    }
  }

spec fn has_finished_as_asked(game: Game) -> Bool {
  not game.is_replay
    and game.course.goal.is_met_by(race.arrivals(game.course.track, game.flips))
    and every color: Color {
      race.journey(game.course.track, game.flips, color).arrival <= game.clock
    }
}

// Whether `now` is the same race as `was`, with every lane that a color had entered left alone.
spec fn continues(was: Game, now: Game) -> Bool {
  now.course == was.course
    and now.is_replay == was.is_replay
    and now.clock >= was.clock
    and every color: Color {
      every gate, leg in race.journey(was.course.track, was.flips, color).legs {
        if leg.start <= was.clock {
          race.journey(now.course.track, now.flips, color).legs[gate] == leg
        }
      }
    }
}

// Whether `now` is `was` with any running race paused. That counts as slowing it exactly if some
// color still has a gate to reach.
pub spec fn is_paused_from(was: Game, now: Game) -> Bool {
  if was.phase is not :racing { return identical(now, was) }
  can_be_steered = any color: Color {
    any leg in race.journey(was.course.track, was.flips, color).legs { leg.start > was.clock }
  }

  identical(now, Game { ..was, phase: :paused, was_slowed: was.was_slowed or can_be_steered })
}

pub fn Game.new(seed: Int) -> Game {
  claim result.phase is :setting_up and result.flips.is_empty()

  Game.resume(Progress.new(seed))
}

// Returns to a game's course before firing, with the gates at rest and no hints showing.
pub fn Game.resume(kept: Progress) -> Game {
  claim identical(result.progress(), kept)
  claim result.phase is :setting_up and result.flips.is_empty() and result.hinted_gates == 0
  claim result.sheet is none

  Game {
    seed: kept.seed,
    level: kept.level,
    course: kept.level.course(kept.seed),
    score: kept.score,
  }
}

pub fn Game.progress(self) -> Progress { Progress { seed: @seed, level: @level, score: @score } }

pub fn Game.journey(self, color: Color) -> Journey { race.journey(@course.track, @flips, color) }

// When each color has finished, or will if the gates are left as they are.
pub fn Game.arrivals(self) -> Arrivals { race.arrivals(@course.track, @flips) }

// Where this gate will send the next color to reach it.
pub fn Game.open_side(self, gate: Int) -> Side {
  claim every color: Color {
    if race.journey(@course.track, @flips, color).legs.get(gate) is some(leg)
        and leg.start > @clock {
      leg.side == result
    }
  }

  race.side_at(@flips, gate, @clock + 1)
}

pub fn Game.is_won(self) -> Bool {
  claim result == has_finished_as_asked(self)

  @earned >= 1
}

// Whether every color has passed every gate, so that there's nothing left to steer.
pub fn Game.is_decided(self) -> Bool {
  Color.all.all(color => @journey(color).legs.all(leg => leg.start <= @clock))
}

pub fn Game.flip(edit self, gate: Size) {
  // A flip is logged at the present time, and so can't reach a color that's past the gate.
  claim @flips
    == if gate < @course.track.size and @phase is not :photo and not @is_replay {
      old @flips + [Flip { time: @clock, gate }]
    } else {
      old @flips
    }

  if gate >= @course.track.size or @phase is :photo or @is_replay { return }
  @flips.push(Flip { time: @clock, gate })
  proof past.the_same_past_gives_the_same_lanes(@course.track, old @flips, @flips, @clock)
  proof past.the_same_past_gives_the_same_finish(@course.track, old @flips, @flips, @clock)
}

// Whether the player's latest flip can be taken back. It can't once a color has met it, since that
// color would have to change lanes behind the gate.
pub fn Game.can_undo(self) -> Bool {
  // In the player's own race, it's refused only if it would change a lane that a color has entered.
  claim result
    == (@phase is not :photo
      and not @is_replay
      and @flips.size > 0
      and past.has_the_same_lanes(@course.track, @flips, @flips[..@flips.size - 1], @clock))

  if @phase is :photo or @is_replay { return false }
  latest = @flips.last() else return false
  proof past.only_a_flip_that_was_met_has_changed_the_past(@course.track, @flips, @clock)
  not Color.all.any(color => latest.time < @journey(color).legs[latest.gate].start <= @clock)
}

// Takes the latest flip out of the log, as though it had never been made.
pub fn Game.undo(edit self) {
  claim @flips == (old @flips)[..(old @flips).size - Int((old self).can_undo())]

  // Nothing else changes: not the clock, the phase, a star, a hint or the cost of slowing.
  claim identical(self, Game { ..old self, flips: @flips })

  if not @can_undo() { return }
  _ = @flips.pop()
  proof past.the_same_lanes_give_the_same_finish(@course.track, old @flips, @flips, @clock)
}

pub fn Game.fire_or_pause(edit self) {
  claim if old @phase is :racing { is_paused_from(old self, self) }

  @phase = match @phase {
    :setting_up | :paused => :racing
    :racing => :paused
    :photo => :photo
  }

  // Slow motion delays the first tick, even if it's off again by then.
  if @phase is :paused or (@phase is :racing and @is_slow_motion) { @note_slowing() }
}

// Pauses a running race or replay, and otherwise does nothing.
pub fn Game.pause(edit self) {
  claim is_paused_from(old self, self)

  if @phase is :racing { @fire_or_pause() }
}

pub fn Game.toggle_slow_motion(edit self) { @is_slow_motion = not @is_slow_motion }

fn Game.note_slowing(edit self) {
  proved require @phase is :racing | :paused

  if not @is_decided() { @was_slowed = true }
}

pub fn Game.tick(edit self) {
  // A color that gets to a gate on this tick goes the way that the gate was pointing.
  claim every color: Color {
    every gate, leg in race.journey(@course.track, @flips, color).legs {
      if old @clock < leg.start <= @clock { leg.side == (old self).open_side(gate) }
    }
  }

  // Time passes only in a race, and every race ends.
  claim @clock == old @clock + Int(old @phase is :racing)
  claim if old @phase is :racing {
    @phase is :photo or (@phase is :racing and @clock < tick_bound)
  }

  // The tick on which the last color finishes pays for a win, and no other tick pays anything.
  claim @score.stars(@level)
    == if has_finished_as_asked(self) and not has_finished_as_asked(old self) {
      max((old @score).stars(@level), @score.prize(@level, @was_slowed))
    } else {
      (old @score).stars(@level)
    }

  claim if old @earned == 0 and @is_won() { @earned == @score.prize(@level, @was_slowed) }

  if @phase is not :racing { return }
  if @is_slow_motion { @note_slowing() }
  @clock += 1
  if @is_replay { @flips = @course.solution_until(@clock) }
  proof past.a_longer_replay_has_the_same_past(@course.solution, @clock, @clock)
  proof past.the_same_past_gives_the_same_lanes(@course.track, old @flips, @flips, @clock)
  times = race.arrivals(@course.track, @flips)
  if times.all(time => time + photo_delay <= @clock) { @phase = :photo }
  if times.max() == @clock and not @is_replay and @course.goal.is_met_by(times) {
    @earned = @score.prize(@level, @was_slowed)
    @score.record_win(@level, @was_slowed)
  }
}

// Goes back to the start, with the gates as they were set before the first tick.
pub fn Game.retry(edit self) {
  claim @phase is :setting_up and @course == old @course
  claim @flips == (old @flips).filter(flip => flip.time == 0)

  @flips.retain(flip => flip.time == 0)
  @clock = 0
  @phase = :setting_up
  @is_replay = false
  @was_slowed = false
  @earned = 0
}

pub fn Game.is_fully_hinted(self) -> Bool { @hinted_gates == @course.track.size }

// Shows the way through one more gate, or hides the hints once they're all showing.
pub fn Game.hint(edit self) {
  if @phase is :photo { @retry() }
  @score.note_hint(@level)
  @hinted_gates = (@hinted_gates + 1) % (@course.track.size + 1)
}

// Plays the generator's own run for the player to watch.
pub fn Game.watch(edit self) {
  @retry()
  @score.note_hint(@level)
  @is_replay = true
  @phase = :racing
  @flips = @course.solution_until(0)
}

// Moves this many courses forward or back, if there's a course there.
pub fn Game.skip(edit self, step: Int) {
  claim if 0 <= Int(old @level) + step < Level.all.size {
    Int(@level) == Int(old @level) + step and @phase is :setting_up and @flips.is_empty()
  } else {
    identical(self, old self)
  }

  level = Level.all.get(Int(@level) + step) else return
  @retry()
  @level = level
  @course = @level.course(@seed)
  @flips.clear()
  @hinted_gates = 0
}

// Leaves the photo, for the next course after a win or another try after a loss. The scores come
// after the final.
pub fn Game.carry_on(edit self) {
  if @phase is not :photo { return }
  if not @is_won() { return @retry() }
  if @level is :final { @open(:scores) } else { @skip(1) }
}

// This pauses a race, so that it's where the player left it when the sheet closes.
pub fn Game.open(edit self, sheet: Sheet) {
  @pause()
  @sheet = sheet
}

pub fn Game.close_sheet(edit self) { @sheet = none }

// The state of a game, and what the player can do to it. This module knows nothing about the screen
// or real time: the view calls `tick` on a timer.
import ./course { Course }
import ./level { Level }
import ./light { Color }
import ./race { Arrivals, Flip, Journey, Side }
import ./score { Score }

// The ticks between the last arrival and the photo, which let the player see it cross the line.
const photo_delay = 10

pub type Phase = setting_up | racing | paused | photo

// A page that covers the track.
pub type Sheet = rules | scores

pub type Game {
  pub readonly seed: Int,
  pub readonly level: Level,
  pub readonly course: Course,
  pub readonly phase: Phase = :setting_up,
  // The ticks since the flash was fired.
  pub readonly clock: Int = 0,
  pub readonly flips: List<Flip> = [],
  // Whether the generator is at the gates, and the player only watches.
  pub readonly is_replay: Bool = false,
  // How many gates, from the left, show the way that the generator's run went.
  pub readonly hinted_gates: Int = 0,
  pub readonly is_slow_motion: Bool = false,
  // Whether this race was paused or in slow motion while there was still something to steer.
  pub readonly was_slowed: Bool = false,
  pub readonly score: Score = Score.new(),
  pub readonly sheet: Sheet? = none,
}

pub fn Game.new(seed: Int) -> Game {
  Game { seed, level: :first_win, course: Level.first_win.course(seed) }
}

pub fn Game.journey(self, color: Color) -> Journey { race.journey(@course.track, @flips, color) }

// When each color has finished, or will if the gates are left as they are.
pub fn Game.arrivals(self) -> Arrivals { race.arrivals(@course.track, @flips) }

// Where this gate will send the next color to reach it.
pub fn Game.open_side(self, gate: Int) -> Side { race.side_at(@flips, gate, @clock + 1) }

pub fn Game.is_won(self) -> Bool {
  claim result
    == (@phase is :photo
      and not @is_replay
      and @course.goal.is_met_by(race.arrivals(@course.track, @flips)))

  @phase is :photo and not @is_replay and @course.goal.is_met_by(@arrivals())
}

// Whether every color has passed every gate, so that there's nothing left to steer.
pub fn Game.is_decided(self) -> Bool {
  Color.all.all(color => @journey(color).legs.all(leg => leg.start <= @clock))
}

pub fn Game.flip(edit self, gate: Size) {
  // A flip is logged at the present time, and so can't reach a color that's past the gate.
  claim @flips
    == if gate < @course.track.size and @phase is not :photo and not @is_replay {
      old @flips + [Flip { time: @clock, gate }]
    } else {
      old @flips
    }

  if gate >= @course.track.size or @phase is :photo or @is_replay { return }
  @flips.push(Flip { time: @clock, gate })
}

pub fn Game.fire_or_pause(edit self) {
  @phase = match @phase {
    :setting_up | :paused => :racing
    :racing => :paused
    :photo => :photo
  }

  if @phase is :paused { @note_slowing() }
}

pub fn Game.toggle_slow_motion(edit self) { @is_slow_motion = not @is_slow_motion }

fn Game.note_slowing(edit self) {
  if not @is_decided() { @was_slowed = true }
}

pub fn Game.tick(edit self) {
  if @phase is not :racing { return }
  if @is_slow_motion { @note_slowing() }
  @clock += 1
  if @is_replay { @follow_solution() }
  if @arrivals().all(time => time + photo_delay <= @clock) { @phase = :photo }
  if @is_won() { @score.record_win(@level, @was_slowed) }
}

// Goes back to the start, with the gates as they were set before the flash.
pub fn Game.retry(edit self) {
  @flips.retain(flip => flip.time == 0)
  @clock = 0
  @phase = :setting_up
  @is_replay = false
  @was_slowed = false
}

// Shows the way through one more gate, or hides the hints once they're all showing.
pub fn Game.hint(edit self) {
  if @phase is :photo { @retry() }
  @score.note_hint(@level)
  @hinted_gates = (@hinted_gates + 1) % (@course.track.size + 1)
}

// Plays the generator's own run for the player to watch.
pub fn Game.watch(edit self) {
  @retry()
  @score.note_hint(@level)
  @is_replay = true
  @phase = :racing
  @follow_solution()
}

fn Game.follow_solution(edit self) {
  @flips = @course.solution.filter(flip => flip.time <= @clock)
}

// Moves this many courses forward or back, if there's a course there.
pub fn Game.skip(edit self, step: Int) {
  @level = Level.all.get(Int(@level) + step) else return
  @course = @level.course(@seed)
  @flips.clear()
  @hinted_gates = 0
  @retry()
}

// Leaves the photo, for the next course after a win or another try after a loss. The scores come
// after the final.
pub fn Game.carry_on(edit self) {
  if @phase is not :photo { return }
  if not @is_won() { return @retry() }
  if @level is :final { @open(:scores) } else { @skip(1) }
}

// This pauses a race, so that it's where the player left it when the sheet closes.
pub fn Game.open(edit self, sheet: Sheet) {
  if @phase is :racing { @fire_or_pause() }
  @sheet = sheet
}

pub fn Game.close_sheet(edit self) { @sheet = none }

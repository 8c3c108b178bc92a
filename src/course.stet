// Makes courses. The generator lays a random track, plays a random run on it, and asks for whatever
// that run achieved. It throws away runs that would make a dull or an unfair course.
import random { Rng }
import ./goal { Goal }
import ./light { Color, Lane, lane_length }
import ./race { Flip, Stage, Track, arrivals, in_flight, journey, max_gates, run_up }
import ./shortcut

// The fewest ticks that a player gets for a flip between two colors, and between two such flips.
const reaction_time = 4

pub type GateCount = Int where 1 <= it <= max_gates

// A split is a flip in the middle of the procession, which divides it between two lanes.
pub type Challenge = tie | splits(Int)

pub type Course {
  pub readonly track: Track,
  pub readonly goal: Goal,
  // The flips of the generator's own run, in the order that it made them.
  pub readonly solution: List<Flip>,
}
  // Every course can be won.
  claim @goal.is_met_by(arrivals(@track, @solution))
  // No run wins with fewer flips in flight, however its gates start and whenever it flips them.
  claim every run: List<Flip> {
    if @goal.is_met_by(arrivals(@track, run)) { in_flight(run) >= in_flight(@solution) }
  }
  // A player could make that run: it flips only gates that exist, and none before the clock starts.
  claim every flip in @solution { flip.time >= 0 and 0 <= flip.gate < @track.size }
  // Its flips are in order, and each that's made in flight comes four ticks or more after the last.
  claim every later in 0..@solution.size {
    every earlier in 0..later {
      @solution[earlier].time <= @solution[later].time
        and leaves_time(@solution[earlier], @solution[later])
    }
  }

// Whether a person has time to make both flips. There's no hurry before the start.
spec fn leaves_time(a: Flip, b: Flip) -> Bool {
  (a.time == 0 and b.time == 0) or a.time + 4 <= b.time or b.time + 4 <= a.time
}

// Tries random runs until one suits. The challenge has to be possible with that many gates.
pub fn Course.generate(edit rng: Rng, gates: GateCount, challenge: Challenge) -> Course {
  claim result.track.size == gates and (result.goal is :tie) == (challenge is :tie)
  claim in_flight(result.solution) == if challenge is :splits(count) { count } else { 0 }

  // Violet leads every order, and comes last if no gate is touched.
  claim if result.goal is :order(colors) { colors[0] is :violet }
  claim every color: Color {
    color is :violet
      or journey(result.track, [], color).arrival < journey(result.track, [], :violet).arrival
  }

  splits = if challenge is :splits(count) { count } else { 0 }
  loop {
    track: Track = List.filled_by(gates, _ => random_stage(edit rng))
    solution = random_run(edit rng, track, splits) else continue
    goal = Goal.from_finish(arrivals(track, solution)) else continue
    if (goal is :tie) != (challenge is :tie) or not is_worth_playing(track, goal, solution) {
      continue
    }

    // This is the slowest check, so it comes last.
    if not shortcut.exists(track, goal, splits - 1) { return Course { track, goal, solution } }
  }
}

// The flips that the generator had made when its clock showed this time.
pub fn Course.solution_until(self, time: Int) -> List<Flip> {
  @solution.filter(flip => flip.time <= time)
}

const lanes: List<Lane> = [
  :air,
  :air,
  :glass(1),
  :glass(2),
  :glass(3),
  :mirrors(1),
  :mirrors(2),
  :mirrors(3),
]

fn random_stage(edit rng: Rng) -> Stage {
  loop {
    stage = Stage { top: lanes[rng.below(lanes.size)], bottom: lanes[rng.below(lanes.size)] }
    if stage.top != stage.bottom { return stage }
  }
}

// Plays the track from left to right, since a flip changes when the colors reach the later gates.
// Returns none if the run leaves no time for one of its splits.
fn random_run(edit rng: Rng, track: Track, splits: Int) -> List<Flip>? {
  claim if result is some(run) {
    (every flip in run { flip.time >= 0 and 0 <= flip.gate < track.size })
      and every later in 0..run.size {
        every earlier in 0..later {
          run[earlier].time <= run[later].time and leaves_time(run[earlier], run[later])
        }
      }
  }

  var flips = presets(track, rng.below(1 << track.size))

  // The colors all reach the first gate together, so it can't divide them.
  split_gates = List.filled_by(splits, _ => rng.between(1, track.size - 1))
  for gate in split_gates.sorted() {
    invariant every flip in flips { flip.time >= 0 and 0 <= flip.gate < track.size }
    invariant every later in 0..flips.size {
      every earlier in 0..later { leaves_time(flips[earlier], flips[later]) }
    }

    time = try rng.choice(openings(track, flips, gate))
    if flips.any(flip => (flip.time - time).abs() < reaction_time) { return none }
    flips.push(Flip { time, gate })
  }

  flips.sorted_by(flip => flip.time)
}

// The flips that switch some gates before the start. Each bit of `pattern` stands for one gate.
fn presets(track: Track, pattern: Int) -> List<Flip> {
  claim every flip in result { flip.time == 0 and 0 <= flip.gate < track.size }

  var flips = List<Flip>()
  for gate in 0..track.size {
    if ((pattern >> gate) & 1) == 1 { flips.push(Flip { time: 0, gate }) }
  }

  flips
}

// The middle of each gap in the procession at this gate that's wide enough for a person to hit.
fn openings(track: Track, flips: [Flip], gate: Int) -> List<Int> {
  claim every time in result { time >= run_up }

  times = Color.all.map(color => journey(track, flips, color).legs[gate].start).sorted()
  var middles = List<Int>()
  for at in 1..times.size {
    if times[at] - times[at - 1] >= reaction_time { middles.push((times[at - 1] + times[at]) / 2) }
  }

  middles
}

fn is_worth_playing(track: Track, wanted: Goal, solution: [Flip]) -> Bool {
  // Violet comes last if the player does nothing, and never loses in the run that's asked for.
  if goal.place(arrivals(track, []), :violet) != Color.all.size { return false }
  times = arrivals(track, solution)
  if goal.place(times, :violet) != 1 { return false }

  // A tie through nothing but air never pulls the colors apart.
  if times.max() == run_up + track.size * lane_length { return false }

  solution.any(flip => flip.time > 0) or winning_presets(track, wanted) == 1
}

// How many ways there are to win by setting the gates and then leaving them alone.
fn winning_presets(track: Track, wanted: Goal) -> Int {
  var count = 0
  for pattern in 0..(1 << track.size) {
    if wanted.is_met_by(arrivals(track, presets(track, pattern))) { count += 1 }
  }

  count
}

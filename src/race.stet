// How the colors cross a track. A race is just the track and a log of when its gates were flipped.
// Each color's whole journey follows from those two, so there's no running state to drift, and the
// same function gives the past, a forecast and the generator's trial runs.
import ./light { Color, Lane, longest_delay }

// The ticks from the lamp to the first gate.
pub const run_up = 5

pub const max_gates = 4

pub type Side = top | bottom

// A gate and the two lanes behind it. At rest it sends light to the top lane, and switched to the
// bottom one.
pub data Stage { top: Lane, bottom: Lane }

pub type Track = List<Stage> where 1 <= it.size <= max_gates

// A gate was flipped while the clock showed `time`. Light meets that from the next tick on.
pub data Flip { time: Int, gate: Int }

// How many flips a run makes in flight. One before the first tick is only a starting setting.
pub spec fn in_flight(run: [Flip]) -> Int { run.count(flip => flip.time > 0) }

// One color's crossing of one stage. `start` is when it reached the gate.
pub data Leg { start: Int, side: Side, lane: Lane, delay: Int }

pub data Journey { legs: List<Leg>, arrival: Int }

pub fn Stage.lane(self, side: Side) -> Lane {
  match side {
    :top => @top
    :bottom => @bottom
  }
}

// Where the gate sends a color that reaches it at this time.
pub fn side_at(flips: [Flip], gate: Int, time: Int) -> Side {
  if flips.count(flip => flip.gate == gate and flip.time < time) % 2 == 1 { :bottom } else { :top }
}

// Follows one color from the lamp to the finish, supposing that there are no more flips.
pub fn journey(track: Track, flips: [Flip], color: Color) -> Journey {
  // The times add up: the color crosses every stage, and never waits or jumps ahead.
  claim result.legs.size == track.size
  claim result.arrival == run_up + result.legs.sum(leg => leg.delay)
  claim every gate, leg in result.legs {
    leg.start == run_up + result.legs[..gate].sum(earlier => earlier.delay)
  }

  claim every leg in result.legs { run_up <= leg.start < result.arrival }
  claim result.arrival <= run_up + track.size * longest_delay

  // It takes the bottom lane exactly if the gate was switched when it got there, and is delayed by
  // the lane that it took.
  claim every gate, leg in result.legs {
    (leg.side is :bottom) == is_switched(flips, gate, leg.start)
      and leg.lane == (if leg.side is :bottom { track[gate].bottom } else { track[gate].top })
      and leg.delay == leg.lane.delay(color)
  }

  var legs = List<Leg>(), time = run_up
  for gate, stage in track {
    side = side_at(flips, gate, time)
    lane = stage.lane(side)
    delay = lane.delay(color)
    legs.push(Leg { start: time, side, lane, delay })
    time += delay
  }

  Journey { legs, arrival: time }
}

pub spec fn is_switched(flips: [Flip], gate: Int, time: Int) -> Bool {
  flips.count(flip => flip.gate == gate and flip.time < time) % 2 == 1
}

// When each color finishes, from Red to Violet.
pub type Arrivals = List<Int> where it.size == 7

pub fn arrivals(track: Track, flips: [Flip]) -> Arrivals {
  claim every color: Color { result[Int(color)] == journey(track, flips, color).arrival }

  Color.all.map(color => journey(track, flips, color).arrival)
}

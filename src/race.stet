// How the colors cross a track. A race is just the track and a log of when its gates were flipped.
// Each color's whole journey follows from those two, so there's no running state to drift, and the
// same function gives the past, a forecast and the generator's trial runs.
import ./light { Color, Lane, longest_delay }

// The ticks from the lamp to the first gate.
pub const run_up = 5

pub const max_gates = 4

pub type Side = top | bottom

// A gate and the two lanes behind it. At rest it sends light to the top lane, and switched to the
// bottom one.
pub data Stage { top: Lane, bottom: Lane }

pub type Track = List<Stage> where 1 <= it.size <= max_gates

// A gate was flipped while the clock showed `time`. Light meets that from the next tick on.
pub data Flip { time: Int, gate: Int }

// How many flips a run makes in flight. One before the first tick is only a starting setting.
pub spec fn in_flight(run: [Flip]) -> Int { run.count(flip => flip.time > 0) }

// One color's crossing of one stage. `start` is when it reached the gate.
pub data Leg { start: Int, side: Side, lane: Lane, delay: Int }

pub data Journey { legs: List<Leg>, arrival: Int }

pub fn Stage.lane(self, side: Side) -> Lane {
  match side {
    :top => @top
    :bottom => @bottom
  }
}

// Where the gate sends a color that reaches it at this time.
pub fn side_at(flips: [Flip], gate: Int, time: Int) -> Side {
  if flips.count(flip => flip.gate == gate and flip.time < time) % 2 == 1 { :bottom } else { :top }
}

// Follows one color from the lamp to the finish, supposing that there are no more flips.
pub fn journey(track: Track, flips: [Flip], color: Color) -> Journey {
  // The times add up: the color crosses every stage, and never waits or jumps ahead.
  claim result.legs.size == track.size
  claim result.arrival == run_up + result.legs.sum(leg => leg.delay)
  claim every gate, leg in result.legs {
    leg.start == run_up + result.legs[..gate].sum(earlier => earlier.delay)
  }

  claim every leg in result.legs { run_up <= leg.start < result.arrival }
  claim result.arrival <= run_up + track.size * longest_delay

  // It takes the bottom lane exactly if the gate was switched when it got there, and is delayed by
  // the lane that it took.
  claim every gate, leg in result.legs {
    (leg.side is :bottom) == is_switched(flips, gate, leg.start)
      and leg.lane == (if leg.side is :bottom { track[gate].bottom } else { track[gate].top })
      and leg.delay == leg.lane.delay(color)
  }

  var legs = List<Leg>(), time = run_up
  for gate, stage in track {
    side = side_at(flips, gate, time)
    lane = stage.lane(side)
    delay = lane.delay(color)
    legs.push(Leg { start: time, side, lane, delay })
    time += delay
  }

  Journey { legs, arrival: time }
}

spec fn is_switched(flips: [Flip], gate: Int, time: Int) -> Bool {
  flips.count(flip => flip.gate == gate and flip.time < time) % 2 == 1
}

// When each color finishes, from Red to Violet.
pub type Arrivals = List<Int> where it.size == 7

pub fn arrivals(track: Track, flips: [Flip]) -> Arrivals {
  claim every color: Color { result[Int(color)] == journey(track, flips, color).arrival }

  Color.all.map(color => journey(track, flips, color).arrival)
}

// A flip can't rewrite the past: every lane that a color has entered stays as it was.
pub proof fn a_flip_leaves_the_past_alone(track: Track, flips: [Flip], flip: Flip, color: Color) {
  require flips.size < 1 << 48

  claim every gate, leg in journey(track, flips, color).legs {
    if leg.start <= flip.time { journey(track, flips + [flip], color).legs[gate] == leg }
  }
}

// Nor does it reach ahead to a color that has already passed its gate.
pub proof fn a_late_flip_changes_nothing(track: Track, flips: [Flip], flip: Flip, color: Color) {
  require flips.size < 1 << 48, 0 <= flip.gate < track.size
  require journey(track, flips, color).legs[flip.gate].start <= flip.time

  claim journey(track, flips + [flip], color) == journey(track, flips, color)

  legs_agree(track, flips, flip, color, track.size)
}

// By induction: if the earlier legs agree, the color reaches the next gate at the same time, and
// finds it the same way.
proof fn legs_agree(track: Track, flips: [Flip], flip: Flip, color: Color, count: Int) {
  require flips.size < 1 << 48, 0 <= flip.gate < track.size, 0 <= count <= track.size
  require journey(track, flips, color).legs[flip.gate].start <= flip.time

  claim journey(track, flips + [flip], color).legs[..count]
    == journey(track, flips, color).legs[..count]

  if count > 0 { legs_agree(track, flips, flip, color, count - 1) }
}

// The flips that a color can have met by this time.
pub spec fn made_before(flips: [Flip], time: Int) -> [Flip] {
  flips.filter(flip => flip.time < time)
}

// Until a given time, a journey depends only on the flips that were made before then.
pub proof fn the_same_past_gives_the_same_lanes(
  track: Track,
  a: List<Flip>,
  b: List<Flip>,
  time: Int,
) {
  require made_before(a, time) == made_before(b, time)

  claim every gate: Int { side_at(a, gate, time) == side_at(b, gate, time) }
  claim every color: Color {
    every gate, leg in journey(track, a, color).legs {
      if leg.start <= time { journey(track, b, color).legs[gate] == leg }
    }
  }

  prove every gate: Int {
    every start: Int {
      if start <= time { is_switched(a, gate, start) == is_switched(b, gate, start) }
    }
  } by {
    only_the_past_switches(a, gate, start, time)
    only_the_past_switches(b, gate, start, time)
  }
}

// So later flips can't change whether a color has finished by then, or when it did.
pub proof fn the_same_past_gives_the_same_finish(
  track: Track,
  a: List<Flip>,
  b: List<Flip>,
  time: Int,
) {
  require made_before(a, time) == made_before(b, time)

  claim every color: Color {
    if journey(track, a, color).arrival <= time or journey(track, b, color).arrival <= time {
      journey(track, a, color) == journey(track, b, color)
    }
  }

  the_same_past_gives_the_same_lanes(track, a, b, time)
  the_same_past_gives_the_same_lanes(track, b, a, time)
}

proof fn only_the_past_switches(flips: [Flip], gate: Int, start: Int, time: Int) {
  require start <= time

  claim flips.count(flip => flip.gate == gate and flip.time < start)
    == made_before(flips, time).count(flip => flip.gate == gate and flip.time < start)
}

// A replay that has got this far has made all the same flips before then as one that's further on.
pub proof fn a_longer_replay_has_the_same_past(flips: [Flip], until: Int, time: Int) {
  require time <= until + 1

  claim made_before(flips.filter(flip => flip.time <= until), time) == made_before(flips, time)
}

// Whether every lane that a color has entered by this time in run `a` is the same in run `b`.
pub spec fn has_the_same_lanes(track: Track, a: [Flip], b: [Flip], time: Int) -> Bool {
  every color: Color {
    every gate, leg in journey(track, a, color).legs {
      if leg.start <= time { journey(track, b, color).legs[gate] == leg }
    }
  }
}

// Leaving out the last flip changes the past exactly if some color has reached its gate since.
pub proof fn only_a_flip_that_was_met_has_changed_the_past(
  track: Track,
  flips: List<Flip>,
  time: Int,
) {
  require flips.size > 0, 0 <= flips[flips.size - 1].gate < track.size

  spec latest = flips[flips.size - 1]
  spec earlier = flips[..flips.size - 1]
  claim has_the_same_lanes(track, flips, earlier, time) == every color: Color {
    not (latest.time < journey(track, flips, color).legs[latest.gate].start <= time)
  }

  prove flips == earlier + [latest]
}

// So a color that has finished by then, in either run, has made the same journey in both.
pub proof fn the_same_lanes_give_the_same_finish(
  track: Track,
  a: List<Flip>,
  b: List<Flip>,
  time: Int,
) {
  require has_the_same_lanes(track, a, b, time)

  claim every color: Color {
    if journey(track, a, color).arrival <= time or journey(track, b, color).arrival <= time {
      journey(track, a, color) == journey(track, b, color)
    }
  }
}

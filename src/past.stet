// The proofs that a race's past can't be rewritten. The claims of game.stet and winnable.stet rest
// on these, apart from the last two, which keep a promise of README.md's.
import ./light { Color }
import ./race { Flip, Track, is_switched, journey, side_at }

// The flips that a color can have met by this time.
pub spec fn made_before(flips: [Flip], time: Int) -> [Flip] {
  flips.filter(flip => flip.time < time)
}

// Until a given time, a journey depends only on the flips that were made before then.
pub proof fn the_same_past_gives_the_same_lanes(
  track: Track,
  a: List<Flip>,
  b: List<Flip>,
  time: Int,
) {
  require made_before(a, time) == made_before(b, time)

  claim every gate: Int { side_at(a, gate, time) == side_at(b, gate, time) }
  claim every color: Color {
    every gate, leg in journey(track, a, color).legs {
      if leg.start <= time { journey(track, b, color).legs[gate] == leg }
    }
  }

  prove every gate: Int {
    every start: Int {
      if start <= time { is_switched(a, gate, start) == is_switched(b, gate, start) }
    }
  } by {
    only_the_past_switches(a, gate, start, time)
    only_the_past_switches(b, gate, start, time)
  }
}

// So later flips can't change whether a color has finished by then, or when it did.
pub proof fn the_same_past_gives_the_same_finish(
  track: Track,
  a: List<Flip>,
  b: List<Flip>,
  time: Int,
) {
  require made_before(a, time) == made_before(b, time)

  claim every color: Color {
    if journey(track, a, color).arrival <= time or journey(track, b, color).arrival <= time {
      journey(track, a, color) == journey(track, b, color)
    }
  }

  the_same_past_gives_the_same_lanes(track, a, b, time)
  the_same_past_gives_the_same_lanes(track, b, a, time)
}

proof fn only_the_past_switches(flips: [Flip], gate: Int, start: Int, time: Int) {
  require start <= time

  claim flips.count(flip => flip.gate == gate and flip.time < start)
    == made_before(flips, time).count(flip => flip.gate == gate and flip.time < start)
}

// A replay that has got this far has made all the same flips before then as one that's further on.
pub proof fn a_longer_replay_has_the_same_past(flips: [Flip], until: Int, time: Int) {
  require time <= until + 1

  claim made_before(flips.filter(flip => flip.time <= until), time) == made_before(flips, time)
}

// Whether every lane that a color has entered by this time in run `a` is the same in run `b`.
pub spec fn has_the_same_lanes(track: Track, a: [Flip], b: [Flip], time: Int) -> Bool {
  every color: Color {
    every gate, leg in journey(track, a, color).legs {
      if leg.start <= time { journey(track, b, color).legs[gate] == leg }
    }
  }
}

// Leaving out the last flip changes the past exactly if some color has reached its gate since.
pub proof fn only_a_flip_that_was_met_has_changed_the_past(
  track: Track,
  flips: List<Flip>,
  time: Int,
) {
  require flips.size > 0, 0 <= flips[flips.size - 1].gate < track.size

  spec latest = flips[flips.size - 1]
  spec earlier = flips[..flips.size - 1]
  claim has_the_same_lanes(track, flips, earlier, time) == every color: Color {
    not (latest.time < journey(track, flips, color).legs[latest.gate].start <= time)
  }

  prove flips == earlier + [latest]
}

// So a color that has finished by then, in either run, has made the same journey in both.
pub proof fn the_same_lanes_give_the_same_finish(
  track: Track,
  a: List<Flip>,
  b: List<Flip>,
  time: Int,
) {
  require has_the_same_lanes(track, a, b, time)

  claim every color: Color {
    if journey(track, a, color).arrival <= time or journey(track, b, color).arrival <= time {
      journey(track, a, color) == journey(track, b, color)
    }
  }
}

// A flip changes nothing at all for a color that has already passed its gate. Nothing calls this,
// but README.md says that it's proved.
pub proof fn a_late_flip_changes_nothing(track: Track, flips: [Flip], flip: Flip, color: Color) {
  // The log needs room for one more flip, since no list can be longer than this.
  require flips.size < Size.max_items()
  require 0 <= flip.gate < track.size
  require journey(track, flips, color).legs[flip.gate].start <= flip.time

  claim journey(track, flips + [flip], color) == journey(track, flips, color)

  legs_agree(track, flips, flip, color, track.size)
}

// By induction: if the earlier legs agree, the color reaches the next gate at the same time, and
// finds it the same way.
proof fn legs_agree(track: Track, flips: [Flip], flip: Flip, color: Color, count: Int) {
  require flips.size < Size.max_items(), 0 <= flip.gate < track.size, 0 <= count <= track.size
  require journey(track, flips, color).legs[flip.gate].start <= flip.time

  claim journey(track, flips + [flip], color).legs[..count]
    == journey(track, flips, color).legs[..count]

  if count > 0 { legs_agree(track, flips, flip, color, count - 1) }
}

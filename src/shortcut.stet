// Searches for a way to win with only a few flips. All that matters about a run is which lane each
// color takes at each gate, so the search tries those choices, and counts the flips that they need.
import ./goal { Goal, Order }
import ./light { Color, longest_delay }
import ./race { Arrivals, Flip, Side, Stage, Track, arrivals, in_flight, journey, run_up }

// The lane that each color takes at one gate. Each bit stands for one color.
type Division = Int where 0 <= it < division_count

const division_count = 128

// Whether any run meets the goal with at most `spare` flips in flight, however the gates start and
// however narrow its windows.
pub fn exists(track: Track, wanted: Goal, spare: Int) -> Bool {
  claim every run: List<Flip> {
    if wanted.is_met_by(arrivals(track, run)) and in_flight(run) <= spare { result }
  }

  can_finish(track, wanted, 0, List.filled(7, run_up), spare)
}

// The same for the rest of the track, when the colors reach this gate at these times.
fn can_finish(track: Track, wanted: Goal, gate: Size, times: Arrivals, spare: Int) -> Bool {
  proved require gate <= track.size
  proved require every time in times { run_up <= time <= run_up + gate * longest_delay }

  claim every run: List<Flip> {
    if is_answer(run, track, wanted, gate, times, spare) { result }
  }

  if gate == track.size { return spare >= 0 and wanted.is_met_by(times) }
  order = goal.standings(times)
  for division in 0..division_count {
    invariant every run: List<Flip> {
      if is_answer(run, track, wanted, gate, times, spare) {
        division_in(run, gate, times) >= division
      }
    }

    prove every run: List<Flip> {
      if is_answer(run, track, wanted, gate, times, spare)
          and division_in(run, gate, times) == division {
        flips_needed(division, times, order) is some(flips)
          and flips <= flips_at(run, gate)
          and flips_at(run, gate) + flips_from(run, gate + 1) <= spare
      }
    } by {
      no_run_needs_fewer(run, gate, times, division, order)
    }

    flips = flips_needed(division, times, order) else continue
    if flips > spare { continue }
    later = cross(track[gate], division, times)
    prove every run: List<Flip> {
      if is_answer(run, track, wanted, gate, times, spare)
          and division_in(run, gate, times) == division {
        is_answer(run, track, wanted, gate + 1, later, spare - flips)
      }
    } by {
      it_crosses_as_divided(run, track, gate, times, division)
    }

    if can_finish(track, wanted, gate + 1, later, spare - flips) { return true }
  }

  false
}

fn side_of(division: Division, color: Color) -> Side {
  if ((division >> Int(color)) & 1) == 1 { :bottom } else { :top }
}

// It takes a flip to send a color another way than the one before it, and nothing can part two that
// reach the gate on the same tick.
fn flips_needed(division: Division, times: Arrivals, order: Order) -> Int? {
  var flips = 0
  for at in 1..order.size {
    (ahead, behind) = (order[at - 1], order[at])
    if side_of(division, ahead) == side_of(division, behind) { continue }
    if times[Int(ahead)] == times[Int(behind)] { return none }
    flips += 1
  }

  flips
}

// When each color leaves the stage.
fn cross(stage: Stage, division: Division, times: Arrivals) -> Arrivals {
  claim every color: Color {
    result[Int(color)] == times[Int(color)] + stage.lane(side_of(division, color)).delay(color)
  }

  Color.all.map(color => times[Int(color)] + stage.lane(side_of(division, color)).delay(color))
}

// The rest is the proof that the search misses no run.

// Whether this winning run brings the colors to the gate at these times, and makes at most `spare`
// flips in flight at that gate and the later ones.
spec fn is_answer(
  run: List<Flip>,
  track: Track,
  wanted: Goal,
  gate: Int,
  times: Arrivals,
  spare: Int,
) -> Bool {
  wanted.is_met_by(arrivals(track, run))
    and flips_from(run, gate) <= spare
    and every color: Color { times[Int(color)] == reaches(track, run, color, gate) }
}

// The finish line is where one more gate would be.
spec fn reaches(track: Track, run: List<Flip>, color: Color, gate: Int) -> Int {
  if journey(track, run, color).legs.get(gate) is some(leg) {
    leg.start
  } else {
    journey(track, run, color).arrival
  }
}

// The flips of this gate that a color meets if it gets there at this time.
spec fn flips_met(run: [Flip], gate: Int, time: Int) -> Int {
  run.count(flip => flip.gate == gate and flip.time < time)
}

// The division that a run makes at this gate.
spec fn division_in(run: [Flip], gate: Int, times: Arrivals) -> Int {
  claim 0 <= result < division_count

  flips_met(run, gate, times[0]) % 2
    + 2 * (flips_met(run, gate, times[1]) % 2)
    + 4 * (flips_met(run, gate, times[2]) % 2)
    + 8 * (flips_met(run, gate, times[3]) % 2)
    + 16 * (flips_met(run, gate, times[4]) % 2)
    + 32 * (flips_met(run, gate, times[5]) % 2)
    + 64 * (flips_met(run, gate, times[6]) % 2)
}

// The flips in flight at this gate.
spec fn flips_at(run: [Flip], gate: Int) -> Int {
  run.count(flip => flip.time > 0 and flip.gate == gate)
}

// The flips in flight at this gate and the later ones.
spec fn flips_from(run: [Flip], gate: Int) -> Int {
  run.count(flip => flip.time > 0 and flip.gate >= gate)
}

proof fn each_bit_is_a_side(run: List<Flip>, gate: Int, times: Arrivals, division: Division) {
  require division == division_in(run, gate, times)

  claim every color: Color {
    (side_of(division, color) is :bottom) == (flips_met(run, gate, times[Int(color)]) % 2 == 1)
  }
}

// A run makes at least as many flips at a gate as the search counts for its division.
proof fn no_run_needs_fewer(
  run: List<Flip>,
  gate: Size,
  times: Arrivals,
  division: Division,
  order: Order,
) {
  require division == division_in(run, gate, times), every time in times { time >= run_up }
  require every at in 1..7 { times[Int(order[at - 1])] <= times[Int(order[at])] }

  claim flips_needed(division, times, order) is some(flips) and flips <= flips_at(run, gate)
  claim flips_from(run, gate) == flips_at(run, gate) + flips_from(run, gate + 1)

  each_bit_is_a_side(run, gate, times, division)
  spec met = order.map(color => flips_met(run, gate, times[Int(color)]))
  prove every at in 1..7 { met[at - 1] <= met[at] }
  turns_are_counted(division, times, order, met)

  // The first color has met every starting setting, so the further flips were made in flight.
  prove met[6] - met[0] <= flips_at(run, gate)
}

// `met` is how many flips each color has met, in the order that they reach the gate.
proof fn turns_are_counted(division: Division, times: Arrivals, order: Order, met: [Int]) {
  require met.size == 7
  require every at in 1..7 {
    met[at] - met[at - 1] >= Int(side_of(division, order[at - 1]) != side_of(division, order[at]))
  }

  claim if flips_needed(division, times, order) is some(flips) { flips <= met[6] - met[0] }
}

proof fn it_crosses_as_divided(
  run: List<Flip>,
  track: Track,
  gate: Size,
  times: Arrivals,
  division: Division,
) {
  require gate < track.size, division == division_in(run, gate, times)
  require every color: Color { times[Int(color)] == reaches(track, run, color, gate) }

  claim every color: Color {
    reaches(track, run, color, gate + 1)
      == times[Int(color)] + track[gate].lane(side_of(division, color)).delay(color)
  }

  each_bit_is_a_side(run, gate, times, division)
}

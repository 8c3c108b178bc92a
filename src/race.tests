// Glass strings the colors out, so they reach the second gate at 25, 29, 33, 37, 41, 45 and 49.
const prism: Track = [
  Stage { top: :glass(2), bottom: :air },
  Stage { top: :glass(3), bottom: :air },
]

fn sides_at_second_gate(flips: [Flip]) -> Text {
  Color.all.map(color => journey(prism, flips, color).legs[1].side.name[..1]).join("")
}

test "with no flips, every color takes the top lanes" {
  expect arrivals(prism, []) == [47, 57, 67, 77, 87, 97, 107]
}

test "a flip between two colors divides the procession" {
  flips = [Flip { time: 35, gate: 1 }]
  expect sides_at_second_gate(flips) == "tttbbbb"
  expect arrivals(prism, flips) == [47, 57, 67, 53, 57, 61, 65]
}

test "a flip on the tick that a color reaches the gate is too late for it" {
  expect sides_at_second_gate([Flip { time: 32, gate: 1 }]) == "ttbbbbb"
  expect sides_at_second_gate([Flip { time: 33, gate: 1 }]) == "tttbbbb"
}

test "a gate that's flipped and flipped back picks out the colors in between" {
  expect sides_at_second_gate([Flip { time: 30, gate: 1 }, Flip { time: 38, gate: 1 }]) == "ttbbttt"
  expect sides_at_second_gate([Flip { time: 30, gate: 1 }, Flip { time: 30, gate: 1 }]) == "ttttttt"
}

// A plain model from the spec's words: real switches, and a clock that moves every color a tick at
// a time.
data Runner { gates_passed: Int = 0, ticks_left: Int = 5, arrival: Int? = none }

fn model_delay(lane: Lane, color: Int) -> Int {
  match lane {
    :air => 16
    :glass(strength) => 16 + strength * [2, 4, 6, 8, 10, 12, 14][color]
    :mirrors(strength) => 16 + strength * [14, 12, 10, 8, 6, 4, 2][color]
  }
}

fn model_arrivals(track: Track, flips: [Flip]) -> List<Int> {
  var runners = List.filled(7, Runner {}), switches = List.filled(4, false), clock = 0
  while runners.any(runner => runner.arrival is none) {
    for flip in flips {
      if flip.time == clock { switches[flip.gate] = not switches[flip.gate] }
    }

    clock += 1
    for color in 0..7 {
      edit runner = runners[color]
      runner.ticks_left -= 1
      if runner.ticks_left != 0 { continue }
      if track.get(runner.gates_passed) is some(stage) {
        lane = if switches[runner.gates_passed] { stage.bottom } else { stage.top }
        runner.ticks_left = model_delay(lane, color)
        runner.gates_passed += 1
      } else {
        runner.arrival = clock
      }
    }
  }

  runners.filter_map(runner => runner.arrival)
}

type GateIndex = Int where 0 <= it < 4

test "journeys agree with a race that's run tick by tick" (
  track: Track,
  presses: List<(u8, GateIndex)>,
) {
  flips = presses.map(((time, gate)) => Flip { time: Int(time), gate })
  expect arrivals(track, flips) == model_arrivals(track, flips)
}

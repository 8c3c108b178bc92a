import ./level { Level }
import ./runs

// The claim on `exists` would hold of a search that always said yes. That would throw away courses
// that ought to be kept.
test "the search finds a shortcut only if there is one" (
  seed: Int,
  level: Level,
  presses: List<(u8, u8)>,
) {
  track = level.course(seed).track
  run = presses.first_items(4)
    .map(((time, gate)) => Flip { time: Int(time) / 2, gate: Int(gate) % track.size })
  wanted = Goal.order(goal.standings(arrivals(track, run)))
  spare = each(0..=2)
  expect exists(track, wanted, spare) == runs.can_be_won(track, wanted, spare)
}

test "no flip can part colors that reach a gate together" {
  track: Track = [Stage { top: :glass(1), bottom: :mirrors(1) }]
  expect exists(track, :order([:violet, :indigo, :blue, :green, :yellow, :orange, :red]), 0)

  // This would take Red and Violet through the mirrors, and the others through the glass.
  expect not exists(track, :order([:violet, :orange, :yellow, :green, :blue, :indigo, :red]), 6)
}

// A slow search for a win, which races whole runs. The tests check the generator against it.
import ./goal { Goal }
import ./light { Color }
import ./race { Flip, Track, arrivals, journey }

// Every way to set the gates before the start.
pub fn settings_of(gates: Int) -> List<List<Flip>> {
  var settings: List<List<Flip>> = [[]]
  for gate in 0..gates {
    settings += settings.map(flips => flips + [Flip { time: 0, gate }])
  }

  settings
}

pub fn can_be_won(track: Track, wanted: Goal, spare: Int) -> Bool {
  settings_of(track.size).any(setting => wins_with_more(track, wanted, setting, spare))
}

// Whether this run wins with up to `spare` later flips. A flip can be made as soon as the last
// color that it should miss has reached its gate, so this tries only those ticks.
pub fn wins_with_more(track: Track, wanted: Goal, run: List<Flip>, spare: Int) -> Bool {
  if wanted.is_met_by(arrivals(track, run)) { return true }
  if spare == 0 { return false }
  now = run.last()?.time else 0
  for color in Color.all {
    for gate, leg in journey(track, run, color).legs {
      if leg.start >= now
          and wins_with_more(track, wanted, run + [Flip { time: leg.start, gate }], spare - 1) {
        return true
      }
    }
  }

  false
}

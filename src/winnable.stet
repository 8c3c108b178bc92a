// The proof that every course can be won by playing it. Only tests call this module.
import ./game { Game, tick_bound }
import ./light { Color }
import ./past
import ./race { Flip, Track, arrivals, journey }

// Fires the flash on a course whose gates are at rest, and plays it with a player's own moves,
// flipping each gate when the generator did.
pub fn copy_the_generator(edit game: Game) {
  require game.phase is :setting_up and game.flips.is_empty()

  claim terminates
  claim game.is_won() and game.course == old game.course

  solution = copy game.course.solution
  var made = 0
  game.fire_or_pause()
  while game.phase is :racing {
    invariant game.course == old game.course and not game.is_replay
    invariant game.phase is :racing | :photo
    invariant 0 <= made <= solution.size and game.flips == solution[..made]
    invariant every flip in solution[made..] { flip.time >= game.clock }
    invariant if game.phase is :racing { game.clock < tick_bound }
    decreases (tick_bound - game.clock, solution.size - made)

    if solution.get(made) is some(flip) and flip.time == game.clock {
      game.flip(Size(flip.gate))
      made += 1
    } else {
      game.tick()
    }
  }

  proof flips_after_the_finish_change_nothing(game.course.track, game.flips, solution, game.clock)
}

proof fn flips_after_the_finish_change_nothing(
  track: Track,
  made: List<Flip>,
  all: List<Flip>,
  time: Int,
) {
  require made.is_prefix_of(all), every flip in all[made.size..] { flip.time >= time }
  require every color: Color { journey(track, made, color).arrival <= time }

  claim arrivals(track, made) == arrivals(track, all)

  prove all == made + all[made.size..]

  past.the_same_past_gives_the_same_lanes(track, made, all, time)
  prove every color: Color {
    journey(track, made, color).legs == journey(track, all, color).legs
  }
}

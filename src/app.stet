// Ties the game together. Each pass handles the keys and the clock, saves what they changed, and
// then shows it.
import extra/term_ui as ui
import ./game { Game, Phase, is_paused_from }
import ./keys
import ./library { Library, is_left_alone }
import ./list_rules {
  gains_stars_only_by_a_win, is_listed, leaves_other_games_alone, loses_nothing_unasked,
}
import ./pace
import ./progress { keeps_all }
import ./view

// This runs again after every key or timer, so change the state only inside a handler, or in a way
// that can safely be repeated.
pub fn pass(edit game: Game, edit library: Library) {
  // Nothing takes a star or a hint away, unless the game has just asked.
  claim if is_listed(old game, old library) and old game.sheet is not some(:question(_)) {
    every seed: Int {
      keeps_all((old library).progress(seed), library.progress(seed))
    }
  }

  keys.handle_suspend(edit game)
  ui.with_size((columns, rows) => {
    // A race that can't be seen is paused, at the usual cost, and no key changes the game.
    claim if columns < 80 or rows < 24 { is_paused_from(old game, game) }

    if view.fits(columns, rows) {
      respond(edit game, edit library)
      ui.canvas((edit frame) => view.draw(edit frame, game, library))
    } else {
      game.pause()
      keep(game, edit library, is_racing: false)
      view.ask_for_room(library)
    }
  })

  keys.handle_quit()
}

// Handles the game's keys and its clock, and saves what they change.
fn respond(edit game: Game, edit library: Library) {
  spec was_listed = is_listed(old game, old library)
  claim if was_listed { loses_nothing_unasked(old library, library, old game) }
  claim if was_listed {
    leaves_other_games_alone(old library, library, old game, game)
  }

  claim if was_listed { gains_stars_only_by_a_win(old library, library, game) }

  // Changing games changes nothing in the one that's entered.
  claim if game.seed != (old game).seed { game.progress() == (old library).progress(game.seed) }
  claim is_listed(game, library)

  (phase_before, clock_before) = (game.phase, game.clock)
  keys.handle_screen(edit game, edit library)
  pace.tick_if_due(edit game)
  keep(game, edit library, is_racing: is_racing_on(game, phase_before, clock_before))
}

// Whether a race is running, and no other has just stopped. Only then does a save not wait for the
// disk. w stops a race and starts a replay in one move, which shows as the clock going back. A win
// in that race has to be made safe now, or a power cut during the replay could lose it.
fn is_racing_on(game: Game, phase_before: Phase, clock_before: Int) -> Bool {
  was_replaced = phase_before is :racing and game.clock < clock_before
  game.phase is :racing and not was_replaced
}

// This comes after the keys and the clock and before the drawing, so nothing is shown unsaved.
fn keep(game: Game, edit library: Library, is_racing: Bool) {
  claim is_listed(game, library)
  claim keeps_all(game.progress(), library.progress(game.seed))
  claim keeps_all(library.progress(game.seed), game.progress())
  claim every seed: Int {
    seed == game.seed or is_left_alone(old library, library, seed)
  }

  library.note(game.progress())
  library.save(is_racing)
}

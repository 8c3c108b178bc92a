// Chooses the screen to show, runs the race's clock, and says what each key does.
import extra/term_ui as ui
import extra/tui { Frame }
import ./game { Game, is_paused_from }
import ./level { Level }
import ./library { Library, is_left_alone }
import ./palette
import ./photo_view
import ./progress { keeps_all }
import ./race { max_gates }
import ./race_view
import ./sheet_view

const tick_time = 125ms
const slow_tick_time = 375ms

// Once there's nothing left to steer, the race hurries to its finish.
const hurried_tick_time = 45ms

const warning = "not saved"

// This runs again after every key or timer, so change the state only inside a handler, or in a way
// that can safely be repeated.
pub fn show(edit game: Game, edit library: Library) {
  // Nothing takes a star or a hint away, unless the game has just asked.
  claim if is_listed(old game, old library) and old game.sheet is not some(:question(_)) {
    every seed: Int {
      keeps_all((old library).progress(seed), library.progress(seed))
    }
  }

  // Ctrl-Z is passed on, so that it suspends the program too.
  ui.intercept_keys(event => {
    if event is :key(:char('z'), :ctrl) { game.pause() }
    false
  })

  ui.with_size((columns, rows) => {
    // A race that can't be seen is paused, at the usual cost, and no key changes the game.
    claim if columns < 80 or rows < 24 { is_paused_from(old game, game) }

    if columns < palette.columns or rows < palette.rows {
      game.pause()
      keep(game, edit library, is_racing: false)
      if not library.is_saved() { ui.text(warning) }
      ui.text(
        "Let Violet Win needs {palette.columns} columns and {palette.rows} rows. Enlarge the terminal, or press q to quit."
      )
    } else {
      respond(edit game, edit library)
      ui.canvas((edit frame) => draw(edit frame, game, library))
    }
  })

  if is_typed('q') { ui.quit() }
}

// Handles the game's keys and its clock, and saves what they change.
fn respond(edit game: Game, edit library: Library) {
  // No key takes a star or a hint from any game, except from one that it has just asked about.
  claim if is_listed(old game, old library) {
    every seed: Int {
      is_asked_about(old game, old library, seed)
        or keeps_all((old library).progress(seed), library.progress(seed))
    }
  }

  // Nor does it change any other game.
  claim if is_listed(old game, old library) {
    every seed: Int {
      seed == (old game).seed
        or seed == game.seed
        or is_asked_about(old game, old library, seed)
        or is_left_alone(old library, library, seed)
    }
  }

  // A star is gained only by a race that has just been won, in that game and on that course.
  claim if is_listed(old game, old library) {
    every seed: Int {
      every level: Level {
        library.progress(seed).score.stars(level) <= (old library).progress(seed).score.stars(level)
          or (seed == game.seed and level == game.level and game.is_won())
      }
    }
  }

  // Changing games changes nothing in the one that's entered.
  claim if game.seed != (old game).seed { game.progress() == (old library).progress(game.seed) }
  claim is_listed(game, library)

  running_for = if game.phase is :racing { game.clock } else { 0 }
  match game.sheet {
    none => handle_track_keys(edit game)
    some(:rules | :scores) => handle_sheet_keys(edit game, library)
    some(:games(row)) => handle_list_keys(edit game, library, row)
    some(:question(row)) => handle_answer(edit game, edit library, row)
  }

  prove if is_listed(old game, old library) {
    keeps_all((old library).progress(game.seed), game.progress()) and every level: Level {
      game.score.stars(level) == (old library).progress(game.seed).score.stars(level)
    }
  }

  if game.phase is :racing and ui.every("tick", tick_length(game)) { game.tick() }

  // If the clock has gone back, the race has stopped, even if a replay is running in its place.
  keep(game, edit library, is_racing: game.phase is :racing and game.clock >= running_for)
}

// Whether the list has the game that's being played at its top, and up to date.
spec fn is_listed(game: Game, library: Library) -> Bool { library.games.first() == game.progress() }

spec fn is_asked_about(game: Game, library: Library, seed: Int) -> Bool {
  game.sheet is some(:question(row)) and library.games.get(row)?.seed == seed
}

// Whether the player is still in the same game, or has entered one just as the list has it.
spec fn stays_or_enters(was: Game, now: Game, library: Library) -> Bool {
  identical(now.progress(), was.progress())
    or (identical(now.progress(), library.progress(now.seed)) and now.phase is :setting_up)
}

// This comes after the keys and the clock and before the drawing, so nothing is shown unsaved.
fn keep(game: Game, edit library: Library, is_racing: Bool) {
  claim is_listed(game, library)
  claim keeps_all(game.progress(), library.progress(game.seed))
  claim keeps_all(library.progress(game.seed), game.progress())
  claim every seed: Int {
    seed == game.seed or is_left_alone(old library, library, seed)
  }

  library.note(game.progress())
  library.save(is_racing)
}

fn tick_length(game: Game) -> Duration {
  if game.is_decided() {
    hurried_tick_time
  } else if game.is_slow_motion {
    slow_tick_time
  } else {
    tick_time
  }
}

// Caps Lock makes no difference.
fn is_typed(letter: Char) -> Bool {
  ui.is_pressed(:char(letter)) or ui.is_pressed(:char(letter.upper_ascii()))
}

fn handle_sheet_keys(edit game: Game, library: Library) {
  claim stays_or_enters(old game, game, library)

  if game.sheet is some(:scores) {
    if is_typed('g') { game = Game.new(library.new_seed()) }
    if is_typed('l') { game.open(:games(0)) }
  }

  for key in [tui.Key.enter, :escape, :tab, :char(' '), :char('?')] {
    if ui.is_pressed(key) { game.close_sheet() }
  }
}

// The game that the player is in is on row 0.
fn handle_list_keys(edit game: Game, library: Library, row: Size) {
  claim stays_or_enters(old game, game, library)

  if ui.is_pressed(:up) and row > 0 { game.open(:games(row - 1)) }
  if ui.is_pressed(:down) and row + 1 < library.games.size { game.open(:games(row + 1)) }
  if ui.is_pressed(:escape) or ui.is_pressed(:tab) { game.open(:scores) }
  if row > 0 and is_typed('x') { game.open(:question(row)) }
  if ui.is_pressed(:enter) {
    if row == 0 { game.close_sheet() } else { game = Game.resume(library.games[row]) }
  }
}

fn handle_answer(edit game: Game, edit library: Library, row: Size) {
  if is_typed('y') {
    library.forget(library.games[row].seed)
    game.open(:games(min(row, library.games.size - 1)))
  }

  if is_typed('n') or ui.is_pressed(:enter) or ui.is_pressed(:escape) { game.open(:games(row)) }
}

fn handle_track_keys(edit game: Game) {
  claim game.seed == (old game).seed and keeps_all((old game).progress(), game.progress())
  claim every level: Level { game.score.stars(level) == (old game).score.stars(level) }

  for gate in 0..max_gates {
    if ui.is_pressed(:char(Char(u8('1' + gate)))) { game.flip(gate) }
  }

  if is_typed('u') { game.undo() }
  if ui.is_pressed(:char(' ')) { game.fire_or_pause() }
  if ui.is_pressed(:enter) { game.carry_on() }
  if is_typed('r') { game.retry() }
  if is_typed('s') { game.toggle_slow_motion() }
  if is_typed('h') { game.hint() }
  if is_typed('w') { game.watch() }
  if is_typed('n') { game.skip(1) }
  if is_typed('p') { game.skip(-1) }
  if ui.is_pressed(:char('?')) { game.open(:rules) }
  if ui.is_pressed(:tab) { game.open(:scores) }
}

fn draw(edit frame: Frame, game: Game, library: Library) {
  // The list has all that's shown, so whether it's saved is true of the screen.
  proved require is_listed(game, library)

  var page = Frame.new((palette.columns, palette.rows))
  palette.clear(edit page)
  match game.sheet {
    some(:rules) => sheet_view.draw_rules(edit page, game)
    some(:scores) => sheet_view.draw_scores(edit page, game)
    some(:games(row)) => sheet_view.draw_games(edit page, library.games, row)
    some(:question(row)) => sheet_view.draw_question(edit page, library.games[row])
    none if game.phase is :photo => photo_view.draw(edit page, game)
    none => race_view.draw(edit page, game)
  }

  // Every screen leaves this corner free.
  if not library.is_saved() {
    page.put(page.columns - 11, 1, " {warning} ", palette.filled(palette.bright))
  }

  palette.clear(edit frame)
  left = max(frame.columns - page.columns, 0) / 2
  top = max(frame.rows - page.rows, 0) / 2
  frame.put_frame(left, top, page)
}

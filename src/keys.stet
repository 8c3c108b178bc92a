// What each key does.
import extra/term_ui as ui
import extra/tui
import ./game { Game }
import ./level { Level }
import ./library { Library }
import ./list_rules { is_asked_about, is_listed, stays_or_enters }
import ./progress { keeps_all }
import ./race { max_gates }

// Ctrl-Z pauses a race. It's passed on, so that it suspends the program too.
pub fn handle_suspend(edit game: Game) {
  ui.intercept_keys(event => {
    if event is :key(:char('z'), :ctrl) { game.pause() }
    false
  })
}

pub fn handle_quit() {
  if is_typed('q') { ui.quit() }
}

// Every other key belongs to the screen that's showing.
pub fn handle_screen(edit game: Game, edit library: Library) {
  // No key changes the list, except to forget the game that the player was asked about.
  claim every seed: Int {
    is_asked_about(old game, old library, seed)
      or identical(library.progress(seed), (old library).progress(seed))
  }

  // No key loses or earns anything in the game that it ends in. Only a tick can win a race.
  claim if is_listed(old game, old library) {
    keeps_all((old library).progress(game.seed), game.progress()) and every level: Level {
      game.score.stars(level) == (old library).progress(game.seed).score.stars(level)
    }
  }

  match game.sheet {
    none => handle_track_keys(edit game)
    some(:rules | :scores) => handle_sheet_keys(edit game, library)
    some(:games(row)) => handle_list_keys(edit game, library, row)
    some(:question(row)) => handle_answer(edit game, edit library, row)
  }
}

fn handle_track_keys(edit game: Game) {
  claim game.seed == (old game).seed and keeps_all((old game).progress(), game.progress())
  claim every level: Level { game.score.stars(level) == (old game).score.stars(level) }

  for gate in 0..max_gates {
    if ui.is_pressed(:char(Char(u8('1' + gate)))) { game.flip(gate) }
  }

  if is_typed('u') { game.undo() }
  if ui.is_pressed(:char(' ')) { game.fire_or_pause() }
  if ui.is_pressed(:enter) { game.carry_on() }
  if is_typed('r') { game.retry() }
  if is_typed('s') { game.toggle_slow_motion() }
  if is_typed('h') { game.hint() }
  if is_typed('w') { game.watch() }
  if is_typed('n') { game.skip(1) }
  if is_typed('p') { game.skip(-1) }
  if ui.is_pressed(:char('?')) { game.open(:rules) }
  if ui.is_pressed(:tab) { game.open(:scores) }
}

fn handle_sheet_keys(edit game: Game, library: Library) {
  claim stays_or_enters(old game, game, library)

  if game.sheet is some(:scores) {
    if is_typed('g') { game = Game.new(library.new_seed()) }
    if is_typed('l') { game.open(:games(0)) }
  }

  for key in [tui.Key.enter, :escape, :tab, :char(' '), :char('?')] {
    if ui.is_pressed(key) { game.close_sheet() }
  }
}

// The game that the player is in is on row 0.
fn handle_list_keys(edit game: Game, library: Library, row: Size) {
  claim stays_or_enters(old game, game, library)

  if ui.is_pressed(:up) and row > 0 { game.open(:games(row - 1)) }
  if ui.is_pressed(:down) and row + 1 < library.games.size { game.open(:games(row + 1)) }
  if ui.is_pressed(:escape) or ui.is_pressed(:tab) { game.open(:scores) }
  if row > 0 and is_typed('x') { game.open(:question(row)) }
  if ui.is_pressed(:enter) {
    if row == 0 { game.close_sheet() } else { game = Game.resume(library.games[row]) }
  }
}

fn handle_answer(edit game: Game, edit library: Library, row: Size) {
  if is_typed('y') {
    library.forget(library.games[row].seed)
    game.open(:games(min(row, library.games.size - 1)))
  }

  if is_typed('n') or ui.is_pressed(:enter) or ui.is_pressed(:escape) { game.open(:games(row)) }
}

// Caps Lock makes no difference.
fn is_typed(letter: Char) -> Bool {
  ui.is_pressed(:char(letter)) or ui.is_pressed(:char(letter.upper_ascii()))
}

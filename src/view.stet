// Chooses the screen to show, and centers it in the terminal.
import extra/term_ui as ui
import extra/tui { Frame }
import ./game { Game }
import ./library { Library }
import ./list_rules { is_listed }
import ./palette
import ./photo_view
import ./race_view
import ./sheet_view

const warning = "not saved"

pub fn fits(columns: Int, rows: Int) -> Bool { columns >= palette.columns and rows >= palette.rows }

// This is shown in place of a game that doesn't fit.
pub fn ask_for_room(library: Library) {
  if not library.is_saved() { ui.text(warning) }
  ui.text(
    "Let Violet Win needs {palette.columns} columns and {palette.rows} rows. Enlarge the terminal, or press q to quit."
  )
}

pub fn draw(edit frame: Frame, game: Game, library: Library) {
  // The list has all that's shown, so whether it's saved is true of the screen.
  proved require is_listed(game, library)

  var page = Frame.new((palette.columns, palette.rows))
  palette.clear(edit page)
  match game.sheet {
    some(:rules) => sheet_view.draw_rules(edit page, game)
    some(:scores) => sheet_view.draw_scores(edit page, game)
    some(:games(row)) => sheet_view.draw_games(edit page, library.games, row)
    some(:question(row)) => sheet_view.draw_question(edit page, library.games[row])
    none if game.phase is :photo => photo_view.draw(edit page, game)
    none => race_view.draw(edit page, game)
  }

  // Every screen leaves this corner free.
  if not library.is_saved() {
    page.put(page.columns - 11, 1, " {warning} ", palette.filled(palette.bright))
  }

  palette.clear(edit frame)
  left = max(frame.columns - page.columns, 0) / 2
  top = max(frame.rows - page.rows, 0) / 2
  frame.put_frame(left, top, page)
}

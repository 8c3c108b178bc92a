// What the screen shows, and what each key does.
import extra/term_ui as ui

// This runs again after every key or timer, so change the state only inside a handler.
pub fn show() {
  ui.label("LET VIOLET WIN")
  if ui.is_pressed(:char('q')) { ui.quit() }
}

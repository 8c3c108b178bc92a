// Types into the built program, PROGRAM, on a terminal of its own, and checks what it draws.
import exec
import tasks
import extra/tui
import ./player { start, wait_for }

fn main() {
  child = start()
  terminal = Exec.stream(child, :input) else panic("it has no terminal")
  var screen = tui.Pane.new(80, 24, 0)
  wait_for(terminal, edit screen, "tired of finishing last")

  // The first course is always won by flipping its one gate.
  terminal.add("\r1 ".bytes)
  wait_for(terminal, edit screen, "Violet wins")

  // Skip to the final, which is the largest course, and watch the generator play it.
  terminal.add("\rnnnnnnnnw".bytes)
  wait_for(terminal, edit screen, "Course 10 of 10")

  // Shrinking the terminal pauses it, and so does Ctrl-Z. There's no shell here to stop it for.
  wait_for(terminal, edit screen, "Space pause")
  _ = Exec.resize(terminal, 20, 70)
  wait_for(terminal, edit screen, "needs 80 columns")
  _ = Exec.resize(terminal, 24, 80)
  wait_for(terminal, edit screen, "Paused")
  terminal.add(" ".bytes)
  wait_for(terminal, edit screen, "Space pause")
  terminal.add("\x1a".bytes)
  wait_for(terminal, edit screen, "Paused")
  terminal.add(" ".bytes)
  wait_for(terminal, edit screen, "That's how it's done")
  terminal.add("q".bytes)

  // Read to the end, since it can't end while the terminal's buffer is full.
  while tasks.limit_waits(10s, () => terminal.next()) is not none {}
  if not exec.wait_for_end(child) is :exited(0) { panic("it didn't end cleanly") }
}

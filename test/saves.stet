// Checks the lock and a real kill, with 100,000 games on the list.
import exec
import io
import extra/tui
import ./player { start, wait_for }

fn main() {
  score = `{"hinted":["final"]}`
  games =
    List.filled_by(100_000, seed => "\{\"seed\":{seed},\"level\":\"first_win\",\"score\":{score}}")
  io.make_folders("state/let-violet-win")
  io.save("state/let-violet-win/games.json", "\{\"games\":[{games.join(",")}]}")

  first = start()
  terminal = Exec.stream(first, :input) else panic("it has no terminal")
  var screen = tui.Pane.new(80, 24, 0)
  wait_for(terminal, edit screen, "with 0 of 30 stars")

  second = start()
  refused = Exec.stream(second, :input) else panic("it has no terminal")
  screen = tui.Pane.new(80, 24, 0)
  wait_for(refused, edit screen, "already running")
  if not exec.wait_for_end(second) is :exited(1) { panic("a second copy didn't exit with 1") }

  // The first course is always won by flipping its one gate.
  terminal.add("\r1 ".bytes)
  wait_for(terminal, edit screen, "7th")
  _ = Exec.signal(first, :kill, false)
  _ = exec.wait_for_end(first)

  third = start()
  resumed = Exec.stream(third, :input) else panic("it has no terminal")
  screen = tui.Pane.new(80, 24, 0)
  wait_for(resumed, edit screen, "with 3 of 30 stars")
  resumed.add("\r\tl".bytes)
  wait_for(resumed, edit screen, "99983 more")
  _ = take third  // This kills it.
}

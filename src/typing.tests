// These tests type quickly into the real main, on a fake terminal.
import clock { FakeRandom }
import sockets { FakeSignals }
import system { FakeEnv, FakeStdin, FakeStdout }
import tasks
import unix { FakeTerminal }
import ./main
import ./screens { down, escape, shown_after, up }

with Env = FakeEnv { arguments: ["--no-save", "--seed", "1"] },
  Signals = FakeSignals.new(),
  Stdin = FakeStdin { input: [] },
  Stdout, Console = FakeStdout.new(),
  Terminal = FakeTerminal.new()

// This is long enough for Escape to stand alone, and two of them are shorter than a tick.
const unhurried = 55ms

// With Caps Lock and without, and with both ways that a terminal sends the arrows.
fn every_game_key() -> List<Text> {
  typed = "1234 ?\r\tghlnpqrsuwxyGHLNPQRSUWXY".char_list().map(key => "{key}")
  typed + [escape, up, down, "\x1bOA", "\x1bOB"]
}

// Types `opening`, and later `keys` with this gap between them. Returns the screen just after that,
// and the exit code, which says whether one of them quit.
fn outcome(opening: Str, keys: [Text], gap: Duration) -> (Text, u8) {
  Stdin.input.clear()
  Stdout.out.clear()
  Stdin.after(0s, opening)
  if gap == 0s {
    Stdin.after(10s, keys.join(""))
  } else {
    for at, key in keys { Stdin.after(10s + gap * at, key) }
  }

  Stdin.after(11s, "\x03")
  result = tasks.all(
    () => {
      _ = tasks.sleep(10s + gap * (keys.size - 1) + unhurried)
      shown_after(Stdout.out)
    },
    () => with Random = FakeRandom.new() { main.main() },
  )

  Stdin.scheduled.clear()
  result
}

fn expect_none_lost(opening: Str, keys: [Text]) {
  wanted = outcome(opening, keys, unhurried)
  for gap in [0s, 40ms] { expect outcome(opening, keys, gap) == wanted }
}

test "on every screen, Escape and any key do the same however close together they come" {
  run_as_written()
  list = "\rh\tgh\tg\tl"
  opening = each<Text>("", "\rn", "\r1 ", "\r\t", list + down, list + down + "x")
  expect_none_lost(opening, [escape, each(every_game_key())])
}

test "nor is a key lost that comes right after those two" {
  run_as_written()
  expect_none_lost("\rn?", [escape, each(every_game_key()), each(every_game_key())])
}

test "a function key or a terminal's reply isn't taken for the game's keys" {
  run_as_written()
  stray = each<Text>("\x1bOP", "\x1b[1;2P", "\x1bP1$r0m\x1b\\", "\x1bP>|xterm(380)\x1b\\")
  expect outcome("\rn", [stray, "2"], 0s) == outcome("\rn", ["2"], 0s)
}

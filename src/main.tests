// These tests run the real main on a fake terminal. Time is simulated, so waiting takes no time.
import sockets { FakeSignals }
import system { FakeDisk, FakeEnv, FakeLog, FakeStdin, FakeStdout }
import tasks
import unix { FakeTerminal }
import ./screens { shown_after }

with Env = FakeEnv { vars: Map.of_pairs([("HOME", "/home/violet")]) },
  Fs, Disk, FileInfo, FileControl = FakeDisk.new(),
  Log = FakeLog.new(),
  Signals = FakeSignals.new(),
  Stdin = FakeStdin { input: [], stays_open: true },
  Stdout, Console = FakeStdout.new(),
  Terminal = FakeTerminal.new()

test "q quits, and the terminal is put back" {
  // If the q were lost, the program would rightly keep running.
  run_as_written()
  Stdin.after(1s, "\r")
  Stdin.after(2s, "q")
  expect main() == 0 and Terminal.mode is :normal
  expect Stdout.out.contains("VIOLET")  // Spaces are drawn by moving the cursor.
}

test "Ctrl-C isn't a success" {
  run_as_written()
  Stdin.after(1s, "\x03")
  expect main() == 130
}

test "the terminal is put back after SIGTERM" {
  run_as_written()  // If the signal were lost, the program would rightly keep running.
  Signals.after(1s, :term)
  _ = main()
  expect Terminal.mode is :normal and Signals.exit_signal == :term
}

test "it says so if there's no terminal" {
  Terminal.attached = false
  expect main() == 1 and Log.lines.any(line => line.contains("can't use the terminal"))
}

// On this course Green reaches gate 2 at tick 37, and Yellow at tick 41.
test "a flip in real time wins between Green and Yellow, and loses on either side" {
  run_as_written()
  (tick, wins) = each((36, false), (37, true), (40, true), (41, false))
  Env.arguments = ["--seed", "1"]
  Stdin.after(1s, "\rnn2 ")
  Stdin.after(1s + 125ms * tick + 60ms, "2")
  Stdin.after(20s, "q")
  expect main() == 0 and Stdout.out.contains("PHOTO FINISH")
  expect Stdout.out.contains("Violet wins") == wins
}

// Tick 2 comes 250 ms after firing, and tick 10 after 850 ms.
test "after a shrink or Ctrl-Z the race waits for Space, and the win shows what that cost" {
  run_as_written()
  (held_at, stars) = each((1s + 300ms, "★★☆"), (1s + 870ms, "★★★"))
  Env.arguments = ["--seed", "1"]
  Stdin.after(1s, "\r1 ")
  if each("shrink", "suspend") == "shrink" {
    for (time, columns, rows) in [(held_at, 70, 20), (5s, 80, 24)] {
      Terminal.after(time, columns, rows)
      Signals.after(time, :winch)
    }
  } else {
    Stdin.after(held_at, "\x1a")
  }

  Stdin.after(20s, " ")
  Stdin.after(30s, "q")
  _ = tasks.all(
    () => { expect main() == 0 },
    () => {
      _ = tasks.sleep(19s)
      expect shown_after(Stdout.out).contains("Paused")
      _ = tasks.sleep(10s)
      screen = shown_after(Stdout.out)
      expect screen.contains("PHOTO FINISH") and screen.count(stars) == 2
    },
  )
}

test "a seed has to be a number" {
  run_as_written()
  Env.arguments = ["--seed", "violet"]
  expect main() == 2
}

test "saves go under XDG_STATE_HOME, or else under HOME, and --no-save writes nothing" {
  run_as_written()
  (state_home, folder) = each(("/state", "/state"), ("", "/home/violet/.local/state"))
  Env.vars["XDG_STATE_HOME"] = state_home
  no_save = each(false, true)
  if no_save { Env.arguments = ["--no-save"] }
  Stdin.after(1s, "\rhq")
  expect main() == 0
  expect Fs.files.keys() == if no_save { [] } else { ["{folder}/let-violet-win/games.json"] }
}

test "it says so if there's nowhere to save" {
  Env.vars.clear()
  expect main() == 1 and Stdout.out.is_empty()
  expect Log.lines is [line] and line.contains("HOME") and line.contains("--no-save")
}

test "an XDG_STATE_HOME that's relative, or has an unexpanded tilde, counts as unset" {
  run_as_written()
  Env.vars["XDG_STATE_HOME"] = each("rel", "~/.local/state")
  Env.arguments = ["--seed", "1"]
  Stdin.after(1s, "\r1 ")
  Stdin.after(10s, "q")
  expect main() == 0
  expect Fs.files.keys() == ["/home/violet/.local/state/let-violet-win/games.json"]

  Env.arguments = []
  Stdin.after(1s, "q")
  expect main() == 0 and Stdout.out.contains("Course 1, with 3 of 30 stars")
}

test "if HOME is relative too, it makes nothing and suggests --no-save" {
  run_as_written()
  for name in ["XDG_STATE_HOME", "HOME"] { Env.vars[name] = "rel" }
  Stdin.after(1s, "q")
  expect main() == 1 and Stdout.out.is_empty()
  expect Log.lines is [line] and line.contains("--no-save")
  expect Fs.files.is_empty() and not Fs.is_folder("rel")
}

test "whatever the two variables hold, the saves never depend on the working folder" {
  run_as_written()
  values: List<Text?> = [
    none,
    "",
    ".",
    "..",
    "a/b",
    "./a",
    "~",
    "~/a",
    "$HOME",
    " /a",
    "/a",
    "/a b/~",
  ]
  (state_home, home) = (each(values), each(values))
  Env.vars.clear()
  if state_home is some(value) { Env.vars["XDG_STATE_HOME"] = value }
  if home is some(value) { Env.vars["HOME"] = value }
  Stdin.after(1s, "q")
  code = main()
  if state_home is some(value) and value.starts_with("/") {
    expect code == 0 and Fs.files.keys() == ["{value}/let-violet-win/games.json"]
  } else if home is some(value) and value.starts_with("/") {
    expect code == 0 and Fs.files.keys() == ["{value}/.local/state/let-violet-win/games.json"]
  } else {
    expect code == 1 and Fs.changes_tried == 0
  }
}

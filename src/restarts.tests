// What comes back at the next start, after quitting, a kill, a power cut or a failing disk.
import tasks
import server/scenarios { read_file, set_disk_fault, write_file }
import ./machine {
  Running, having_won, main_save, on_a_machine, playing, refusal, save_in_progress,
}
import ./screens { down, squeezed }

with scenarios

// Wins the first course while saving fails, and returns at the photo.
fn winning_unsaved() -> Running {
  var running = playing("--seed 1")
  set_disk_fault(each(scenarios.DiskFault.full, :error))
  expect running.win() == 3 and running.screen().contains("not saved")
  running
}

test "a game continues on its course, with its stars and its gates at rest" {
  on_a_machine(() => {
    var first = having_won(1)
    first.press("\r", then: "Course 2 of 10")
    at_rest = first.screen()
    first.process.type_text("1")
    first.quit()

    var second = Running(each("", "--seed 1"))
    expect second.screen().contains("Game 1\n")
    expect second.screen().contains("Course 2, with 3 of 30 stars")
    second.press("\r", then: "Heading for")
    expect second.screen() == at_rest
    lanes = at_rest.lines().filter(line => line.contains("×")).map(line => squeezed(line))
    expect lanes == ["air glass ×2", "mirrors ×2 mirrors ×1"] and at_rest.count("▲") == 2
  })
}

// Red finishes last. Tick 5 comes 625 ms after firing, and each later one takes 45 ms.
test "a win is saved when the last color finishes, and not a tick sooner" {
  on_a_machine(() => {
    var first = playing("--seed 1")
    stars = each(3, 0)
    if stars == 3 {
      first.press("1 ", then: "7th")
      first.kill()
    } else {
      first.process.type_text("1 ")
      _ = tasks.sleep(625ms + 45ms * (62 - 5) + 20ms)
      expect first.screen().contains("6th") and not first.screen().contains("7th")
      first.quit()
    }

    var second = Running("")
    expect second.screen().contains("Course 1, with {stars} of 30 stars")
    second.press("\r", then: "Space fire")
  })
}

test "a kill doesn't wipe a hint or a replay, and a pause isn't held against me" {
  on_a_machine(() => {
    var first = playing("--seed 1")
    (keys, shown) = each(("h", "»"), (" h", "»"), ("w", "take over"), ("1 ", "Space pause"))
    first.press(keys, then: shown)
    if keys == "1 " {
      _ = tasks.sleep(300ms)
      first.press(" ", then: "Paused")
      first.quit()
    } else {
      first.kill()
    }

    var second = playing("")
    expect not second.screen().contains("»")
    expect second.win() == if keys == "1 " { 3 } else { 2 }
  })
}

test "each game keeps its own stars, hints and course" {
  on_a_machine(() => {
    having_won(1).quit()
    for (seed, key, shown) in [(8, "h", "»"), (4, "n", "Course 2")] {
      var other = playing("--seed {seed}")
      other.press(key, then: shown)
      other.quit()
    }

    var last = playing("")
    expect last.list() == [
      "› Game 4 course 2 0 of 30 stars ◂ playing",
      "Game 8 course 1 0 of 30 stars",
      "Game 1 course 1 3 of 30 stars",
    ]

    last.press(down.repeat(3) + "\r", then: "Heading for")
    expect last.list()
      == ["› Game 1 course 1 3 of 30 stars ◂ playing", "Game 8 course 1 0 of 30 stars"]
    last.press(down + "\r", then: "Heading for")
    expect last.win() == 2
    expect last.list()
      == ["› Game 8 course 1 2 of 30 stars ◂ playing", "Game 1 course 1 3 of 30 stars"]
  })
}

test "a game that's forgotten stays so after a kill, and one that's kept stays too" {
  on_a_machine(() => {
    var first = having_won(1)
    first.press("\tg", then: "Heading for")
    first.press("\tl{down}x", then: "Forget game 1 ")
    (answer, stars) = each(("y", 0), ("n", 3))
    first.press(answer, then: "My games")
    first.kill()

    var second = Running("--seed 1")
    expect second.screen().contains("with {stars} of 30 stars")
  })
}

test "Escape keeps the game that it asked about, however soon the next key comes" {
  on_a_machine(() => {
    var second = playing("--seed 2")
    second.press("h", then: "»")
    second.quit()
    having_won(1).quit()

    var third = playing("--seed 3")
    third.press("\tl{down}x", then: "Forget game 1 ")
    if each("together", "apart") == "together" {
      third.process.type_text("\x1b{down}")
    } else {
      third.process.type_text("\x1b")
      _ = tasks.sleep(40ms)
      third.process.type_text(down)
    }

    third.press("xy", then: "My games")
    third.press("\t\r", then: "Heading for")
    expect third.list()
      == ["› Game 3 course 1 0 of 30 stars ◂ playing", "Game 1 course 1 3 of 30 stars"]
  })
}

test "Escape closes a page, and a key that comes with it works too" {
  on_a_machine(() => {
    var first = playing("--seed 1")
    first.press("?", then: "tired of finishing last")
    first.press("\x1b1", then: "▼")
    first.press("\tl", then: "My games")
    first.process.type_text("\x1bq")
    expect first.process.wait_for_exit(5s) == 0
  })
}

test "a save that can't be understood is left as it is" {
  on_a_machine(() => {
    playing("--seed 1").quit()
    path = each<Text>(main_save, save_in_progress)
    write_file(path, "junk")
    line = refusal()
    expect line.contains("can't understand") and line.contains(path) and line.contains("--no-save")
    playing("--no-save").quit()
    expect read_file(path) == "junk"
  })
}

test "a save that lists a game twice is refused, and left as it is" {
  on_a_machine(() => {
    game = `{"seed":1,"level":"first_win","score":{}}`
    save = "\{\"games\":[{game},{game}]}\n"
    write_file(main_save, save)
    expect refusal()
      == "violet: can't understand {main_save}: a seed is listed twice. "
        + "To play without saves, use --no-save.\n"
    expect read_file(main_save) == save
  })
}

test "it says why if the folder can't be made or used" {
  on_a_machine(() => {
    reason = each("isn't a folder", "disk is full")
    if reason == "disk is full" { set_disk_fault(:full) } else { write_file("/state", "") }

    line = refusal()
    expect line.contains(reason) and line.contains("--no-save")
  })
}

test "after saving fails, the next change saves all that was missed" {
  on_a_machine(() => {
    var first = winning_unsaved()
    set_disk_fault(:ok)
    first.press("\r", then: "Course 2 of 10")
    expect not first.screen().contains("not saved")
    first.kill()

    var second = Running("")
    expect second.screen().contains("Course 2, with 3 of 30 stars")
  })
}

test "after saving fails, a replay doesn't hide the warning while a power cut would lose the win" {
  on_a_machine(() => {
    var first = winning_unsaved()
    first.press("\r", then: "Course 2 of 10")
    expect first.screen().contains("not saved")
    set_disk_fault(:ok)
    first.press("w", then: "take over")
    _ = tasks.sleep(2s)
    if each("playing", "paused") == "paused" {
      first.press(" ", then: "Paused")
      expect not first.screen().contains("not saved")
    }

    was_warned = first.screen().contains("not saved")
    scenarios.power_loss()

    var second = Running("")
    expect was_warned or second.screen().contains("Course 2, with 3 of 30 stars")
  })
}

test "after saving fails, quitting tries again" {
  on_a_machine(() => {
    first = winning_unsaved()
    set_disk_fault(:ok)
    match each("q", "Ctrl-C", "SIGTERM", "SIGHUP") {
      "q" => first.quit()
      "Ctrl-C" => first.process.type_text("\x03")
      "SIGTERM" => first.process.signal(:term)
      else => first.process.signal(:hup)
    }

    expect first.process.wait_for_exit(5s) is not none
    var second = Running("")
    expect second.screen().contains("Course 1, with 3 of 30 stars")
  })
}

test "if the last try fails too, it says so and exits with 1" {
  on_a_machine(() => {
    var first = playing("--seed 1")
    set_disk_fault(:full)
    expect first.win() == 3 and first.screen().contains("not saved")
    _ = first.quit_unsaved(key: each("q", "\x03"))

    set_disk_fault(:ok)
    var second = Running("")
    expect second.screen().contains("Game 1\n") and second.screen().contains("with 0 of 30 stars")
  })
}

test "a slow disk doesn't hold up a race" {
  on_a_machine(() => {
    var first = playing("--seed 1")
    set_disk_fault(:slow(500ms))
    first.process.type_text("1 ")
    _ = tasks.sleep(200ms)
    first.process.type_text("h")

    // This is just after tick 63, when Red finishes.
    _ = tasks.sleep(425ms + 45ms * (63 - 5) + 20ms)
    expect first.screen().contains("7th") and first.screen().contains("★★☆")
    first.wait_for("PHOTO FINISH")
  })
}

test "whatever fails, a star that was shown is mine, unless the screen says it's not saved" {
  on_a_machine(() => {
    having_won(8).quit()

    var first = playing("--seed 1")
    first.press("1 ", then: "6th")
    simulate(() => { _ = tasks.sleep(1s) })

    screen = first.screen()
    is_promised = screen.contains("PHOTO FINISH") and not screen.contains("not saved")
    scenarios.power_loss()

    var second = playing("")
    rows = second.list()
    expect rows[1] == "Game 8 course 1 3 of 30 stars"
    expect rows[0].contains("Game 1 course 1 3 of 30") or not is_promised
  })
}

// Red finishes on tick 63, and the photo would come ten ticks later.
test "a power cut loses nothing of a race that has stopped or paused" {
  on_a_machine(() => {
    var first = playing("--seed 1")
    first.press("1 ", then: "7th")
    (key, shown) = each(
      ("", "PHOTO FINISH"),
      (" ", "Paused"),
      ("?", "tired of finishing last"),
      ("\x1a", "Paused"),
      ("r", "Space fire"),
      ("n", "Course 2 of 10"),
      ("w", "take over"),
    )

    first.press(key, then: shown)
    scenarios.power_loss()

    var second = Running("")
    expect second.screen().contains("with 3 of 30 stars")
  })
}

test "a power cut in a running race loses nothing older" {
  on_a_machine(() => {
    var first = playing("--seed 1")
    first.press("1 ", then: "7th")
    first.press("nhp ", then: "Space pause")
    first.press("h", then: "»")
    scenarios.power_loss()

    var second = playing("")
    expect second.screen().lines()[0].ends_with("Course 1 of 10: Violet's turn  ★★★")
    second.press("n1", then: "on course")
    second.press(" ", then: "PHOTO FINISH")
    expect screens.stars_in_photo(second.screen()) == 2
  })
}

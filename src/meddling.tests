// What happens when another copy, or something else, uses or changes the saves.
import io
import tasks
import server/scenarios { read_file, remove_file, set_disk_fault, start_command, write_file }
import ./machine {
  Running, having_won, listed_at_start, main_save, on_a_machine, playing, refusal, save_in_progress,
}
import ./screens { down }

with scenarios

fn move_folder(from: Path, to: Path) {
  scenarios.main_host().run_function(() => io.rename(from, to))
}

// The contents of the main save, and of the save in progress.
type Backup = (Text?, Text?)

fn backup() -> Backup { (read_file(main_save), read_file(save_in_progress)) }

fn restore(files: Backup) {
  for (path, contents) in [(main_save, files.0), (save_in_progress, files.1)] {
    if contents is some(text) { write_file(path, text) }
  }
}

// Moves the save folder away, and puts a copy of it in its place.
fn replace_folder() {
  files = backup()
  move_folder("/state/let-violet-win", "/state/old")
  restore(files)
}

// A save with one game, which has three stars.
fn save_of(seed: Int) -> Text {
  "\{\"games\":[\{\"seed\":{seed},\"level\":\"final\",\"score\":\{\"best\":[[\"final\",3]]}}]}\n"
}

// What something else may do to the saves while game 1 is open.
type Meddling = restore(Text) | edit_in_place | damage | remove | remove_folder | use_a_copy

fn meddle(meddling: Meddling) {
  match meddling {
    :restore(path) => write_file(path, save_of(7))
    :edit_in_place => write_file(main_save, (read_file(main_save) else "").replace(":1,", ":7,"))
    :damage => write_file(main_save, "junk")
    :remove => remove_file(main_save)
    :remove_folder => move_folder("/state/let-violet-win", "/state/old")
    :use_a_copy => {
      replace_folder()
      _ = playing("--seed 1")  // Outside a race, this changes nothing in the files.
    }
  }
}

test "only one copy at a time uses the saves, and one that was killed blocks nothing" {
  on_a_machine(() => {
    var first = having_won(1)
    expect not first.screen().contains("not saved")
    saved = read_file(main_save)
    expect refusal().contains("already running")

    var guest = Running("--no-save --seed 1")
    expect guest.screen().contains("with 0 of 30 stars") and guest.screen().contains("not saved")
    guest.press("\rhn", then: "Course 2 of 10")
    guest.quit()
    expect read_file(main_save) == saved

    first.kill()
    var third = Running("")
    expect third.screen().contains("Course 1, with 3 of 30 stars")
  })
}

test "of copies that start together, just one runs" {
  on_a_machine(() => {
    copies = List.filled_by(3, seed => start_command("--seed {seed}", has_terminal: true))
    _ = tasks.sleep(2s)
    expect copies.count(process => process.exit_code() == 1) == 2
    expect copies.count(process => process.exit_code() is none) == 1
  })
}

test "a copy whose folder was replaced or deleted leaves the next copy's stars alone" {
  on_a_machine(() => {
    var first = having_won(1)
    is_copied = each(true, false)
    if is_copied {
      replace_folder()
    } else {
      scenarios.main_host().run_function(() => io.remove_tree("/state/let-violet-win"))
    }

    var second = playing("--seed 2")
    is_second_open = each(false, true)
    if not is_second_open {
      expect second.win() == 3
      second.quit()
    }

    first.press("\r", then: "Course 2 of 10")
    expect first.screen().contains("not saved")
    _ = first.quit_unsaved()
    if is_second_open {
      expect second.win() == 3 and not second.process.terminal_output().contains("not saved")
      second.quit()
    }

    var rows: List<Text> = ["› Game 2 course 1 3 of 30 stars ◂ playing"]
    if is_copied { rows.push("Game 1 course 1 3 of 30 stars") }
    expect listed_at_start() == rows
  })
}

test "a save that's restored during play is left as it is" {
  on_a_machine(() => {
    having_won(2).quit()
    restored = backup()
    remove_file(main_save)

    var first = having_won(1)
    restore(restored)
    first.press("\r", then: "Course 2 of 10")
    expect first.screen().contains("not saved")
    _ = first.quit_unsaved()
    expect backup() == restored
    expect listed_at_start() == ["› Game 2 course 1 3 of 30 stars ◂ playing"]
  })
}

test "quitting says so if the main save has been removed" {
  on_a_machine(() => {
    first = playing("--seed 1")
    remove_file(main_save)
    expect first.quit_unsaved()
      == "violet: your games are not saved: something else has changed the saves\n"
  })
}

test "quitting says so if another copy has taken over a copy of the folder" {
  on_a_machine(() => {
    first = playing("--seed 1")
    replace_folder()
    second = playing("--seed 1")
    expect first.quit_unsaved()
      == "violet: your games are not saved: another copy is using the saves\n"
    second.quit()
  })
}

test "whatever changes or takes the saves, and whenever, they're left alone and I'm told" {
  on_a_machine(() => {
    var first = playing("--seed 1")
    match each("at rest", "in a replay", "after a failed save") {
      "at rest" => {}
      "in a replay" => first.press("nw", then: "take over")
      else => {
        set_disk_fault(:error)
        first.press("n", then: "not saved")
        set_disk_fault(:ok)
      }
    }

    meddle(
      each<Meddling>(
        :restore(main_save),
        :restore(save_in_progress),
        :edit_in_place,
        :damage,
        :remove,
        :remove_folder,
        :use_a_copy,
      )
    )
    theirs = backup()

    // These try to save outside a race, in one, and only on quitting.
    keys = each<Text>("n", "n h", "")
    if keys != "" {
      first.process.type_text(keys)
      _ = tasks.sleep(100ms)
      expect first.screen().contains("not saved")
    }

    line = first.quit_unsaved()
    expect line.contains("something else has changed") or line.contains("another copy is using")
    expect backup() == theirs
  })
}

test "a save that's restored while the game waits for a slow disk isn't lost" {
  on_a_machine(() => {
    var first = playing("--seed 1")
    set_disk_fault(:slow(500ms))
    first.process.type_text("n")
    _ = tasks.sleep(250ms + 500ms * each(0..6))
    path = each<Text>(main_save, save_in_progress)
    write_file(path, save_of(7))
    first.wait_for("Course 2 of 10")
    first.press("n", then: "Course 3 of 10")
    _ = first.quit_unsaved()
    expect read_file(path) == save_of(7)
  })
}

test "saving goes on if the saves are as this copy left them, and still keeps other copies out" {
  on_a_machine(() => {
    var first = having_won(1)
    if each("copied", "moved back") == "copied" {
      replace_folder()
    } else {
      move_folder("/state/let-violet-win", "/state/old")
      first.press("h", then: "not saved")
      move_folder("/state/old", "/state/let-violet-win")
    }

    first.press("n", then: "Course 2 of 10")
    expect not first.screen().contains("not saved")
    expect refusal().contains("already running")
    first.quit()
    expect listed_at_start() == ["› Game 1 course 2 3 of 30 stars ◂ playing"]
  })
}

test "a signal during a slow save doesn't make that save look like another's" {
  on_a_machine(() => {
    first = having_won(1)
    set_disk_fault(:slow(500ms))
    first.process.type_text("\r")
    _ = tasks.sleep(250ms + 500ms * each(0..4))
    first.process.signal(:term)
    expect first.process.wait_for_exit(10s) is not none and first.process.stderr() == ""
    expect listed_at_start() == ["› Game 1 course 2 3 of 30 stars ◂ playing"]
  })
}

test "bringing back a backup's save in progress loses no star, and no replay" {
  on_a_machine(() => {
    var first = playing("--seed 1")
    first.press("nw", then: "take over")
    (_, in_progress) = backup()
    first.press("p", then: "Course 1 of 10")
    expect first.win() == 3
    first.quit()
    restore((none, in_progress))

    var second = Running("")
    expect second.screen().contains("Course 2, with 3 of 30 stars")
    second.press("\r", then: "Heading for")
    expect second.win() == 2
  })
}

test "a main save that's put back after a kill brings back a game that was forgotten" {
  on_a_machine(() => {
    having_won(2).quit()
    kept = backup()
    var first = playing("--seed 1")
    first.press("\tl{down}xy", then: "My games")
    first.press("\t\rw", then: "take over")
    first.kill()

    var rows: List<Text> = ["› Game 1 course 1 0 of 30 stars ◂ playing"]
    if each("put back", "not") == "put back" {
      restore(kept)
      rows.push("Game 2 course 1 3 of 30 stars")
    }

    expect listed_at_start() == rows
  })
}

// These tests run copies of the real main on one simulated machine, which begins with no saves.
import io
import tasks
import extra/tui
import server/scenarios {
  HostProcess, read_file, remove_file, set_disk_fault, start_command, write_file,
}
import ./main
import ./screens { down, squeezed }

with scenarios

const save_folder = "/state/let-violet-win"
const main_save = "{save_folder}/games.json"
const save_in_progress = "{save_folder}/games.new.json"

fn on_a_machine(scene: fn()) {
  scenarios.run(main.main, autostart: false, settings: ["XDG_STATE_HOME=/state"], scene)
}

type Running { process: HostProcess, pane: tui.Pane, seen: Size = 0 }

// Starts a copy, and waits for its title page.
fn Running.new(arguments: Str) -> Running {
  var running = Running {
    process: start_command(arguments, has_terminal: true),
    pane: tui.Pane.new(80, 24, 0),
  }

  running.wait_for("tired of finishing last")
  running
}

fn Running.screen(edit self) -> Text {
  output = @process.stdout_bytes()
  _ = @pane.push(output[@seen..])
  @seen = output.size
  @pane.frame(0).text()
}

fn Running.wait_for(edit self, text: Str) {
  for _ in 0..2000 {
    if @screen().contains(text) { return }
    _ = tasks.sleep(10ms)
  }

  expect @screen().contains(text)
}

fn Running.press(edit self, keys: Str, then: Str) {
  @process.type_text(keys)
  @wait_for(then)
}

// Wins the first course, and returns the stars that the photo shows.
fn Running.win(edit self) -> Int {
  @press("1 ", then: "PHOTO FINISH")
  screens.stars_in_photo(@screen())
}

// Opens the list of games from the track, and returns the rows that are in view.
fn Running.list(edit self) -> List<Text> {
  @press("\tl", then: "My games")
  screens.listed_games(@screen())
}

fn Running.quit(self) {
  @process.type_text("q")
  expect @process.wait_for_exit(5s) == 0
}

fn Running.kill(self) {
  @process.signal(:kill)
  expect @process.wait_for_exit(5s) is not none
}

// Starts a copy, and leaves its title page.
fn playing(arguments: Str) -> Running {
  var running = Running(arguments)
  running.press("\r", then: "Heading for")
  running
}

test "a game continues on its course, with its stars and its gates at rest" {
  on_a_machine(() => {
    var first = playing("--seed 1")
    expect first.win() == 3
    first.press("\r", then: "Course 2 of 10")
    at_rest = first.screen()
    first.process.type_text("1")
    first.quit()

    var second = Running(each("", "--seed 1"))
    expect second.screen().contains("Game 1\n")
    expect second.screen().contains("Course 2, with 3 of 30 stars")
    second.press("\r", then: "Heading for")
    expect second.screen() == at_rest
    lanes = at_rest.lines().filter(line => line.contains("×")).map(line => squeezed(line))
    expect lanes == ["air glass ×2", "mirrors ×2 mirrors ×1"] and at_rest.count("▲") == 2
  })
}

// Red finishes last. Tick 5 comes 625 ms after firing, and each later one takes 45 ms.
test "a win is saved when the last color finishes, and not a tick sooner" {
  on_a_machine(() => {
    var first = playing("--seed 1")
    stars = each(3, 0)
    if stars == 3 {
      first.press("1 ", then: "7th")
      first.kill()
    } else {
      first.process.type_text("1 ")
      _ = tasks.sleep(625ms + 45ms * (62 - 5) + 20ms)
      expect first.screen().contains("6th") and not first.screen().contains("7th")
      first.quit()
    }

    var second = Running("")
    expect second.screen().contains("Course 1, with {stars} of 30 stars")
    second.press("\r", then: "Space fire")
  })
}

test "a kill doesn't wipe a hint or a replay, and a pause isn't held against me" {
  on_a_machine(() => {
    var first = playing("--seed 1")
    (keys, shown) = each(("h", "»"), (" h", "»"), ("w", "take over"), ("1 ", "Space pause"))
    first.press(keys, then: shown)
    if keys == "1 " {
      _ = tasks.sleep(300ms)
      first.press(" ", then: "Paused")
      first.quit()
    } else {
      first.kill()
    }

    var second = playing("")
    expect not second.screen().contains("»")
    expect second.win() == if keys == "1 " { 3 } else { 2 }
  })
}

test "each game keeps its own stars, hints and course" {
  on_a_machine(() => {
    var first = playing("--seed 1")
    expect first.win() == 3
    first.quit()
    for (seed, key, shown) in [(8, "h", "»"), (4, "n", "Course 2")] {
      var other = playing("--seed {seed}")
      other.press(key, then: shown)
      other.quit()
    }

    var last = playing("")
    expect last.list() == [
      "› Game 4 course 2 0 of 30 stars ◂ playing",
      "Game 8 course 1 0 of 30 stars",
      "Game 1 course 1 3 of 30 stars",
    ]

    last.press(down.repeat(3) + "\r", then: "Heading for")
    expect last.list()
      == ["› Game 1 course 1 3 of 30 stars ◂ playing", "Game 8 course 1 0 of 30 stars"]
    last.press(down + "\r", then: "Heading for")
    expect last.win() == 2
    expect last.list()
      == ["› Game 8 course 1 2 of 30 stars ◂ playing", "Game 1 course 1 3 of 30 stars"]
  })
}

test "a game that's forgotten stays so after a kill, and one that's kept stays too" {
  on_a_machine(() => {
    var first = playing("--seed 1")
    expect first.win() == 3
    first.press("\tg", then: "Heading for")
    first.press("\tl{down}x", then: "Forget game 1 ")
    (answer, stars) = each(("y", 0), ("n", 3))
    first.press(answer, then: "My games")
    first.kill()

    var second = Running("--seed 1")
    expect second.screen().contains("with {stars} of 30 stars")
  })
}

test "Escape keeps the game that it asked about, however soon the next key comes" {
  on_a_machine(() => {
    var second = playing("--seed 2")
    second.press("h", then: "»")
    second.quit()
    var first = playing("--seed 1")
    expect first.win() == 3
    first.quit()

    var third = playing("--seed 3")
    third.press("\tl{down}x", then: "Forget game 1 ")
    if each("together", "apart") == "together" {
      third.process.type_text("\x1b{down}")
    } else {
      third.process.type_text("\x1b")
      _ = tasks.sleep(40ms)
      third.process.type_text(down)
    }

    third.press("xy", then: "My games")
    third.press("\t\r", then: "Heading for")
    expect third.list()
      == ["› Game 3 course 1 0 of 30 stars ◂ playing", "Game 1 course 1 3 of 30 stars"]
  })
}

test "Escape closes a page, and a key that comes with it works too" {
  on_a_machine(() => {
    var first = playing("--seed 1")
    first.press("?", then: "tired of finishing last")
    first.press("\x1b1", then: "▼")
    first.press("\tl", then: "My games")
    first.process.type_text("\x1bq")
    expect first.process.wait_for_exit(5s) == 0
  })
}

// Expects a copy to exit with 1 before it takes over the screen, and returns its one line.
fn refusal() -> Text {
  process = start_command("--seed 2", has_terminal: true)
  expect process.wait_for_exit(5s) == 1
  expect process.stderr().lines().size == 1 and not process.terminal_output().contains("\x1b")
  process.stderr()
}

test "only one copy at a time uses the saves, and one that was killed blocks nothing" {
  on_a_machine(() => {
    var first = playing("--seed 1")
    expect first.win() == 3
    expect not first.screen().contains("not saved")
    saved = read_file("{save_folder}/games.json")
    expect refusal().contains("already running")

    var guest = Running("--no-save --seed 1")
    expect guest.screen().contains("with 0 of 30 stars") and guest.screen().contains("not saved")
    guest.press("\rhn", then: "Course 2 of 10")
    guest.quit()
    expect read_file("{save_folder}/games.json") == saved

    first.kill()
    var third = Running("")
    expect third.screen().contains("Course 1, with 3 of 30 stars")
  })
}

test "of copies that start together, just one runs" {
  on_a_machine(() => {
    copies = List.filled_by(3, seed => start_command("--seed {seed}", has_terminal: true))
    _ = tasks.sleep(2s)
    expect copies.count(process => process.exit_code() == 1) == 2
    expect copies.count(process => process.exit_code() is none) == 1
  })
}

test "a save that can't be understood is left as it is" {
  on_a_machine(() => {
    playing("--seed 1").quit()
    path = "{save_folder}/{each("games.json", "games.new.json")}"
    write_file(path, "junk")
    line = refusal()
    expect line.contains("can't understand") and line.contains(path) and line.contains("--no-save")
    playing("--no-save").quit()
    expect read_file(path) == "junk"
  })
}

test "it says why if the folder can't be made or used" {
  on_a_machine(() => {
    reason = each("isn't a folder", "disk is full")
    if reason == "disk is full" { set_disk_fault(:full) } else { write_file("/state", "") }

    line = refusal()
    expect line.contains(reason) and line.contains("--no-save")
  })
}

// Wins the first course while saving fails, and returns at the photo.
fn winning_unsaved() -> Running {
  var running = playing("--seed 1")
  set_disk_fault(each(scenarios.DiskFault.full, :error))
  expect running.win() == 3 and running.screen().contains("not saved")
  running
}

test "after saving fails, the next change saves all that was missed" {
  on_a_machine(() => {
    var first = winning_unsaved()
    set_disk_fault(:ok)
    first.press("\r", then: "Course 2 of 10")
    expect not first.screen().contains("not saved")
    first.kill()

    var second = Running("")
    expect second.screen().contains("Course 2, with 3 of 30 stars")
  })
}

test "after saving fails, quitting tries again" {
  on_a_machine(() => {
    first = winning_unsaved()
    set_disk_fault(:ok)
    match each("q", "Ctrl-C", "SIGTERM", "SIGHUP") {
      "q" => first.quit()
      "Ctrl-C" => first.process.type_text("\x03")
      "SIGTERM" => first.process.signal(:term)
      else => first.process.signal(:hup)
    }

    expect first.process.wait_for_exit(5s) is not none
    var second = Running("")
    expect second.screen().contains("Course 1, with 3 of 30 stars")
  })
}

test "if the last try fails too, it says so and exits with 1" {
  on_a_machine(() => {
    var first = playing("--seed 1")
    set_disk_fault(:full)
    expect first.win() == 3 and first.screen().contains("not saved")
    first.process.type_text(each("q", "\x03"))
    expect first.process.wait_for_exit(5s) == 1
    expect first.process.stderr().lines() is [line] and line.contains("not saved")

    set_disk_fault(:ok)
    var second = Running("")
    expect second.screen().contains("Game 1\n") and second.screen().contains("with 0 of 30 stars")
  })
}

test "a slow disk doesn't hold up a race" {
  on_a_machine(() => {
    var first = playing("--seed 1")
    set_disk_fault(:slow(500ms))
    first.process.type_text("1 ")
    _ = tasks.sleep(200ms)
    first.process.type_text("h")

    // This is just after tick 63, when Red finishes.
    _ = tasks.sleep(425ms + 45ms * (63 - 5) + 20ms)
    expect first.screen().contains("7th") and first.screen().contains("★★☆")
    first.wait_for("PHOTO FINISH")
  })
}

test "whatever fails, a star that was shown is mine, unless the screen says it's not saved" {
  on_a_machine(() => {
    var earlier = playing("--seed 8")
    expect earlier.win() == 3
    earlier.quit()

    var first = playing("--seed 1")
    first.press("1 ", then: "6th")
    simulate(() => { _ = tasks.sleep(1s) })

    screen = first.screen()
    is_promised = screen.contains("PHOTO FINISH") and not screen.contains("not saved")
    scenarios.power_loss()

    var second = playing("")
    rows = second.list()
    expect rows[1] == "Game 8 course 1 3 of 30 stars"
    expect rows[0].contains("Game 1 course 1 3 of 30") or not is_promised
  })
}

// Red finishes on tick 63, and the photo would come ten ticks later.
test "a power cut loses nothing of a race that has stopped or paused" {
  on_a_machine(() => {
    var first = playing("--seed 1")
    first.press("1 ", then: "7th")
    (key, shown) = each(
      ("", "PHOTO FINISH"),
      (" ", "Paused"),
      ("?", "tired of finishing last"),
      ("\x1a", "Paused"),
      ("r", "Space fire"),
      ("n", "Course 2 of 10"),
      ("w", "take over"),
    )

    first.press(key, then: shown)
    scenarios.power_loss()

    var second = Running("")
    expect second.screen().contains("with 3 of 30 stars")
  })
}

test "a power cut in a running race loses nothing older" {
  on_a_machine(() => {
    var first = playing("--seed 1")
    first.press("1 ", then: "7th")
    first.press("nhp ", then: "Space pause")
    first.press("h", then: "»")
    scenarios.power_loss()

    var second = playing("")
    expect second.screen().lines()[0].ends_with("Course 1 of 10: Violet's turn  ★★★")
    second.press("n1", then: "on course")
    second.press(" ", then: "PHOTO FINISH")
    expect screens.stars_in_photo(second.screen()) == 2
  })
}

// Starts a copy, wins the first course, and returns at the photo.
fn having_won(seed: Int) -> Running {
  var running = playing("--seed {seed}")
  expect running.win() == 3
  running
}

// The rows of the list at the next start.
fn listed_at_start() -> List<Text> {
  var running = playing("")
  rows = running.list()
  running.quit()
  rows
}

// Quits a copy that can't save, and returns its one line.
fn Running.quit_unsaved(self) -> Text {
  @process.type_text("q")
  expect @process.wait_for_exit(5s) == 1
  expect @process.stderr().lines() is [line] and line.contains("not saved")
  @process.stderr()
}

fn move_folder(from: Path, to: Path) {
  scenarios.main_host().run_function(() => io.rename(from, to))
}

// The contents of the main save, and of the save in progress.
type Backup = (Text?, Text?)

fn backup() -> Backup { (read_file(main_save), read_file(save_in_progress)) }

fn restore(files: Backup) {
  for (path, contents) in [(main_save, files.0), (save_in_progress, files.1)] {
    if contents is some(text) { write_file(path, text) }
  }
}

// Moves the save folder away, and puts a copy of it in its place.
fn replace_folder() {
  files = backup()
  move_folder("/state/let-violet-win", "/state/old")
  restore(files)
}

test "a copy whose folder was replaced or deleted leaves the next copy's stars alone" {
  on_a_machine(() => {
    var first = having_won(1)
    is_copied = each(true, false)
    if is_copied {
      replace_folder()
    } else {
      scenarios.main_host().run_function(() => io.remove_tree("/state/let-violet-win"))
    }

    var second = playing("--seed 2")
    is_second_open = each(false, true)
    if not is_second_open {
      expect second.win() == 3
      second.quit()
    }

    first.press("\r", then: "Course 2 of 10")
    expect first.screen().contains("not saved")
    _ = first.quit_unsaved()
    if is_second_open {
      expect second.win() == 3 and not second.process.terminal_output().contains("not saved")
      second.quit()
    }

    var rows: List<Text> = ["› Game 2 course 1 3 of 30 stars ◂ playing"]
    if is_copied { rows.push("Game 1 course 1 3 of 30 stars") }
    expect listed_at_start() == rows
  })
}

test "a save that's restored during play is left as it is" {
  on_a_machine(() => {
    having_won(2).quit()
    restored = backup()
    remove_file(main_save)

    var first = having_won(1)
    restore(restored)
    first.press("\r", then: "Course 2 of 10")
    expect first.screen().contains("not saved")
    _ = first.quit_unsaved()
    expect backup() == restored
    expect listed_at_start() == ["› Game 2 course 1 3 of 30 stars ◂ playing"]
  })
}

// A save with one game, which has three stars.
fn save_of(seed: Int) -> Text {
  "\{\"games\":[\{\"seed\":{seed},\"level\":\"final\",\"score\":\{\"best\":[[\"final\",3]]}}]}\n"
}

// What something else may do to the saves while game 1 is open.
type Meddling = restore(Text) | edit_in_place | damage | remove | remove_folder | use_a_copy

fn meddle(meddling: Meddling) {
  match meddling {
    :restore(path) => write_file(path, save_of(7))
    :edit_in_place => write_file(main_save, (read_file(main_save) else "").replace(":1,", ":7,"))
    :damage => write_file(main_save, "junk")
    :remove => remove_file(main_save)
    :remove_folder => move_folder("/state/let-violet-win", "/state/old")
    :use_a_copy => {
      replace_folder()
      _ = playing("--seed 1")  // Outside a race, this changes nothing in the files.
    }
  }
}

test "whatever changes or takes the saves, and whenever, they're left alone and I'm told" {
  on_a_machine(() => {
    var first = playing("--seed 1")
    match each("at rest", "in a replay", "after a failed save") {
      "at rest" => {}
      "in a replay" => first.press("nw", then: "take over")
      else => {
        set_disk_fault(:error)
        first.press("n", then: "not saved")
        set_disk_fault(:ok)
      }
    }

    meddle(
      each<Meddling>(
        :restore(main_save),
        :restore(save_in_progress),
        :edit_in_place,
        :damage,
        :remove,
        :remove_folder,
        :use_a_copy,
      )
    )
    theirs = backup()

    // These try to save outside a race, in one, and only on quitting.
    keys = each<Text>("n", "n h", "")
    if keys != "" {
      first.process.type_text(keys)
      _ = tasks.sleep(100ms)
      expect first.screen().contains("not saved")
    }

    line = first.quit_unsaved()
    expect line.contains("something else has changed") or line.contains("another copy is using")
    expect backup() == theirs
  })
}

test "a save that's restored while the game waits for a slow disk isn't lost" {
  on_a_machine(() => {
    var first = playing("--seed 1")
    set_disk_fault(:slow(500ms))
    first.process.type_text("n")
    _ = tasks.sleep(250ms + 500ms * each(0..6))
    path = each<Text>(main_save, save_in_progress)
    write_file(path, save_of(7))
    first.wait_for("Course 2 of 10")
    first.press("n", then: "Course 3 of 10")
    _ = first.quit_unsaved()
    expect read_file(path) == save_of(7)
  })
}

test "saving goes on if the saves are as this copy left them, and still keeps other copies out" {
  on_a_machine(() => {
    var first = having_won(1)
    if each("copied", "moved back") == "copied" {
      replace_folder()
    } else {
      move_folder("/state/let-violet-win", "/state/old")
      first.press("h", then: "not saved")
      move_folder("/state/old", "/state/let-violet-win")
    }

    first.press("n", then: "Course 2 of 10")
    expect not first.screen().contains("not saved")
    expect refusal().contains("already running")
    first.quit()
    expect listed_at_start() == ["› Game 1 course 2 3 of 30 stars ◂ playing"]
  })
}

test "a signal during a slow save doesn't make that save look like another's" {
  on_a_machine(() => {
    first = having_won(1)
    set_disk_fault(:slow(500ms))
    first.process.type_text("\r")
    _ = tasks.sleep(250ms + 500ms * each(0..4))
    first.process.signal(:term)
    expect first.process.wait_for_exit(10s) is not none and first.process.stderr() == ""
    expect listed_at_start() == ["› Game 1 course 2 3 of 30 stars ◂ playing"]
  })
}

test "bringing back a backup's save in progress loses no star, and no replay" {
  on_a_machine(() => {
    var first = playing("--seed 1")
    first.press("nw", then: "take over")
    (_, in_progress) = backup()
    first.press("p", then: "Course 1 of 10")
    expect first.win() == 3
    first.quit()
    restore((none, in_progress))

    var second = Running("")
    expect second.screen().contains("Course 2, with 3 of 30 stars")
    second.press("\r", then: "Heading for")
    expect second.win() == 2
  })
}

test "a main save that's put back after a kill brings back a game that was forgotten" {
  on_a_machine(() => {
    having_won(2).quit()
    kept = backup()
    var first = playing("--seed 1")
    first.press("\tl{down}xy", then: "My games")
    first.press("\t\rw", then: "take over")
    first.kill()

    var rows: List<Text> = ["› Game 1 course 1 0 of 30 stars ◂ playing"]
    if each("put back", "not") == "put back" {
      restore(kept)
      rows.push("Game 2 course 1 3 of 30 stars")
    }

    expect listed_at_start() == rows
  })
}

test "after saving fails, a replay doesn't hide the warning while a power cut would lose the win" {
  on_a_machine(() => {
    var first = winning_unsaved()
    first.press("\r", then: "Course 2 of 10")
    expect first.screen().contains("not saved")
    set_disk_fault(:ok)
    first.press("w", then: "take over")
    _ = tasks.sleep(2s)
    if each("playing", "paused") == "paused" {
      first.press(" ", then: "Paused")
      expect not first.screen().contains("not saved")
    }

    was_warned = first.screen().contains("not saved")
    scenarios.power_loss()

    var second = Running("")
    expect was_warned or second.screen().contains("Course 2, with 3 of 30 stars")
  })
}

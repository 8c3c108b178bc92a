// Helpers that run copies of the real main on one simulated machine, which begins with no saves.
import tasks
import extra/tui
import server/scenarios { HostProcess, start_command }
import ./main
import ./screens

pub const save_folder = "/state/let-violet-win"
pub const main_save = "{save_folder}/games.json"
pub const save_in_progress = "{save_folder}/games.new.json"

pub fn on_a_machine(scene: fn()) {
  scenarios.run(main.main, autostart: false, settings: ["XDG_STATE_HOME=/state"], scene)
}

pub type Running { pub process: HostProcess, pane: tui.Pane, seen: Size = 0 }

// Starts a copy, and waits for its title page.
pub fn Running.new(arguments: Str) -> Running {
  var running = Running {
    process: start_command(arguments, has_terminal: true),
    pane: tui.Pane.new(80, 24, 0),
  }

  running.wait_for("tired of finishing last")
  running
}

pub fn Running.screen(edit self) -> Text {
  output = @process.stdout_bytes()
  _ = @pane.push(output[@seen..])
  @seen = output.size
  @pane.frame(0).text()
}

pub fn Running.wait_for(edit self, text: Str) {
  for _ in 0..2000 {
    if @screen().contains(text) { return }
    _ = tasks.sleep(10ms)
  }

  expect @screen().contains(text)
}

pub fn Running.press(edit self, keys: Str, then: Str) {
  @process.type_text(keys)
  @wait_for(then)
}

// Wins the first course, and returns the stars that the photo shows.
pub fn Running.win(edit self) -> Int {
  @press("1 ", then: "PHOTO FINISH")
  screens.stars_in_photo(@screen())
}

// Opens the list of games from the track, and returns the rows that are in view.
pub fn Running.list(edit self) -> List<Text> {
  @press("\tl", then: "My games")
  screens.listed_games(@screen())
}

pub fn Running.quit(self) {
  @process.type_text("q")
  expect @process.wait_for_exit(5s) == 0
}

// Quits a copy that can't save, and returns its one line.
pub fn Running.quit_unsaved(self, key: Str = "q") -> Text {
  @process.type_text(key)
  expect @process.wait_for_exit(5s) == 1
  expect @process.stderr().lines() is [line] and line.contains("not saved")
  @process.stderr()
}

pub fn Running.kill(self) {
  @process.signal(:kill)
  expect @process.wait_for_exit(5s) is not none
}

// Starts a copy, and leaves its title page.
pub fn playing(arguments: Str) -> Running {
  var running = Running(arguments)
  running.press("\r", then: "Heading for")
  running
}

// Starts a copy, wins the first course, and returns at the photo.
pub fn having_won(seed: Int) -> Running {
  var running = playing("--seed {seed}")
  expect running.win() == 3
  running
}

// Expects a copy to exit with 1 before it takes over the screen, and returns its one line.
pub fn refusal() -> Text {
  process = start_command("--seed 2", has_terminal: true)
  expect process.wait_for_exit(5s) == 1
  expect process.stderr().lines().size == 1 and not process.terminal_output().contains("\x1b")
  process.stderr()
}

// The rows of the list at the next start.
pub fn listed_at_start() -> List<Text> {
  var running = playing("")
  rows = running.list()
  running.quit()
  rows
}

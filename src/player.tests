// Helpers that play the game with its keys and its clock, and read its screen.
import extra/term_ui as ui
import ./app
import ./game { Game }
import ./level { Level }
import ./library { Library }
import ./races
import ./screens { down, escape, up }
import ./winnable

// A game on a screen with no terminal, and with no saves.
pub type Player { pub game: Game, pub library: Library = Library.new(), pub session: ui.Session }

pub fn Player.new(seed: Int, level: Level) -> Player {
  var player = Player { game: Game.new(seed), session: ui.Session.new((80, 24)) }
  player.press("n".repeat(Int(level)))
  player
}

// Seed 1, on this course, after these keys.
pub fn Player.after(level: Level, keys: Str) -> Player {
  var player = Player.new(1, level)
  player.press(keys)
  player
}

// On this course Red finishes last, on tick 63, and the photo comes on tick 73.
pub fn Player.winning_until(tick: Int) -> Player {
  var player = Player.after(:first_win, "1 ")
  player.wait_until(tick)
  player
}

// The same games on another screen, to try a key on.
pub fn Player.twin(self) -> Player {
  Player { game: @game, library: @library, session: ui.Session.new((80, 24)) }
}

pub fn Player.screen(edit self) -> Text {
  @session
    .render((edit provider) => with ui.View = edit provider { app.pass(edit @game, edit @library) })
    .text()
}

pub fn Player.press(edit self, keys: Str) {
  @session.send_keys(keys, uses_alt: false)
  _ = @screen()
}

pub fn Player.resize(edit self, columns: Int, rows: Int) {
  @session.resize((columns, rows))
  _ = @screen()
}

// Presses Ctrl-Z, and comes back. A Session that has been suspended takes no more keys.
pub fn Player.suspend(edit self) {
  @press("\x1a")
  @session = ui.Session.new((80, 24))
  _ = @screen()
}

// Waits for the next tick, and returns how long that took.
pub fn Player.wait(edit self) -> Duration {
  time = @session.next_timeout() else panic("the clock isn't running")
  @session.advance(time)
  _ = @screen()
  time
}

pub fn Player.wait_until(edit self, tick: Int) {
  while @game.clock < tick { _ = @wait() }
}

pub fn Player.wait_for_photo(edit self) {
  while @game.phase is :racing { _ = @wait() }
  expect @screen().contains("PHOTO FINISH")
}

// These two are quicker than waiting, since they tick the game itself and draw nothing.
pub fn Player.skip_ticks(edit self, ticks: Int) {
  for _ in 0..ticks { @game.tick() }
}

pub fn Player.skip_to_photo(edit self) { races.finish_race(edit @game) }

pub fn Player.play_solution(edit self) {
  @press(" ")
  solution = copy @game.course.solution
  while @game.phase is :racing {
    for flip in solution {
      if flip.time == @game.clock { @press("{flip.gate + 1}") }
    }

    _ = @wait()
  }
}

// The rows of the list of games that are in view.
pub fn Player.rows(edit self) -> List<Text> { screens.listed_games(@screen()) }

pub fn Player.stars_in_photo(edit self) -> Int { screens.stars_in_photo(@screen()) }

// Every key that types a character, and Enter, Tab, Escape, Up and Down.
pub fn every_key() -> List<Text> {
  List.filled_by(95, at => "{Char(u8(' ' + at))}") + ["\r", "\t", escape, up, down]
}

// What a generated test may do. Most are just a key.
pub table Action | key: Str? {
  flip           | "1"
  undo           | "u"
  space          | " "
  enter          | "\r"
  hint           | "h"
  watch          | "w"
  slow           | "s"
  rules          | "?"
  scores         | "\t"
  new_game       | "g"
  games          | "l"
  down           | down
  forget         | "x"
  finish         | none
  win            | none
  wait           | none
  shrink         | none
  resize         | none
  suspend        | none
  redraw         | "\x0c"
}

// A step in a game, as opposed to waiting or doing something to the terminal.
pub type Move = Action where it is not :wait | :shrink | :resize | :suspend | :redraw
pub type Moves = List<Move> where it.size <= 8

pub fn Player.make(edit self, action: Action) {
  match action {
    :finish => {
      if @game.phase is not :racing { @press(" ") }
      @skip_to_photo()
    }
    :win => if @game.sheet is none and @game.phase is :setting_up and @game.flips.is_empty() {
      winnable.copy_the_generator(edit @game)
    }
    :wait => {}
    :shrink => {
      @resize(79, 24)
      @session.advance(1s)
      @resize(80, 24)
    }
    :resize => {
      @resize(100, 30)
      @resize(80, 24)
    }
    :suspend => @suspend()
    else => @press(action.key else panic("{action} has no key"))
  }
}

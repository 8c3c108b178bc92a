// violet
//
// Let Violet Win: a game of steering seven colors through glass and mirrors.
import cli
import io
import screen_io { ScreenIo }
import settings
import terminal
import extra/term_ui as ui
import ./app
import ./game { Game }
import ./library { Library }
import ./saves
import ./typing

// Steer a flash of seven colors to the finish in the order that each course asks for.
data Options {
  seed: Int?,     // continue or begin this game, in place of the last one
  no_save: Bool,  // neither read nor write saves
}

Options is cli.Cli { seed as "--seed N" }

// How long the program has to finish after a signal such as SIGTERM.
const time_to_stop = 5s

data State { game: Game, library: Library }

// Takes over the terminal, runs the game until it ends, and then puts the terminal back.
fn run_on_screen(edit state: State) -> ui.Ending {
  // The game has no Alt keys, so Escape is a key of its own, however soon another follows it.
  options = ui.Options { uses_mouse: false, uses_alt: false }
  (ending, received) = terminal.full_screen(time_to_stop, screen => {
    with ScreenIo = screen.io(), ScreenIo = typing.ReplyGuard {} {
      ui.run(edit state, options, (edit draft, edit provider) => with ui.View = edit provider {
        app.pass(edit draft.game, edit draft.library)
      })
    }
  })

  // If a signal stopped the program, it exits by that signal once main has returned.
  if received is some(signal) { Signals.exit_with_signal(signal) }
  ending
}

pub fn main() -> u8 {
  options = cli.read<Options>("violet") catch e { return cli.report(e) }
  if options.no_save { return play(Library.new(), options.seed) }

  play_with_saves(options.seed) catch e {
    reason: LogLine = match e {
      saves.AlreadyRunning(_) => return io.report(1, "violet: the game is already running")
      saves.NotUnderstood(save) => "can't understand {save.file}: {save.reason}"
      saves.Changed(change) => "{change}"
      settings.Invalid(problem) => "can't find a folder for saves: {problem}"
      io.Error(problem) => "can't use the saves: {problem}"
    }

    io.report(1, "violet: {reason}. To play without saves, use --no-save.")
  }
}

// If this fails, it does so before taking over the screen.
fn play_with_saves(seed: Int?) -> u8 {
  with saves.Locks = saves.HeldLock {} { play(Library.open(saves.folder()), seed) }
}

fn play(take library: Library, wanted_seed: Int?) -> u8 {
  seed = wanted_seed else library.games.first()?.seed else library.new_seed()
  var state = State { game: Game.resume(library.progress(seed)), library }
  state.game.open(:rules)
  code: u8 = match run_on_screen(edit state) {
    :quit => 0
    :interrupted => 130  // as a shell reports Ctrl-C
  } catch e {
    io.report(1, "violet: can't use the terminal: {e}")
  }

  state.library.finish() catch e { return io.report(1, "violet: your games are not saved: {e}") }
  code
}

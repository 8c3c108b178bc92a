// violet
//
// Let Violet Win: a game of steering seven colors through glass and mirrors.
import cli
import io
import screen_io { ScreenIo }
import terminal
import extra/term_ui as ui
import ./game { Game }
import ./library { Library }
import ./view

// Steer a flash of seven colors to the finish in the order that each course asks for.
data Options {
  seed: Int?,  // play the courses that this number gives, in place of random ones
}

Options is cli.Cli { seed as "--seed N" }

// How long the program has to finish after a signal such as SIGTERM.
const time_to_stop = 5s

data State { game: Game, library: Library }

// Takes over the terminal, runs the view until it ends, and then puts the terminal back.
fn run_on_screen(edit state: State) -> ui.Ending {
  (ending, received) = terminal.full_screen(time_to_stop, screen => with ScreenIo = screen.io() {
    options = ui.Options { uses_mouse: false }
    ui.run(edit state, options, (edit draft, edit provider) => with ui.View = edit provider {
      view.show(edit draft.game, edit draft.library)
    })
  })

  // If a signal stopped the program, it exits by that signal once main has returned.
  if received is some(signal) { Signals.exit_with_signal(signal) }
  ending
}

fn main() -> u8 {
  options = cli.read<Options>("violet") catch e { return cli.report(e) }
  library = Library.new()
  var state = State { game: Game.new(options.seed else library.new_seed()), library }
  state.game.open(:rules)
  ending = run_on_screen(edit state) catch e {
    return io.report(1, "violet: can't use the terminal: {e}")
  }

  match ending {
    :quit => 0
    :interrupted => 130  // as a shell reports Ctrl-C
  }
}

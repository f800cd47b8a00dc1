// nest
//
// The Coat Hanger Nest, a game that fills the terminal until the player quits.
import cli
import io
import screen_io { ScreenIo }
import terminal
import extra/term_ui as ui
import ./app { App, Seed }
import ./view

// Help two crows to build a nest that survives the spring gales.
data Options {
  seed: Seed?,  // replay the ledge and the weather of one spring
  hard: Bool,   // make every gust 1 stronger
}

Options is cli.Cli

// How long the program has to finish after a signal such as SIGTERM.
const time_to_stop = 5s

// Takes over the terminal, runs the view until it ends, and then puts the terminal back.
fn run_on_screen(edit app: App) -> ui.Ending {
  (ending, received) = terminal.full_screen(time_to_stop, screen => with ScreenIo = screen.io() {
    palette = ScreenIo.palette()
    ui.run(
      edit app,
      ui.Options { uses_mouse: false, uses_alt: false },
      (edit draft, edit provider) => with ui.View = edit provider {
        view.show(edit draft, palette)
      },
    )
  })

  // If a signal stopped the program, it exits by that signal once main has returned.
  if received is some(signal) { Signals.exit_with_signal(signal) }
  ending
}

fn main() -> u8 {
  options = cli.read<Options>("nest") catch e { return cli.report(e) }
  var app = App { ..App(options.seed else Random.below(100_000), options.hard), shows_help: true }
  ending = run_on_screen(edit app) catch e {
    return io.report(1, "nest: can't use the terminal: {e}")
  }

  match ending {
    :quit => 0
    :interrupted => 130  // as a shell reports Ctrl-C
  }
}

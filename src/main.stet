// Six Pizzas, One Fire: a game about a wood oven, played in the terminal.
import cli
import io
import screen_io { ScreenIo }
import terminal
import extra/term_ui as ui
import ./app { App }
import ./picture { Look }
import ./view

// Turn and shuffle pizzas in a wood oven on a Friday night.
data Options {
  seed: Int?,  // get the same guests each time
}

Options is cli.Cli {}

// How long the program has to finish after a signal such as SIGTERM.
const time_to_stop = 5s

// Takes over the terminal, runs the view until it ends, and then puts the terminal back.
fn run_on_screen(edit app: App) -> ui.Ending {
  (ending, received) = terminal.full_screen(time_to_stop, screen => with ScreenIo = screen.io() {
    look: Look = if ScreenIo.palette() is :ansi256 | :true_color { :colors } else { :symbols }
    options = ui.Options { uses_mouse: false, uses_alt: false }
    ui.run(edit app, options, (edit draft, edit provider) => with ui.View = edit provider {
      view.show(edit draft, look)
    })
  })

  // If a signal stopped the program, it exits by that signal once main has returned.
  if received is some(signal) { Signals.exit_with_signal(signal) }
  ending
}

fn main() -> u8 {
  options = cli.read<Options>("six-pizzas") catch e { return cli.report(e) }
  var app = App(options.seed else Random.below(1_000_000))
  ending = run_on_screen(edit app) catch e {
    return io.report(1, "six-pizzas: can't use the terminal: {e}")
  }

  match ending {
    :quit => 0
    :interrupted => 130  // as a shell reports Ctrl-C
  }
}

// buses [FILE]
//
// Runs the two loops on the terminal until the planner quits.
import cli
import io
import screen_io { ScreenIo }
import terminal
import extra/term_ui as ui
import ./app { App }
import ./route
import ./route_file { RouteFile }
import ./view

// Shows buses bunching on a loop, and who gains and loses when you step in.
data Options {
  file: cli.File?,  // where the route is kept; without one, edits last until you quit
}

Options is cli.Cli { file as "FILE" }

// How long the program has to finish after a signal such as SIGTERM.
const time_to_stop = 5s
const save_interval = 500ms

// Takes over the terminal, runs the view until it ends, and then puts the terminal back.
fn run_on_screen(edit app: App, edit file: RouteFile?) -> ui.Ending {
  (ending, received) = terminal.full_screen(time_to_stop, screen => with ScreenIo = screen.io() {
    // `ui.run` would copy every trip of the day at each tick.
    ui.run_without_undo(
      ui.Options { uses_mouse: false },
      (edit provider) => with ui.View = edit provider {
        view.show(edit app)
        if edit file is some(kept) and ui.every("save", save_interval) {
          kept.save_changes(app.route()) catch e { app.warning = "Not saved: {e}" }
        }
      },
    )
  })

  // If a signal stopped the program, it exits by that signal once main has returned.
  if received is some(signal) { Signals.exit_with_signal(signal) }
  ending
}

fn main() -> u8 {
  options = cli.read<Options>("buses") catch e { return cli.report(e) }
  var file = options.file.map(named => RouteFile.open(named.path())) catch e {
    return io.report(1, "buses: can't open the route: {e}")
  }

  var app = App.new(file?.saved else route.sample())
  ending: ui.Ending? = run_on_screen(edit app, edit file) catch e {
    Log.line("buses: can't use the terminal: {e}")
    none
  }

  // Her edits are saved however the screen ended, and whatever has become of the file since.
  if app.has_edited and edit file is some(kept) {
    kept.save(app.route()) catch e {
      Console.print(route_file.to_json(app.route()))
      return io.report(1, "buses: can't save the route, so it's printed above: {e}")
    }
  }

  match ending {
    some(:quit) => 0
    some(:interrupted) => 130  // as a shell reports Ctrl-C
    none => 1
  }
}

// readiness NETWORK
//
// Shows how much earthquake warning each city loses to stations that are late or silent.
import cli
import io
import screen_io { ScreenIo }
import terminal
import extra/term_ui as ui
import ./network { Network }
import ./view

// Maps the warning that an earthquake network can give.
data Options { network: cli.File }

Options is cli.Cli { network as "NETWORK" }

// How long the program has to finish after a signal such as SIGTERM.
const time_to_stop = 5s

// Takes over the terminal, runs the view until it ends, and then puts the terminal back.
fn run_on_screen(edit network: Network) -> ui.Ending {
  (ending, received) = terminal.full_screen(time_to_stop, screen => with ScreenIo = screen.io() {
    ui.run(edit network, (edit draft, edit provider) => with ui.View = edit provider {
      view.show(draft)
    })
  })

  // If a signal stopped the program, it exits by that signal once main has returned.
  if received is some(signal) { Signals.exit_with_signal(signal) }
  ending
}

fn main() -> u8 {
  options = cli.read<Options>("readiness") catch e { return cli.report(e) }
  var network = Network.from_json(io.read(options.network.path())) catch e {
    return io.report(1, "readiness: can't use the network file: {e}")
  }

  ending = run_on_screen(edit network) catch e {
    return io.report(1, "readiness: can't use the terminal: {e}")
  }

  match ending {
    :quit => 0
    :interrupted => 130  // as a shell reports Ctrl-C
  }
}

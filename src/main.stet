// readiness NETWORK HEARTBEATS
//
// Shows how much earthquake warning each city loses to stations that are late or silent.
import cli
import io
import screen_io { ScreenIo }
import terminal
import extra/term_ui as ui
import ./app { App }
import ./feed { Feed }
import ./network { Network }
import ./view

// Maps the warning that an earthquake network can give, and ranks its repairs.
data Options {
  network: cli.File,     // the stations, cities, grid and wave speeds, in JSON
  heartbeats: cli.File,  // a growing log, with lines such as "2027-01-07T09:30:00Z ALDR 0.84"
}

Options is cli.Cli { network as "NETWORK", heartbeats as "HEARTBEATS" }

const poll_interval = 500ms

// How long the program has to finish after a signal such as SIGTERM.
const time_to_stop = 5s

fn read_heartbeats(edit app: App, edit feed: Feed) {
  feed.poll(line => app.heartbeats.read_line(line, Clock.now()))
}

// If the log can't be read, time still passes, and its stations go silent.
fn catch_up(edit app: App, edit feed: Feed) {
  app.feed_problem = none
  read_heartbeats(edit app, edit feed) catch e { app.feed_problem = "{e}" }
  app.refresh(Clock.now())
}

// A panic ends the program. Undoing it, as `ui.run` does, would leave old figures on the screen.
fn run_on_screen(edit app: App, edit feed: Feed) -> ui.Ending {
  (ending, received) = terminal.full_screen(time_to_stop, screen => with ScreenIo = screen.io() {
    ui.run_without_undo((edit provider) => with ui.View = edit provider {
      if ui.every("poll", poll_interval) { catch_up(edit app, edit feed) }
      view.show(edit app)
    })
  })

  // If a signal stopped the program, it exits by that signal once main has returned.
  if received is some(signal) { Signals.exit_with_signal(signal) }
  ending
}

fn main() -> u8 {
  options = cli.read<Options>("readiness") catch e { return cli.report(e) }
  network = Network.from_json(io.read(options.network.path())) catch e {
    return io.report(1, "readiness: can't use the network file: {e}")
  }

  var app = App.new(network, Clock.now()), feed = Feed.new(options.heartbeats.path())
  read_heartbeats(edit app, edit feed) catch e {
    return io.report(1, "readiness: can't read the heartbeats: {e}")
  }

  app.refresh(Clock.now())
  ending = run_on_screen(edit app, edit feed) catch e {
    return io.report(1, "readiness: can't use the terminal: {e}")
  }

  match ending {
    :quit => 0
    :interrupted => 130  // as a shell reports Ctrl-C
  }
}

// readiness NETWORK HEARTBEATS
// readiness --demo
//
// Shows how much earthquake warning each city loses to stations that are late or silent.
import cli
import io
import screen_io { ScreenIo }
import terminal
import extra/term_ui as ui
import ./app { App }
import ./board { Board }
import ./demo
import ./feed { Feed }
import ./network { Network }
import ./view

// Maps the warning that an earthquake network can give, and ranks its repairs.
data Options {
  network: cli.File?,     // the stations, cities, grid and wave speeds, in JSON
  heartbeats: cli.File?,  // a growing log, with lines such as "2027-01-07T09:30:00Z ALDR 0.84"
  demo: Bool,             // watch a made-up network instead
}
  where if demo { network is none } else { heartbeats is not none },
    "give NETWORK and HEARTBEATS, or else --demo"

Options is cli.Cli { network as "NETWORK", heartbeats as "HEARTBEATS" }

// Where the heartbeats come from.
type Source = log(Feed) | demo(started: MonotonicTime)

const poll_interval = 500ms

// How long the program has to finish after a signal such as SIGTERM.
const time_to_stop = 5s

fn load_network(file: cli.File?) -> Network {
  if file is some(given) { Network.from_json(io.read(given.path())) } else { demo.network() }
}

fn source_of(log: cli.File?) -> Source {
  if log is some(given) { :log(Feed.new(given.path())) } else { :demo(Clock.monotonic()) }
}

fn read_heartbeats(edit app: App, edit source: Source) {
  match edit source {
    :log(feed) => feed.poll(line => match line {
      :whole(text) => app.heartbeats.read_line(text, app.network, Clock.now())
      :too_long => app.heartbeats.skip("…", :too_long)
    })
    :demo(started) => {
      now = Clock.now()
      for line in demo.heartbeat_lines(app.network, Clock.monotonic() - started, now) {
        app.heartbeats.read_line(line, app.network, now)
      }
    }
  }
}

// If the log can't be read, time still passes, and its stations go silent.
fn catch_up(edit app: App, edit source: Source) {
  // However many keys have been pressed, the screen waits for the figures just once.
  claim Board.of.calls.size <= 1

  app.feed_problem = none
  read_heartbeats(edit app, edit source) catch e { app.feed_problem = "{e}" }
  app.refresh(Clock.now())
}

// A panic ends the program. Undoing it, as `ui.run` does, would leave old figures on the screen.
fn run_on_screen(edit app: App, edit source: Source) -> ui.Ending {
  // Keys that are pressed during a slow refresh arrive together. Escape and the key after it would
  // then be read as Alt and that key, and both would be lost.
  options = ui.Options { uses_alt: false }
  (ending, received) = terminal.full_screen(time_to_stop, screen => with ScreenIo = screen.io() {
    ui.run_without_undo(options, (edit provider) => with ui.View = edit provider {
      period = if app.is_behind() { 1ms } else { poll_interval }
      if ui.every("poll", period) { catch_up(edit app, edit source) }
      view.show(edit app)
    })
  })

  // If a signal stopped the program, it exits by that signal once main has returned.
  if received is some(signal) { Signals.exit_with_signal(signal) }
  ending
}

fn main() -> u8 {
  options = cli.read<Options>("readiness") catch e { return cli.report(e) }
  network = load_network(options.network) catch e {
    return io.report(1, "readiness: can't use the network file: {e}")
  }

  var app = App.new(network, Clock.now()), source = source_of(options.heartbeats)
  read_heartbeats(edit app, edit source) catch e {
    return io.report(1, "readiness: can't read the heartbeats: {e}")
  }

  app.refresh(Clock.now())
  ending = run_on_screen(edit app, edit source) catch e {
    return io.report(1, "readiness: can't use the terminal: {e}")
  }

  match ending {
    :quit => 0
    :interrupted => 130  // as a shell reports Ctrl-C
  }
}

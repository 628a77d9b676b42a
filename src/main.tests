// These tests run the real main on a fake terminal. Time is simulated, so waiting takes no time.
import clock { FakeClock }
import sockets { FakeSignals }
import system { FakeDisk, FakeEnv, FakeLog, FakeStdin, FakeStdout }
import tasks
import unix { FakeTerminal }
import extra/tui
import ./fixtures { equator_json, with_spares, zoned, zoned_json }

fn disk_with_files() -> FakeDisk {
  var disk = FakeDisk.new()
  disk.write_file("network.json", equator_json)
  disk.write_file("beats.log", "")
  disk
}

with Env = FakeEnv { vars: Map(), arguments: ["network.json", "beats.log"] },
  Fs, Disk, FileInfo, FileControl = disk_with_files(),
  Log = FakeLog.new(),
  Signals = FakeSignals.new(),
  Stdin = FakeStdin { input: [], stays_open: true },
  Stdout, Console = FakeStdout.new(),
  Terminal = FakeTerminal.new()

const all_on_time: List<Str> = ["AAA 1", "BBB 1", "CCC 1", "DDD 1"]

// Calls `watch` beside main, which has to exit with 0 when q is pressed.
fn while_main_runs<T, E>(quit_after: Duration, watch: fn() -> T fails E) -> T {
  Stdin.after(quit_after, "q")
  (exit_code, seen) = tasks.all(() => main(), () => watch())
  expect exit_code == 0
  seen
}

fn expect_refusal(message: Str, exit_code: u8 = 1) {
  expect main() == exit_code and Log.lines.any(line => line.contains(message))
}

fn send(heard: [Str]) {
  for station in heard { io.append_lines("beats.log", "{Clock.now()} {station}\n") }
}

fn screen_in(wait: Duration) -> Text {
  _ = tasks.sleep(wait)
  var pane = tui.Pane.new(80, 24, 0)
  _ = pane.push(Stdout.out)
  pane.frame(0).text()
}

// Watches the zoned sample, with silence after 90 s and a spare for DUNE. The sensors are heard at
// the start, and maybe again at 30 s. Returns the screens at 20 s, 32 s and 45 s.
fn screens_when_hearing(codes: [Text], is_heard_again: Bool) -> List<Text> {
  file = zoned_json.replace(`"silent_after_seconds": 10`, `"silent_after_seconds": 90`)
  Fs.write_file("network.json", with_spares(file, [("DUNE", "DUNE-B")]))
  for code in codes { send(["{code} 0.5"]) }
  while_main_runs(quit_after: 46s, () => {
    var seen: List<Text> = [screen_in(20s)]
    _ = tasks.sleep(10s)
    if is_heard_again {
      for code in codes { send(["{code} 0.5"]) }
    }

    seen + [screen_in(2s), screen_in(13s)]
  })
}

fn station_codes() -> List<Text> { zoned().stations.map(station => Text(station.code)) }

fn corners(points: [(F64, F64)]) -> Text {
  points
    .map(((north, east)) => "\{ \"latitude\": {north}, \"longitude\": {east} }")
    .join(",\n        ")
}

test "q quits, and the terminal is put back" {
  // If the q were lost, the program would rightly keep running.
  run_as_written()
  Stdin.after(2s, "q")
  expect main() == 0 and Terminal.mode is :normal
  expect Stdout.out.contains("Equator")
}

test "Ctrl-C isn't a success" {
  run_as_written()
  Stdin.after(1s, "\x03")
  expect main() == 130
}

test "the terminal is put back after SIGTERM" {
  run_as_written()  // If the signal were lost, the program would rightly keep running.
  Signals.after(1s, :term)
  _ = main()
  expect Terminal.mode is :normal and Signals.exit_signal == :term
}

test "main says so if there's no terminal" {
  Terminal.attached = false
  expect_refusal("can't use the terminal")
}

test "main says what's wrong with the network file" {
  run_as_written()
  Fs.write_file("network.json", equator_json.replace("BBB", "AAA"))
  expect_refusal("two stations have the code AAA")
}

test "main names the zone or the city that's at fault" {
  run_as_written()
  valley = corners([(45.9, -122.6), (45.5, -122.0), (44.0, -123.9), (44.4, -124.3)])
  mistakes: List<(Text, Text, Str)> = [
    (`"weight": 1`, `"weight": 0`, `in the zone Offshore, "zones[0].weight": must be 1 to 1000`),
    ("Valley Fault", "Offshore", "two zones are called Offshore"),
    (
      corners([(43.1, -123.9), (43.1, -124.6)]),
      corners([(43.1, -124.6), (43.1, -123.9)]),
      "the outline of the zone Offshore crosses or touches itself",
    ),
    (
      valley,
      corners([(44.7, -122.45), (44.7, -122.3), (44.5, -122.3)]),
      `the zone "Valley Fault" holds none of the grid's places`,
    ),
    (`, "population": 2000`, "", `the city "Kiln Ridge" has no population`),
  ]
  (from, to, message) = mistakes[each(0..5)]
  Fs.write_file("network.json", zoned_json.replace(from, to))
  expect_refusal(message)
}

test "main gives the code of a spare that's at fault" {
  run_as_written()
  (of_dune, of_yew, message) = each(
    ("MILL", "YEW-B", "the spare MILL has the code of a station or of another spare"),
    ("ALDR", "YEW-B", "the spare ALDR has the code of"),
    ("DUNE", "YEW-B", "the spare DUNE has the code of"),
    ("DUNE-B", "DUNE-B", "the spare DUNE-B has the code of"),
    ("DUNE B", "YEW-B", `in the spare "DUNE B", "stations[3].spare": must be one word`),
  )
  Fs.write_file("network.json", with_spares(zoned_json, [("DUNE", of_dune), ("YEW", of_yew)]))
  expect_refusal(message)
}

test "main says so if the heartbeat log isn't there" {
  run_as_written()
  io.remove("beats.log")
  expect_refusal("can't read the heartbeats")
}

test "the screen follows a log that another program writes, removes and starts again" {
  run_as_written()
  send(all_on_time)
  while_main_runs(quit_after: 20s, () => {
    expect screen_in(100ms).contains("4 on time  0 late  0 silent")
    send(["BBB 4"])
    expect screen_in(1s).contains("3 on time  1 late  0 silent")
    io.remove("beats.log")
    expect screen_in(1s).contains("Can't read the heartbeats")
    expect screen_in(9s).contains("0 on time  0 late  4 silent")
    send(["AAA 1"])
    screen = screen_in(1s)
    expect screen.contains("1 on time  0 late  3 silent") and not screen.contains("Can't read")
  })
}

test "the notice of skipped lines comes back once the log can be read again" {
  run_as_written()
  Fs.write_file("network.json", zoned_json)
  send(["NOPE 0.5"])
  io.append_lines("beats.log", "hello\n")
  notice = "Skipped 2 lines. Last, expected a time, a station and a delay: hello"
  while_main_runs(quit_after: 5s, () => {
    expect screen_in(100ms).contains(notice)
    io.remove("beats.log")
    screen = screen_in(1s)
    expect screen.contains("\nCan't read the heartbeats:") and not screen.contains("Skipped")
    send(["ALDR 0.5", "DUNE 0.5"])
    expect screen_in(1s).contains(notice)
  })
}

test "a heartbeat that's logged just before the log is rotated isn't lost" {
  run_as_written()
  send(all_on_time)
  while_main_runs(quit_after: 5s, () => {
    expect screen_in(100ms).contains("4 on time  0 late  0 silent")
    send(["BBB 30"])
    io.rename("beats.log", "beats.log.1")
    send(["AAA 1"])
    expect screen_in(1s).contains("3 on time  1 late  0 silent")
  })
}

test "stations go silent on time while the help is open, or a key is held down" {
  run_as_written()
  send(all_on_time)
  if each(true, false) {
    Stdin.after(1s, "?")
  } else {
    for press in 1..120 { Stdin.after(100ms * press, "m") }
  }

  while_main_runs(quit_after: 13s, () => {
    expect screen_in(9900ms).contains("4 on time  0 late  0 silent")
    expect screen_in(750ms).contains("0 on time  0 late  4 silent")
  })
}

test "keys don't wait for the next poll, and none is lost behind an Escape" {
  run_as_written()
  send(["AAA 1", "BBB 9", "CCC 1", "DDD 14"])
  Stdin.after(1100ms, "jj\x1bcjx")
  while_main_runs(quit_after: 2s, () => {
    screen = screen_in(1120ms)
    expect screen.contains("Repairs for Near") and screen.contains("BBB  what if off")
  })
}

test "a busy log doesn't keep a station alive with lines that aren't its heartbeats" {
  run_as_written()
  send(all_on_time)
  first = Clock.now()
  while_main_runs(quit_after: 13s, () => {
    for _ in 0..10 {
      _ = tasks.sleep(1s)
      send(["AAA 1", "BBB 1", "CCC 1", "DDD", "DDD soon", "ddd 1", "DDDD 1"])
      io.append_lines("beats.log", "{first} DDD 1\n{Clock.now() + 3s} DDD 1\n")
      io.append_lines("beats.log", "# {Clock.now()} DDD 1\n")
    }

    expect screen_in(750ms).contains("3 on time  0 late  1 silent")
  })
}

test "stations that the clock silenced work once they're heard again" with Clock = FakeClock.new() {
  run_as_written()
  Clock.jump_after(1s, each(-20s, -30s, -31s, -32s, -40s))
  is_heard_again = each(true, false)
  screens = screens_when_hearing(station_codes(), is_heard_again)
  expect screens[0].contains("25 silent")
  for screen in screens[1..] {
    expect screen.contains(if is_heard_again { "25 on time" } else { "25 silent" })
    expect not screen.contains("Skipped")
  }
}

test "a spare that the clock silenced works once it's heard again" with Clock = FakeClock.new() {
  run_as_written()
  Clock.jump_after(1s, -31s)
  codes = station_codes().map(code => code.replace("DUNE", "DUNE-B"))
  screens = screens_when_hearing(codes, is_heard_again: true)
  expect not screens[0].contains("on spare") and screens[2].contains("DUNE on spare")
}

test "the demo needs no files, and its stations drop out as time passes" {
  run_as_written()
  Env.arguments = ["--demo"]
  while_main_runs(quit_after: 15s, () => {
    expect screen_in(100ms).contains("23 on time  1 late  1 silent")
    expect screen_in(12s).contains("21 on time  2 late  2 silent")
    expect screen_in(0s).contains("all zones")
  })
}

test "main takes both files or the demo, and nothing in between" {
  run_as_written()
  Env.arguments = each("", "network.json", "--demo network.json").words().map(word => Text(word))
  expect_refusal("or else --demo", exit_code: 2)
}

import ./fixtures { at, hear_all_but, hearing_all_but, spared, zoned }
import ./screen { Screen, escape, page_down }

table Beat | delay: Str {
  on_time  | " 0.5"
  late     | " 9.0"
  missed   | ""
}

table Press | keys: Str               | rows: Int {
  next      | "j"                     | 1
  previous  | "k"                     | -1
  to_end    | "\x1b[6~\x1b[6~\x1b[6~" | 30
  toggle    | "x"                     | 0
  undo      | "u"                     | 0
  let_go    | "\x1b"                  | 0
}

// Rounds are far enough apart that to miss one is to be silent. Only these sensors ever do.
const unsteady = ["DUNE", "DUNE-B", "YEW", "YEW-B", "ZINC"]
type Step = round([Beat; 5]) | press(Press)
type Steps = List<Step> where it.size <= 16

fn beat_of(code: Str, beats: [Beat]) -> Beat {
  if unsteady.find(code) is some(sensor) { beats[sensor] } else { :on_time }
}

fn has_dead_spare(code: Str, beats: [Beat]) -> Bool { beat_of("{code}-B", beats) is :missed }

fn hear_round(edit app: App, minute: Int, beats: [Beat]) {
  lines = List.filled_by(beats.size, sensor => unsteady[sensor] + beats[sensor].delay)
  hear_all_but(edit app, "10:{minute.zero_pad(2)}:00", lines.map(line => line[..]))
}

// The codes of the whole list, including the rows that are out of sight.
fn listed_codes(app: App) -> List<Text> {
  app.station_order().map(station => Text(app.network.stations[station].code))
}

// MILL and DUNE's spare have never been heard, and DUNE is selected.
fn holding_a_dead_spare() -> Screen {
  screen = Screen(hearing_all_but(spared(), ["MILL", "DUNE-B"]), "j")
  expect screen.repair_rows()[1] == "DUNE spare down" and screen.selected() == "DUNE"
  screen
}

test "stations whose spares are down come after the repairs, until those spares are heard" {
  var screen = Screen(hearing_all_but(spared(), ["MILL", "DUNE-B", "YEW-B"]))
  expect screen.text().contains("24 on time 0 late 1 silent")
  expect screen.figures_for("Port Alder") == "5.5s 0.29s 3.9s"
  expect screen.map() == Screen(hearing_all_but(spared(), ["MILL"])).map()
  expect screen.repair_rows()[..4]
    == ["1 MILL silent 0.29s 3.9s", "DUNE spare down", "YEW spare down", "ALDR on time"]

  screen.press("jj")
  screen.hear("09:00:01", ["YEW 0.5"])
  expect screen.selected() == "YEW"
  screen.hear("09:00:02", ["YEW-B 9.0"])
  expect screen.repair_rows()[..3]
    == ["1 MILL silent 0.29s 3.9s", "DUNE spare down", "ALDR on time"]
  expect screen.selected() == "MILL"
}

test "no dead sensor is behind a row that reads on time, or below one" (beats: [Beat; 5]) {
  var app = App.new(spared(), at("09:00:00"))
  hear_round(edit app, 0, beats)
  codes = app.network.stations.map(site => Text(site.code))
  on_time = codes.filter(code => beat_of(code, beats) is :on_time)
  expect Screen(app, size: (80, 50)).repair_rows()[codes.size - on_time.size..codes.size]
    == on_time.filter(code => has_dead_spare(code, beats)).map(code => "{code} spare down")
      + on_time.filter(code => not has_dead_spare(code, beats)).map(code => "{code} on time")
}

test "when the selected station is repaired, the list goes back to its first row" {
  var screen = Screen(hearing_all_but(zoned(), ["DUNE", "ZINC"]))
  screen.press("j")
  expect screen.selected() == "ZINC"

  screen.hear("09:00:01", ["ZINC 0.5"])
  expect screen.repair_rows()[0] == "1 DUNE silent 0.29s 4.7s" and screen.selected() == "DUNE"

  screen.hear("09:00:02", ["MILL 9.0", "IRON 9.0"])
  expect screen.repair_rows()[..3]
    == ["1 DUNE silent 0.27s 4.7s", "2 IRON late 9.0s 0.25s 2.9s", "3 MILL late 9.0s 0.17s 1.9s"]

  screen.hear("09:00:03", ["DUNE 0.5"])
  expect screen.repair_rows()[0] == "1 IRON late 9.0s 0.27s 2.9s" and screen.selected() == "IRON"
}

test "a station that was on time already stays selected until Escape" {
  var screen = Screen(hearing_all_but(zoned(), []))
  screen.press(page_down.repeat(3))
  for second, keys in ["", "x", "u"] {
    screen.press(keys)
    screen.hear_all_but("09:00:0{second + 1}", [])
    expect screen.selected() == "ZINC"
  }

  screen.hear_all_but("09:00:20", ["MILL"])
  screen.press("?" + escape)
  expect screen.selected() == "ZINC" and not screen.app.shows_help

  screen.press(escape)
  expect screen.repair_rows()[0] == "1 MILL silent 17s 0.29s 3.9s" and screen.selected() == "MILL"
}

test "a silent station that comes back late stays selected" {
  var screen = Screen(hearing_all_but(zoned(), ["DUNE", "ZINC"]))
  screen.press("j")
  screen.hear("09:00:01", ["ZINC 9.0"])
  expect screen.repair_rows()[1].starts_with("2 ZINC late 9.0s") and screen.selected() == "ZINC"
}

test "a station whose spare is down stays selected when it turns late, until it's back on time" {
  var screen = holding_a_dead_spare()
  screen.hear("09:00:01", ["DUNE 3.0"])
  expect screen.repair_rows()[1] == "2 DUNE late 3.0s 0.060s 2.0s" and screen.selected() == "DUNE"
  screen.hear("09:00:02", ["DUNE 0.5"])
  expect screen.repair_rows()[1] == "DUNE spare down" and screen.selected() == "MILL"
}

test "a station that's switched off stays selected when its spare is heard, and after u" {
  var screen = holding_a_dead_spare()
  screen.press("x")
  expect screen.repair_rows()[0] == "1 DUNE what if off 0.29s 4.7s"
  screen.hear("09:00:01", ["DUNE-B 0.5"])
  expect screen.repair_rows()[1] == "2 DUNE what if off 0.00s 0.0s" and screen.selected() == "DUNE"
  screen.press("u")
  expect screen.repair_rows()[3..5] == ["CAPE on time", "DUNE on time"]
  expect screen.selected() == "DUNE"
}

test "the list shows its first row, unless the user is holding on to a station" (steps: Steps) {
  var screen = Screen(hearing_all_but(spared(), unsteady)), beats = [Beat.missed; 5]
  var held: Text? = none, switched_off = Set<Text>()
  var codes = listed_codes(screen.app)
  for minute, step in steps {
    selected = Text(held else codes[0])
    match step {
      :round(next) => {
        hear_round(edit screen.app, minute, next)
        screen.redraw()
        is_spare_back = has_dead_spare(selected, beats) and not has_dead_spare(selected, next)
        is_repaired = beat_of(selected, next) is :on_time
          and (beat_of(selected, beats) is not :on_time or is_spare_back)
        if is_repaired and not switched_off.has(selected) { held = none }
        beats = next
      }
      :press(press) => {
        screen.press(press.keys)
        row = codes.find(selected) else panic("every station is listed")
        match press {
          :next | :previous | :to_end => held = codes[(row + press.rows).clamp(0, 24)]
          :toggle => {
            held = selected
            if not switched_off.add(selected) { switched_off.swap_remove(selected) }
          }
          :undo => switched_off = Set()
          :let_go => held = none
        }
      }
    }

    codes = listed_codes(screen.app)
    expect screen.selected() == (held else codes[0])
    if held is none { expect screen.repair_rows()[0].contains(codes[0]) }
  }
}

import ./fixtures {
  at, coast_silent, dune, equator, equator_app, hear, hear_all_but, hearing_all_but, sample,
  select_station, settle, spared, three_silent, two_late, yew, zoned,
}
import ./screen {
  Screen, down, end_key, escape, home, left, page_down, page_up, right, shift_down, shift_left,
  shift_right, shift_up, up,
}

test "the repair list follows the city" {
  expect Screen(two_late()).text().contains("1 BBB late 9.0s 3.33s 8.0s")
  expect Screen(two_late(), each("c", "C")).text().contains("1 DDD late 14.0s 1.00s 3.0s")
  expect Screen(two_late(), "ca").text().contains("1 BBB late 9.0s 2.00s 8.0s")
}

fn Screen.last_row_of_panels(self) -> Size? { @lines().find_last_where(line => line.contains("╰")) }

test "a notice doesn't resize the map" {
  var troubled = equator_app(["ZZZ 1"])
  troubled.toggle_selected()
  troubled.feed_problem = each(none, "it's gone")
  expect Screen(troubled).last_row_of_panels() == 19
    and Screen(two_late()).last_row_of_panels() == 19
}

test "a very long delay is written in larger units" {
  expect Screen(equator_app(["AAA 1", "BBB 7200", "CCC 1", "DDD 1"])).text().contains("BBB late 2h")
}

test "the titles say what is mapped, and whom the repairs are for" {
  (keys, map, repairs) = each(
    ("", "Seconds of warning for Far", "Repairs for Far"),
    ("cm", "Seconds lost by Near", "Repairs for Near"),
    ("amm", "Seconds of warning for Far", "Repairs for all cities"),
  )
  shown = Screen(two_late(), keys).text()
  expect shown.contains(map) and shown.contains(repairs)
}

test "long codes can be told apart in the repair list" {
  network = sample([("ALDR", "AC.COAST.00.ALDR"), ("BLUF", "AC.COAST.00.BLUF")])
  app = hearing_all_but(network, ["AC.COAST.00.ALDR", "AC.COAST.00.BLUF"])
  expect Screen(app, size: (200, 50)).repair_rows()[..2]
    == ["1 AC.COAST.00.BLUF silent 0.82s 23.3s", "2 AC.COAST.00.ALDR silent 0.70s 22.3s"]
  expect Screen(app).repair_rows()[..2]
    == ["1 AC.CO….BLUF silent 0.82s 23.3s", "2 AC.CO….ALDR silent 0.70s 22.3s"]
}

test "a code of 12 characters is whole, and doesn't cut into the delay beside it" {
  var app = hearing_all_but(sample([("ALDR", "AC.COAST.ALD")]), [])
  hear(edit app, "09:00:01", ["AC.COAST.ALD 14"])
  expect Screen(app, size: (200, 50)).repair_rows()[0].starts_with("1 AC.COAST.ALD late 14.0s ")
  expect Screen(app).repair_rows()[0].starts_with("1 AC.COAST.ALD !14.0s ")
}

test "nor does it when the ranks have two digits" {
  network = sample([("ALDR", "AC.COAST.ALD")])
  var app = hearing_all_but(network, [])
  for station in network.stations[..10] { hear(edit app, "09:00:01", ["{station.code} 14"]) }
  expect Screen(app, size: (80, 40)).repair_rows()[..10].all(row => row.contains(" !14.0s "))
}

test "a repair's seconds are whole, however many they are" {
  var network = equator()
  network.s_wave_km_per_second = 0.1
  expect Screen(hearing_all_but(network, ["DDD"])).repair_rows()[0]
    == "1 DDD silent 737.29s 2211.8s"
}

type CodeSize = Int where 1 <= it <= 45
type Columns = Int where 80 <= it <= 240
type Trouble = on_time | never_heard | stopped | late(u32) | switched_off
data Site { code_size: CodeSize, trouble: Trouble }

// The sample network on a small grid, whose first stations have these troubles and sizes of code.
fn troubled(sites: [Site], has_slow_waves: Bool) -> App {
  var network = sample()
  (network.grid.columns, network.grid.rows) = (3, 3)
  if has_slow_waves { network.s_wave_km_per_second = 0.1 }
  for station, site in sites {
    letters = "{Char(u8(Int('A') + station))}abcdefghijklmnopqrstuvwxyz.0123456789.RSTUVW"
    network.stations[station].code = letters[..site.code_size]
  }

  var app = App.new(network, at("09:00:00"))
  for station, site in network.stations {
    match sites.get(station)?.trouble else :on_time {
      :on_time | :switched_off => hear(edit app, "09:00:00", ["{site.code} 0.5"])
      :late(millis) => hear(edit app, "09:00:00", ["{site.code} {F64(millis) / 1000.0 + 3.0}"])
      :stopped => app.heartbeats.read_line("{at("08:59:30")} {site.code} 0.5", app.network, app.now)
      :never_heard => {}
    }
  }

  app.refresh(app.now)
  for station, site in sites {
    if site.trouble is not :switched_off { continue }
    select_station(edit app, station)
    app.toggle_selected()
    settle(edit app)
  }

  app.select(:row(0))
  app
}

// What each row of the repair table would say if it had all the room that it needs.
fn whole_rows(app: App) -> List<[Text; 5]> {
  order = app.station_order()
  List.filled_by(order.size, row => {
    (code, state) = (app.network.stations[order[row]].code, state_text(app, order[row]))
    repair = app.board.repairs.get(row) else return ["", code, state, "", ""]
    [
      "{row + 1}",
      code,
      state,
      average_text(app.board.average_gain(repair)),
      seconds(repair.best_gain),
    ]
  })
}

test "a row of the repair list says which station it is, and cuts no seconds" (
  sites: List<Site>,
  has_slow_waves: Bool,
  is_narrow: Bool,
  any_columns: Columns,
) {
  app = troubled(sites.first_items(25), has_slow_waves)
  size = (if is_narrow { 80 } else { any_columns }, 40)
  rows = whole_rows(app)

  // The table has a border on each side, a blank between its columns, and maybe a scroll bar.
  var needed = 2 + 4 + 1
  for column, least in [1, 4, 5, 7, 6] {
    needed += rows.map(row => max(row[column].size, least)).max() else least
  }

  has_room = needed <= max(size.0 / 3, 39)
  shown_rows = Screen(app, size: size).repair_rows()
  for row, cells in rows {
    [rank, code, state, regains, up_to] = cells
    if has_room { expect shown_rows[row] == cells.join(" ").trim() }

    after_rank = shown_rows[row].strip_prefix(rank) else panic("its rank is cut")
    middle = after_rank.strip_suffix("{regains} {up_to}".trim()) else panic("its seconds are cut")
    (shown_code, shown_state) = middle.trim().cut(' ')
    if shown_code.cut_text("…") is (start, some(end)) {
      expect code.size > 12 and start.size >= 4 and end.size >= 5
      expect code.starts_with(start) and code.ends_with(end) and start.size + end.size < code.size
    } else {
      expect shown_code == code
    }

    // A delay or a silence is whole, unless there's no room for it even without its word.
    time = state.cut(' ').1 else ""
    if time.bytes.any(byte => byte.is_digit()) {
      shown = shown_state else ""
      expect shown.ends_with(time)
        or (has_slow_waves and not shown.bytes.any(byte => byte.is_digit()))
    }
  }
}

test "codes are fitted again when the terminal is resized" {
  var app = hearing_all_but(sample([("ALDR", "AC.COAST.00.ALDR")]), [])
  hear(edit app, "09:00:01", ["AC.COAST.00.ALDR 14"])
  var screen = Screen(app)
  for (columns, row) in [
    (80, "1 AC.C….ALDR !14.0s "),
    (200, "1 AC.COAST.00.ALDR late 14.0s "),
    (120, "1 AC.C….ALDR late 14.0s "),
  ] {
    screen.session.resize((columns, 24))
    screen.redraw()
    expect screen.text().contains(row)
  }
}

test "a station that's a day late still counts, at its measured delay" {
  app = hearing_all_but(sample(), ["ALDR 86400"])
  expect Screen(app).text().contains("24 on time 1 late 0 silent")
  expect Screen(app).repair_rows()[0] == "1 ALDR late 24h 0.12s 3.7s"
}

test "a long code doesn't cut the word spare" {
  var network = spared()
  network.stations[dune].code = "AC.COAST.DUN"
  app = hearing_all_but(network, ["AC.COAST.DUN"])
  expect Screen(app).repair_rows()[0] == "1 AC.COAST.DUN spare 0.00s 0.0s"
  expect Screen(app, size: (200, 50)).repair_rows()[0] == "1 AC.COAST.DUN on spare 0.00s 0.0s"
}

test "when the selected station is repaired, the list goes back to its first row" {
  var screen = Screen(hearing_all_but(zoned(), ["DUNE", "ZINC"]))
  screen.press("j")
  expect screen.selected() == "ZINC"

  screen.hear("09:00:01", ["ZINC 0.5"])
  expect screen.repair_rows()[0] == "1 DUNE silent 0.29s 4.7s" and screen.selected() == "DUNE"

  screen.hear("09:00:02", ["MILL 9.0", "IRON 9.0"])
  expect screen.repair_rows()[..3]
    == ["1 DUNE silent 0.27s 4.7s", "2 IRON late 9.0s 0.25s 2.9s", "3 MILL late 9.0s 0.17s 1.9s"]

  screen.hear("09:00:03", ["DUNE 0.5"])
  expect screen.repair_rows()[0] == "1 IRON late 9.0s 0.27s 2.9s" and screen.selected() == "IRON"
}

test "a station that was on time already stays selected until Escape" {
  var screen = Screen(hearing_all_but(zoned(), []))
  screen.press(page_down.repeat(3))
  for second, keys in ["", "x", "u"] {
    screen.press(keys)
    screen.hear_all_but("09:00:0{second + 1}", [])
    expect screen.selected() == "ZINC"
  }

  screen.hear_all_but("09:00:20", ["MILL"])
  screen.press("?" + escape)
  expect screen.selected() == "ZINC" and not screen.app.shows_help

  screen.press(escape)
  expect screen.repair_rows()[0] == "1 MILL silent 17s 0.29s 3.9s" and screen.selected() == "MILL"
}

test "a silent station that comes back late stays selected" {
  var screen = Screen(hearing_all_but(zoned(), ["DUNE", "ZINC"]))
  screen.press("j")
  screen.hear("09:00:01", ["ZINC 9.0"])
  expect screen.repair_rows()[1].starts_with("2 ZINC late 9.0s") and screen.selected() == "ZINC"
}

table Beat | delay: Str {
  on_time  | " 0.5"
  late     | " 9.0"
  missed   | ""
}

table Press | keys: Str               | rows: Int {
  next      | "j"                     | 1
  previous  | "k"                     | -1
  to_end    | "\x1b[6~\x1b[6~\x1b[6~" | 30
  toggle    | "x"                     | 0
  undo      | "u"                     | 0
  let_go    | "\x1b"                  | 0
}

// Rounds are far enough apart that to miss one is to be silent. Only these sensors ever do.
const unsteady = ["DUNE", "DUNE-B", "YEW", "YEW-B", "ZINC"]
type Step = round([Beat; 5]) | press(Press)
type Steps = List<Step> where it.size <= 16

fn beat_of(code: Str, beats: [Beat]) -> Beat {
  if unsteady.find(code) is some(sensor) { beats[sensor] } else { :on_time }
}

fn has_dead_spare(code: Str, beats: [Beat]) -> Bool { beat_of("{code}-B", beats) is :missed }

fn hear_round(edit app: App, minute: Int, beats: [Beat]) {
  lines = List.filled_by(beats.size, sensor => unsteady[sensor] + beats[sensor].delay)
  hear_all_but(edit app, "10:{minute.zero_pad(2)}:00", lines.map(line => line[..]))
}

test "no dead sensor is behind a row that reads on time, or below one" (beats: [Beat; 5]) {
  var app = App.new(spared(), at("09:00:00"))
  hear_round(edit app, 0, beats)
  codes = app.network.stations.map(site => Text(site.code))
  on_time = codes.filter(code => beat_of(code, beats) is :on_time)
  expect Screen(app, size: (80, 50)).repair_rows()[codes.size - on_time.size..codes.size]
    == on_time.filter(code => has_dead_spare(code, beats)).map(code => "{code} spare down")
      + on_time.filter(code => not has_dead_spare(code, beats)).map(code => "{code} on time")
}

test "the list shows its first row, unless the user is holding on to a station" (steps: Steps) {
  var screen = Screen(hearing_all_but(spared(), unsteady)), beats = [Beat.missed; 5]
  var held: Text? = none, switched_off = Set<Text>()
  var codes = whole_rows(screen.app).map(cells => cells[1])
  for minute, step in steps {
    selected = Text(held else codes[0])
    match step {
      :round(next) => {
        hear_round(edit screen.app, minute, next)
        screen.redraw()
        is_spare_back = has_dead_spare(selected, beats) and not has_dead_spare(selected, next)
        is_repaired = beat_of(selected, next) is :on_time
          and (beat_of(selected, beats) is not :on_time or is_spare_back)
        if is_repaired and not switched_off.has(selected) { held = none }
        beats = next
      }
      :press(press) => {
        screen.press(press.keys)
        row = codes.find(selected) else panic("every station is listed")
        match press {
          :next | :previous | :to_end => held = codes[(row + press.rows).clamp(0, 24)]
          :toggle => {
            held = selected
            if not switched_off.add(selected) { switched_off.swap_remove(selected) }
          }
          :undo => switched_off = Set()
          :let_go => held = none
        }
      }
    }

    codes = whole_rows(screen.app).map(cells => cells[1])
    expect screen.selected() == (held else codes[0])
    if held is none { expect screen.repair_rows()[0].contains(codes[0]) }
  }
}

test "stations whose spares are down come after the repairs, until those spares are heard" {
  var screen = Screen(hearing_all_but(spared(), ["MILL", "DUNE-B", "YEW-B"]))
  expect screen.text().contains("24 on time 0 late 1 silent")
  expect screen.figures_for("Port Alder") == "5.5s 0.29s 3.9s"
  expect screen.map() == Screen(hearing_all_but(spared(), ["MILL"])).map()
  expect screen.repair_rows()[..4]
    == ["1 MILL silent 0.29s 3.9s", "DUNE spare down", "YEW spare down", "ALDR on time"]

  screen.press("jj")
  screen.hear("09:00:01", ["YEW 0.5"])
  expect screen.selected() == "YEW"
  screen.hear("09:00:02", ["YEW-B 9.0"])
  expect screen.repair_rows()[..3]
    == ["1 MILL silent 0.29s 3.9s", "DUNE spare down", "ALDR on time"]
  expect screen.selected() == "MILL"
}

test "spare down has the color for late, and is shortened beside a long code" {
  (code, state) = each(("DUNE", "spare down"), ("AC.COAST.DUN", "×spare"))
  var network = spared()
  network.stations[dune].code = code
  var screen = Screen(hearing_all_but(network, ["MILL", "DUNE-B"]))
  expect screen.repair_rows()[1] == "{code} {state}"
  runs = screen.frame.runs().flat_map(row => row)
  expect runs.first_where(run => run.text.contains(state))?.style == status_style(:late(0))
}

// MILL and DUNE's spare have never been heard, and DUNE is selected.
fn holding_a_dead_spare() -> Screen {
  screen = Screen(hearing_all_but(spared(), ["MILL", "DUNE-B"]), "j")
  expect screen.repair_rows()[1] == "DUNE spare down" and screen.selected() == "DUNE"
  screen
}

test "a station whose spare is down stays selected when it turns late, until it's back on time" {
  var screen = holding_a_dead_spare()
  screen.hear("09:00:01", ["DUNE 3.0"])
  expect screen.repair_rows()[1] == "2 DUNE late 3.0s 0.060s 2.0s" and screen.selected() == "DUNE"
  screen.hear("09:00:02", ["DUNE 0.5"])
  expect screen.repair_rows()[1] == "DUNE spare down" and screen.selected() == "MILL"
}

test "a station that's switched off stays selected when its spare is heard, and after u" {
  var screen = holding_a_dead_spare()
  screen.press("x")
  expect screen.repair_rows()[0] == "1 DUNE what if off 0.29s 4.7s"
  screen.hear("09:00:01", ["DUNE-B 0.5"])
  expect screen.repair_rows()[1] == "2 DUNE what if off 0.00s 0.0s" and screen.selected() == "DUNE"
  screen.press("u")
  expect screen.repair_rows()[3..5] == ["CAPE on time", "DUNE on time"]
  expect screen.selected() == "DUNE"
}

test "beside a code of 12 characters, a silence is written with the map's mark" {
  var network = zoned()
  network.stations[dune].code = "AC.COAST.DUN"
  var app = hearing_all_but(network, [])
  hear_all_but(edit app, "09:05:00", ["AC.COAST.DUN"])
  expect Screen(app).repair_rows()[0] == "1 AC.COAST.DUN ×5m 0.29s 4.7s"
  expect Screen(app, size: (200, 24)).repair_rows()[0] == "1 AC.COAST.DUN silent 5m 0.29s 4.7s"
}

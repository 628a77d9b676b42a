import ./fixtures {
  at, dune, equator, equator_app, hear, hear_all_but, hearing_all_but, sample, select_station,
  settle, spared, two_late, zoned,
}
import ./screen { Screen }
import ./status_lines

type CodeSize = Int where 1 <= it <= 45
type Columns = Int where 80 <= it <= 240
type Trouble = on_time | never_heard | stopped | late(u32) | switched_off
data Site { code_size: CodeSize, trouble: Trouble }

// The sample network on a small grid, whose first stations have these troubles and sizes of code.
fn troubled(sites: [Site], has_slow_waves: Bool) -> App {
  var network = sample()
  (network.grid.columns, network.grid.rows) = (3, 3)
  if has_slow_waves { network.s_wave_km_per_second = 0.1 }
  for station, site in sites {
    letters = "{Char(u8(Int('A') + station))}abcdefghijklmnopqrstuvwxyz.0123456789.RSTUVW"
    network.stations[station].code = letters[..site.code_size]
  }

  var app = App.new(network, at("09:00:00"))
  for station, site in network.stations {
    match sites.get(station)?.trouble else :on_time {
      :on_time | :switched_off => hear(edit app, "09:00:00", ["{site.code} 0.5"])
      :late(millis) => hear(edit app, "09:00:00", ["{site.code} {F64(millis) / 1000.0 + 3.0}"])
      :stopped => app.heartbeats.read_line("{at("08:59:30")} {site.code} 0.5", app.network, app.now)
      :never_heard => {}
    }
  }

  app.refresh(app.now)
  for station, site in sites {
    if site.trouble is not :switched_off { continue }
    select_station(edit app, station)
    app.toggle_selected()
    settle(edit app)
  }

  app.select(:row(0))
  app
}

// What each row of the repair table would say if it had all the room that it needs.
fn whole_rows(app: App) -> List<[Text; 5]> {
  order = app.station_order()
  List.filled_by(order.size, row => {
    (code, state) = (app.network.stations[order[row]].code, State.of(app, order[row]).text())
    repair = app.board.repairs.get(row) else return ["", code, state, "", ""]
    [
      "{row + 1}",
      code,
      state,
      average_text(app.board.average_gain(repair)),
      seconds(repair.best_gain),
    ]
  })
}

test "the repair list follows the city" {
  expect Screen(two_late()).text().contains("1 BBB late 9.0s 3.33s 8.0s")
  expect Screen(two_late(), each("c", "C")).text().contains("1 DDD late 14.0s 1.00s 3.0s")
  expect Screen(two_late(), "ca").text().contains("1 BBB late 9.0s 2.00s 8.0s")
}

test "a repair's seconds are whole, however many they are" {
  var network = equator()
  network.s_wave_km_per_second = 0.1
  expect Screen(hearing_all_but(network, ["DDD"])).repair_rows()[0]
    == "1 DDD silent 737.29s 2211.8s"
}

test "a very long delay is written in larger units" {
  expect Screen(equator_app(["AAA 1", "BBB 7200", "CCC 1", "DDD 1"])).text().contains("BBB late 2h")
}

test "a station that's a day late still counts, at its measured delay" {
  app = hearing_all_but(sample(), ["ALDR 86400"])
  expect Screen(app).text().contains("24 on time 1 late 0 silent")
  expect Screen(app).repair_rows()[0] == "1 ALDR late 24h 0.12s 3.7s"
}

test "long codes can be told apart in the repair list" {
  network = sample([("ALDR", "AC.COAST.00.ALDR"), ("BLUF", "AC.COAST.00.BLUF")])
  app = hearing_all_but(network, ["AC.COAST.00.ALDR", "AC.COAST.00.BLUF"])
  expect Screen(app, size: (200, 50)).repair_rows()[..2]
    == ["1 AC.COAST.00.BLUF silent 0.82s 23.3s", "2 AC.COAST.00.ALDR silent 0.70s 22.3s"]
  expect Screen(app).repair_rows()[..2]
    == ["1 AC.CO….BLUF silent 0.82s 23.3s", "2 AC.CO….ALDR silent 0.70s 22.3s"]
}

test "codes are fitted again when the terminal is resized" {
  var app = hearing_all_but(sample([("ALDR", "AC.COAST.00.ALDR")]), [])
  hear(edit app, "09:00:01", ["AC.COAST.00.ALDR 14"])
  var screen = Screen(app)
  for (columns, row) in [
    (80, "1 AC.C….ALDR !14.0s "),
    (200, "1 AC.COAST.00.ALDR late 14.0s "),
    (120, "1 AC.C….ALDR late 14.0s "),
  ] {
    screen.session.resize((columns, 24))
    screen.redraw()
    expect screen.text().contains(row)
  }
}

test "a code of 12 characters is whole, and doesn't cut into the delay beside it" {
  var app = hearing_all_but(sample([("ALDR", "AC.COAST.ALD")]), [])
  hear(edit app, "09:00:01", ["AC.COAST.ALD 14"])
  expect Screen(app, size: (200, 50)).repair_rows()[0].starts_with("1 AC.COAST.ALD late 14.0s ")
  expect Screen(app).repair_rows()[0].starts_with("1 AC.COAST.ALD !14.0s ")
}

test "a code of 12 characters doesn't cut into a delay when the ranks have two digits" {
  network = sample([("ALDR", "AC.COAST.ALD")])
  var app = hearing_all_but(network, [])
  for station in network.stations[..10] { hear(edit app, "09:00:01", ["{station.code} 14"]) }
  expect Screen(app, size: (80, 40)).repair_rows()[..10].all(row => row.contains(" !14.0s "))
}

test "beside a code of 12 characters, a silence is written with the map's mark" {
  var network = zoned()
  network.stations[dune].code = "AC.COAST.DUN"
  var app = hearing_all_but(network, [])
  hear_all_but(edit app, "09:05:00", ["AC.COAST.DUN"])
  expect Screen(app).repair_rows()[0] == "1 AC.COAST.DUN ×5m 0.29s 4.7s"
  expect Screen(app, size: (200, 24)).repair_rows()[0] == "1 AC.COAST.DUN silent 5m 0.29s 4.7s"
}

test "a long code doesn't cut the word spare" {
  var network = spared()
  network.stations[dune].code = "AC.COAST.DUN"
  app = hearing_all_but(network, ["AC.COAST.DUN"])
  expect Screen(app).repair_rows()[0] == "1 AC.COAST.DUN spare 0.00s 0.0s"
  expect Screen(app, size: (200, 50)).repair_rows()[0] == "1 AC.COAST.DUN on spare 0.00s 0.0s"
}

test "spare down has the color for late, and is shortened beside a long code" {
  (code, state) = each(("DUNE", "spare down"), ("AC.COAST.DUN", "×spare"))
  var network = spared()
  network.stations[dune].code = code
  var screen = Screen(hearing_all_but(network, ["MILL", "DUNE-B"]))
  expect screen.repair_rows()[1] == "{code} {state}"
  runs = screen.frame.runs().flat_map(row => row)
  expect runs.first_where(run => run.text.contains(state))?.style == status_lines.late_style
}

test "a row of the repair list says which station it is, and cuts no seconds" (
  sites: List<Site>,
  has_slow_waves: Bool,
  is_narrow: Bool,
  any_columns: Columns,
) {
  app = troubled(sites.first_items(25), has_slow_waves)
  size = (if is_narrow { 80 } else { any_columns }, 40)
  rows = whole_rows(app)

  // The table has a border on each side, a blank between its columns, and maybe a scroll bar.
  var needed = 2 + 4 + 1
  for column, least in [1, 4, 5, 7, 6] {
    needed += rows.map(row => max(row[column].size, least)).max() else least
  }

  has_room = needed <= max(size.0 / 3, 39)
  shown_rows = Screen(app, size: size).repair_rows()
  for row, cells in rows {
    [rank, code, state, regains, up_to] = cells
    if has_room { expect shown_rows[row] == cells.join(" ").trim() }

    after_rank = shown_rows[row].strip_prefix(rank) else panic("its rank is cut")
    middle = after_rank.strip_suffix("{regains} {up_to}".trim()) else panic("its seconds are cut")
    (shown_code, shown_state) = middle.trim().cut(' ')
    if shown_code.cut_text("…") is (start, some(end)) {
      expect code.size > 12 and start.size >= 4 and end.size >= 5
      expect code.starts_with(start) and code.ends_with(end) and start.size + end.size < code.size
    } else {
      expect shown_code == code
    }

    // A delay or a silence is whole, unless there's no room for it even without its word.
    time = state.cut(' ').1 else ""
    if time.bytes.any(byte => byte.is_digit()) {
      shown = shown_state else ""
      expect shown.ends_with(time)
        or (has_slow_waves and not shown.bytes.any(byte => byte.is_digit()))
    }
  }
}

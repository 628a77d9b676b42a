import ./fixtures { equator, equator_app, hear, hearing_all_but, settle, zoned }

fn App.gains(self) -> List<(Size, Int)> {
  @board.repairs.map(repair => (repair.station, @board.average_gain(repair)))
}

test "the figures follow stations as they drop out and come back" {
  var app = equator_app(["AAA 0.1", "BBB 0.9", "CCC 1", "DDD 0"])
  expect app.board.map[2].warning == :lead(28_000) and app.board.repairs.is_empty()

  hear(edit app, "09:00:11", ["AAA 1", "BBB 1", "CCC 1"])
  expect app.board.map[2].warning == :uncovered and app.station_order() == [3, 0, 1, 2]

  hear(edit app, "09:00:12", ["DDD 15"])
  expect app.board.map[2].warning == :lead(24_000) and app.board.map[2].lost() == 4000
}

test "repairs are ranked for the chosen city, or for all of them" {
  var app = equator_app(["AAA 1", "BBB 9", "CCC 1", "DDD 14"])
  expect app.gains() == [(1, 3333), (3, 1000)]
  app.change_city(each(1, -1))
  settle(edit app)
  expect app.gains() == [(3, 1000), (1, 666)]
  app.toggle_ranking()
  settle(edit app)
  expect app.gains() == [(1, 2000), (3, 1000)]
}

test "the selection stays with its station when the list is reordered" {
  var app = equator_app(["AAA 1", "BBB 9", "CCC 1", "DDD 14"])
  expect app.selected_station() == 1
  app.select(:row(1))
  app.change_city(1)
  settle(edit app)
  expect app.selected_station() == 3 and app.selected_row() == 0
}

test "switching a silent station off and on doesn't revive it" {
  var app = equator_app(["AAA 1", "BBB 1", "CCC 1"])
  app.toggle_selected()
  settle(edit app)
  app.toggle_selected()
  settle(edit app)
  expect app.vaults[3].status == :silent and app.board.map[2].warning == :uncovered
}

type Tenths = Int where 0 <= it <= 200
type Row = Int where 0 <= it <= 3
type Loss = switch_off(Row) | wait(Tenths)

test "no figure improves as stations and spares drop out" (
  heard: [(Tenths, Tenths); 4],
  spares: [(Tenths, Tenths)?; 4],
  losses: List<Loss>,
  city: Bool,
) {
  var network = equator()
  for station, edit site in network.stations {
    if spares[station] is not none { site.spare = "SPARE{station}" }
  }

  var app = App.new(network, fixtures.at("09:00:00"))
  app.change_city(Int(city))
  settle(edit app)
  for station, (age, delay) in heard {
    line = "{app.now - 50ms * age} {app.network.stations[station].code} {F64(delay) / 10.0}"
    app.heartbeats.read_line(line, app.network, app.now)
  }

  for station, spare in spares {
    (age, delay) = spare else continue
    app.heartbeats.read_line(
      "{app.now - 50ms * age} SPARE{station} {F64(delay) / 10.0}",
      app.network,
      app.now,
    )
  }

  app.refresh(app.now)
  for loss in losses {
    before = copy app.board
    match loss {
      :wait(tenths) => app.refresh(app.now + 10ms * tenths)
      :switch_off(row) => {
        app.select(:row(row))
        if not app.switched_off.has(app.selected_station()) { app.toggle_selected() }
        settle(edit app)
      }
    }

    for place, outlook in app.board.map {
      expect outlook.warning.millis() <= before.map[place].warning.millis()
      expect outlook.warning is :uncovered or before.map[place].warning is not :uncovered
    }

    for at, figures in app.board.summaries {
      (some(summary), some(earlier)) = (figures, before.summaries[at]) else panic("it's too far")
      expect summary.average.millis() <= earlier.average.millis()
      expect summary.average_lost >= earlier.average_lost
    }
  }
}

test "a station that has stopped doesn't come back when the clock is set back" {
  var app = equator_app(["AAA 1", "BBB 1", "CCC 1", "DDD 1"])
  hear(edit app, each("08:00:00", "09:00:15"), [])
  expect app.vaults[3].status == :silent

  hear(edit app, "09:00:05", ["AAA 1", "BBB 1", "CCC 1"])
  expect app.vaults.map(vault => vault.status) == [:on_time, :on_time, :on_time, :silent]

  // Nor does a line that's too old bring it back, or make its silence look longer.
  app.heartbeats.read_line("2027-01-07T08:59:54.999Z DDD 1", app.network, app.now)
  app.refresh(app.now)
  expect app.board.map[2].warning == :uncovered and app.silence_of(3) == 5s

  // A recent one does, whether it's dated before its last heartbeat or not.
  time_of_day = each("08:59:55", "09:00:00", "09:00:07")
  app.heartbeats.read_line("2027-01-07T{time_of_day}Z DDD 1", app.network, app.now)
  app.refresh(app.now)
  expect app.board.map[2].warning == :lead(28_000)
}

test "a working station still goes by the dates when the clock is set back" {
  var app = equator_app(["AAA 1"])
  hear(edit app, "08:59:59", ["AAA 9"])
  expect app.vaults[0].status == :on_time
  hear(edit app, "09:00:01", ["AAA 9"])
  expect app.vaults[0].status == :late(9000)
}

type Choice = Int where 0 <= it <= 3
type StationRow = Int where 0 <= it <= 24
type StationRows = List<StationRow> where it.size <= 10

test "in any zone, losing a station improves nothing, and its repair regains what it cost" (
  scope: Choice,
  city: Choice,
  rows: StationRows,
) {
  var app = hearing_all_but(zoned(), [])
  app.change_scope(scope)
  app.change_city(city)
  settle(edit app)
  for row in rows {
    app.select(:row(row))
    station = app.selected_station()
    if app.switched_off.has(station) { continue }
    before = copy app.board.summaries[city]
    app.toggle_selected()
    settle(edit app)
    repair = app.board.repairs.first_where(it => it.station == station) else panic("it's off")
    regains = app.board.average_gain(repair)
    if before is some(better) and app.board.summaries[city] is some(worse) {
      expect regains <= better.average.millis() - worse.average.millis() <= regains + 1
      expect worse.average_lost >= better.average_lost and worse.worst_lost >= better.worst_lost
    } else {
      expect before is none and app.board.summaries[city] is none and regains == 0
    }
  }
}

test "one refresh deals with all the repeats of a held key, and with silence" {
  var app = hearing_all_but(zoned(), [])
  key = each("c", "z", "a", "x")
  for _ in 0..51 {
    match key {
      "c" => app.change_city(1)
      "z" => app.change_scope(1)
      "a" => app.toggle_ranking()
      else => app.toggle_selected()
    }
  }

  app.refresh(app.now + 11s)
  expect not app.is_behind() and app.board.map.all(place => place.warning is :uncovered)
  expect app.switched_off.size == Int(key == "x")
  expect app.board.focus == Focus {
    city: if key == "c" { 3 } else { 0 },
    scope: if key == "z" { :whole_grid } else { :all_zones },
    ranks_for_all: key == "a",
  }
}

test "silence doesn't wait for requests that each need a new list" {
  var app = hearing_all_but(zoned(), [])
  for _ in 0..20 {
    app.select(:rows_down(10))
    app.toggle_selected()
  }

  app.refresh(app.now + 11s)
  expect app.is_behind() and app.switched_off.size == 1
  expect app.board.map.all(place => place.warning is :uncovered)
}

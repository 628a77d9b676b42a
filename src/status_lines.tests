import ./fixtures {
  at, coast_silent, dune, equator, equator_app, hear, hear_all_but, hearing_all_but, sample,
  select_station, spared, three_silent, two_late, yew, zoned,
}
import ./network { Seconds, Station }
import ./screen { Screen, down, left, right, shift_right }

type Stamp = now | future | unreadable
type Magnitude = Int where 0 <= it <= 9999
type Exponent = Int where -9 <= it <= 4
type DelayWord = number(is_signed: Bool, Magnitude, Exponent) | word | missing

test "the arrows choose a place, whose figures are spelled out" {
  expect Screen(two_late(), each("", down))
    .text()
    .contains("At 0.00°N 1.00°E: 48.0s of warning, 2.0s lost. 4 of 4 in range work.")
  expect Screen(two_late(), "c{left}{left}").text().contains("0.00°E: too late to warn, 0.0s lost.")
  expect Screen(equator_app(["CCC 1"]), each(right, shift_right))
    .text()
    .contains("At 0.00°N 2.00°E: uncovered, needs 2 stations. 1 of 2 in range work.")
}

test "the line under the map says when the cursor's place doesn't count" {
  app = hearing_all_but(zoned(), [])
  expect Screen(app).footer().place
    == "At 44.60°N 122.50°W: 15.8s of warning, 0.0s lost. Doesn't count. 12/12 work."
  expect Screen(app, each(left + left, "Z")).footer().place.ends_with(" in range work.")
}

test "the cursor's line fits a small terminal at every place" {
  var app = each(three_silent(), coast_silent())
  app.move_cursor(-13, -13)
  for _ in 0..13 {
    for _ in 0..13 {
      expect tui.display_width(place_text(app)) <= 80
      app.move_cursor(1, 0)
    }

    app.move_cursor(-13, 1)
  }
}

test "the selected station is described" {
  expect Screen(two_late(), "k").text().contains("BBB heard 0s ago, delay 9.00s of 1.00s.")
  expect Screen(two_late(), "jjjjjk").text().contains("AAA heard 0s ago")
  expect Screen(equator_app([]))
    .text()
    .contains("CCC never heard. Helps cover 3, with other repairs.")

  var app = two_late()
  hear(edit app, "09:05:00", ["AAA 1", "BBB 1", "CCC 1"])
  shown = Screen(app).text()
  expect shown.contains("1 DDD silent 5m 9.33s 28.0s") and shown.contains("covers 1 place.")
}

test "the selected station's line gives its spare's delay, or says that it's silent" {
  (spare, ending) = each(
    ("DUNE-B 0.5", "'s delay is 0.50s."),
    ("DUNE-B 9.0", "'s delay is 9.00s."),
    ("DUNE-B", " is silent."),
  )
  var app = hearing_all_but(spared(), [spare])
  select_station(edit app, dune)
  expect Screen(app).footer().station
    == "DUNE heard 0s ago, delay 0.50s of 1.00s. Its spare{ending}"
  select_station(edit app, 0)
  expect Screen(app).footer().station == "ALDR heard 0s ago, delay 0.50s of 1.00s."
}

test "the station's line is shortened to keep what a repair covers" {
  var app = hearing_all_but(spared(), [])
  hear_all_but(edit app, "09:00:30", ["YEW", "YEW-B"])
  expect Screen(app).footer().station
    == "YEW heard 30s ago, delay 0.50s of 2.00s. Its spare is silent. Repair covers 3."
}

test "the station's line leaves out the middle of a code once every phrase is brief" {
  code = "AC.COAST.VAULT.NORTH.00.HHZ.YEW"
  var network = spared()
  network.stations[yew].code = code
  var app = hearing_all_but(network, ["YEW-B"])
  hear_all_but(edit app, "09:05:00", [code, "YEW-B"])
  expect Screen(app).footer().station
    == "AC.COAST.V….00.HHZ.YEW heard 5m ago, 0.50s/2.00s. Spare silent. Repair covers 3."
}

test "the station's line fits 80 columns, whatever the code, the age and the delays" {
  var network = equator()
  code = "AC.COAST.00.".repeat(7)[..each(4, 12, 13, 30, 84)]
  (delay, allowed) = each(("0.5", Seconds(1)), ("99.99", Seconds(99)), ("1e9", Seconds(1_000_000)))
  network.stations[3] = Station {
    ..network.stations[3],
    code,
    spare: "SPARE",
    allowed_delay_seconds: allowed,
  }

  var app = App.new(network, at("09:00:00"))
  app.heartbeats.read_line(
    "{each("2027", "0001")}-01-07T09:00:01Z {code} {delay}",
    app.network,
    app.now,
  )
  is_spare_heard = each(true, false)
  if is_spare_heard {
    app.heartbeats.read_line("{app.now} SPARE {delay}", app.network, app.now)
  }

  app.refresh(app.now)
  select_station(edit app, 3)

  line = Screen(app, size: (200, 24)).footer().station
  expect app.heartbeats.skipped_count == 0 and tui.display_width(line) <= 80
  expect line.starts_with(if code.size <= 12 { code } else { code[..4] })
  expect line.lower_ascii().contains("spare") and line.contains("silent") != is_spare_heard
}

test "a line that was skipped is shown" {
  expect Screen(equator_app(["ZZZ 1"]))
    .text()
    .contains("Skipped 1 line. Last, no such station: 2027-01-07T09:00:00")
}

test "a skipped line can't send commands to the terminal" {
  expect not Screen(equator_app(["\x1b[2J 1"])).text().contains("\x1b")
}

test "a line with a negative delay is skipped, and the notice says whose it is" {
  (delay, notice) = each(
    ("-0.02", "Skipped 1 line. Last, ALDR's delay is negative: 2027-01-07T09:00:00"),
    ("soon", "Skipped 1 line. Last, the delay isn't a number of seconds: 2027-01-07"),
  )
  screen = Screen(hearing_all_but(sample(), ["ALDR {delay}"]))
  expect screen.header().contains("24 on time  0 late  1 silent")
  expect screen.footer().notice.starts_with(notice)
}

test "a skipped line's notice gives what's really wrong with it" (
  stamp: Stamp,
  station: u8?,
  delay: DelayWord,
) {
  var app = equator_app([])
  code = if station is some(number) { app.network.stations[number % 4].code } else { "ZZZ" }
  stamp_text = match stamp {
    :now => "2027-01-07T09:00:00Z"
    :future => "2027-01-07T09:00:03Z"
    :unreadable => "today"
  }

  delay_text = match delay {
    :number(is_signed, digits, exponent) => "{if is_signed { "-" } else { "" }}{digits}e{exponent}"
    :word => "-soon"
    :missing => ""
  }

  reason: Text? = match (stamp, station, delay) {
    (_, _, :missing) => "expected a time, a station and a delay"
    (:unreadable, _, _) => "the time isn't like 2027-01-07T09:30:00Z"
    (_, none, _) => "no such station"
    (_, _, :word) => "the delay isn't a number of seconds"
    (_, _, :number(true, digits, _)) if digits > 0 => "{code}'s delay is negative"
    (:future, _, _) => "dated in the future"
    else => none
  }

  line = "{stamp_text} {code} {delay_text}"
  app.heartbeats.read_line(line, app.network, app.now)
  app.refresh(app.now)
  notice = Screen(app, size: (120, 24)).footer().notice
  expect notice
    == if reason is some(why) { "Skipped 1 line. Last, {why}: {line.trim()}" } else { "" }
  expect app.vaults.all(vault => vault.status is :silent) == (reason is not none)
}

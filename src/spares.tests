// What the screen shows for a network that has spares.
import ./fixtures { at, dune, hear_all_but, hearing_all_but, select_station, spared, zoned }
import ./screen { Screen, shift_right, up }

// The whole grid, and the last place of its second row, which only REED, SAGE, WREN and YEW hear.
const to_far_corner = "Z" + shift_right + up.repeat(5)

test "a spare isn't counted or listed, and changes no figure while its station is on time" {
  app = hearing_all_but(spared(), [each("DUNE-B 0.5", "DUNE-B 9.0", "DUNE-B")])
  expect Screen(app).header().contains("25 on time  0 late  0 silent")
    and Screen(app).footer().notice == ""
  expect Screen(app).figures_for("Port Alder") == "5.8s 0.00s 0.0s"
  expect app.board == hearing_all_but(zoned(), []).board
}

test "a working spare, even a late one, changes nothing on screen while its station is on time" {
  app = hearing_all_but(spared(), [each("DUNE-B 0.5", "DUNE-B 9.0")])
  expect Screen(app, size: (80, 50)).lines()
    == Screen(hearing_all_but(zoned(), []), size: (80, 50)).lines()
}

test "a late spare stands in at its own delay, and a repair regains only the rest" {
  app = hearing_all_but(spared(), ["DUNE", "MILL", "DUNE-B 3.0"])
  expect Screen(app).text().contains("23 on time 0 late 2 silent")
  expect Screen(app).figures_for("Port Alder") == "5.4s 0.35s 3.9s"
  expect Screen(app).repair_rows()[..3]
    == ["1 MILL silent 0.29s 3.9s", "2 DUNE on spare 0.060s 2.0s", "ALDR on time"]
}

test "a silent spare doesn't stand in" {
  app = hearing_all_but(spared(), ["DUNE", "MILL", "DUNE-B"])
  expect Screen(app).figures_for("Port Alder") == "5.2s 0.59s 4.7s"
  expect Screen(app).repair_rows()[0] == "1 DUNE silent 0.29s 4.7s"
}

test "a station on its spare is still silent and in the list, though it regains nothing" {
  app = hearing_all_but(spared(), ["DUNE"])
  expect Screen(app).text().contains("24 on time 0 late 1 silent")
  expect Screen(app).map().contains("×DUNE") and Screen(app, "j").map().contains("×")
  expect Screen(app).figures_for("Port Alder") == "5.8s 0.00s 0.0s"
  expect Screen(app).repair_rows()[..2] == ["1 DUNE on spare 0.00s 0.0s", "ALDR on time"]
}

test "a station joins and leaves the list even when its spare keeps the figures the same" {
  var app = hearing_all_but(spared(), [])
  hear_all_but(edit app, "09:00:11", ["DUNE"])
  expect Screen(app).repair_rows()[0] == "1 DUNE on spare 0.00s 0.0s"
  hear_all_but(edit app, "09:00:12", [])
  expect Screen(app).repair_rows()[0] == "ALDR on time"
}

test "a spare takes over when its station stops, until it goes silent itself" {
  var app = hearing_all_but(spared(), ["DUNE-B 3.0"])
  hear_all_but(edit app, "09:00:10", ["DUNE", "DUNE-B 3.0"])
  expect Screen(app).repair_rows()[dune] == "DUNE on time"
  app.refresh(at("09:00:10.001"))
  expect Screen(app).repair_rows()[0].starts_with("1 DUNE on spare")
  expect Screen(app).figures_for("Port Alder") == "5.7s 0.060s 2.0s"

  hear_all_but(edit app, "09:00:20", ["DUNE", "DUNE-B -1"])
  expect Screen(app).footer().notice.starts_with("Skipped 1 line. Last, DUNE-B's delay is negative")
  expect Screen(app).repair_rows()[0].starts_with("1 DUNE on spare")
  app.refresh(at("09:00:20.001"))
  expect Screen(app).repair_rows()[0].starts_with("1 DUNE silent 20s")
  expect Screen(app).figures_for("Port Alder") == "5.5s 0.29s 4.7s"

  hear_all_but(edit app, "09:00:21", ["DUNE-B -1"])
  expect Screen(app).repair_rows()[0] == "DUNE spare down"
  expect Screen(app).figures_for("Port Alder") == "5.8s 0.00s 0.0s"
}

test "a spare that has stopped doesn't come back when the clock is set back" {
  var app = hearing_all_but(spared(), ["DUNE"])
  app.refresh(at(each("08:00:00", "09:00:15")))
  hear_all_but(edit app, "09:00:05", ["DUNE", "DUNE-B"])
  expect Screen(app).repair_rows()[0] == "1 DUNE silent 0.29s 4.7s"
}

test "x switches off the station, and not its spare" {
  var app = hearing_all_but(spared(), ["DUNE-B 3.0"])
  select_station(edit app, dune)
  expect Screen(app, "x").repair_rows()[0] == "1 DUNE what if off 0.060s 2.0s"
  expect Screen(app, "x").figures_for("Port Alder") == "5.7s 0.060s 2.0s"
  expect Screen(app, "xu").figures_for("Port Alder") == "5.8s 0.00s 0.0s"
}

test "the quicker of a late station and its spare counts, so losing the station gains nothing" {
  app = hearing_all_but(spared(), ["DUNE 9.0", "DUNE-B 3.0"])
  expect Screen(app).repair_rows()[0] == "1 DUNE late 9.0s 0.060s 2.0s"
  expect Screen(app, each("", "x")).figures_for("Port Alder") == "5.7s 0.060s 2.0s"
  expect Screen(hearing_all_but(spared(), ["DUNE 3.0", "DUNE-B 9.0"])).figures_for("Port Alder")
    == "5.7s 0.060s 2.0s"
}

test "a spare that stands in counts as working" {
  app = hearing_all_but(spared(), ["YEW", "YEW-B 5.0"])
  expect Screen(app, "Z").figures_for("Port Alder") == "26.5s 0.15s 3.0s"
  expect Screen(app, "Z").repair_rows()[..2] == ["1 YEW on spare 0.15s 3.0s", "ALDR on time"]
  expect Screen(app, to_far_corner)
    .footer().place
    .ends_with("53.5s of warning, 3.0s lost. 4 of 4 in range work.")
}

test "a station and its spare are one detection" {
  expect Screen(hearing_all_but(spared(), ["REED"]), to_far_corner)
    .footer().place
    .ends_with("uncovered, needs 4 stations. 3 of 4 in range work.")
}

import ./fixtures { equator_app, hearing_all_but, sample, three_silent, two_late, zoned }
import ./network { City }
import ./screen { Screen }

fn Screen.shows_six_cities(self, first: Str, last: Str) -> Bool {
  rows = @city_rows()
  rows.size == 6 and rows[0].starts_with(first) and rows[5].starts_with(last)
}

test "each city shows its warning and what it has lost" {
  shown = Screen(two_late()).text()
  expect shown.contains("Equator 2 on time 2 late 0 silent 09:00:00 UTC")
  expect shown.contains("Far 47.0s 4.33s 8.0s") and shown.contains("Near 11.0s 1.66s 3.0s")
}

test "a city with no covered place has no warning time" {
  expect Screen(equator_app(["CCC 1"])).text().contains("Far uncovered")
}

test "a long zone name gets the whole title" {
  var network = zoned()
  if edit network.zones is some(zones) { zones[0].name = "Cascadia Subduction Zone (North)" }
  expect Screen(three_silent(network), "z")
    .titles()
    .ends_with("╭ 1: Cascadia Subduction Zone (North) ╮")
}

test "the cities' table shows six rows, and scrolls to the chosen city" {
  var network = sample()
  for city, name in ["East", "West", "North", "South"] {
    network.cities.push(City { ..network.cities[city], name })
  }

  var screen = Screen(hearing_all_but(network, []))
  expect screen.shows_six_cities("Port Alder", "West")
  screen.press("C")
  expect screen.shows_six_cities("Marrow Bay", "South")
  expect screen.titles().contains("warning for South")
  expect screen.figures_for("South") == "27.6s 0.00s 0.0s"
  screen.press("c")
  expect screen.shows_six_cities("Port Alder", "West")
}

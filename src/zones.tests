// What the screen shows for a network that has zones and populations.
import ./fixtures { coast_silent, hearing_all_but, sample, three_silent, two_late, zoned }
import ./screen { Screen, numbers_in, up }

test "a city's figures go by the places that count for it" {
  healthy = hearing_all_but(zoned(), [])
  expect healthy.network.cities.map(city => Screen(healthy).figures_for(city.name))
    == ["5.8s 0.00s 0.0s", "13.6s 0.00s 0.0s", "14.6s 0.00s 0.0s", "40.3s 0.00s 0.0s"]
  expect Screen(three_silent()).figures_for("Port Alder") == "5.2s 0.59s 4.7s"
}

test "a city is uncovered when all of the places that count for it are" {
  app = coast_silent()
  expect Screen(app).figures_for("Port Alder") == "0.4s 5.41s 26.0s"
  expect Screen(app).figures_for("Marrow Bay") == "uncovered 14.62s 41.2s"
  expect not numbers_in(Screen(app, "cc").map()).is_empty()
}

test "a city that no place counts for is too far, and no repair regains anything for it" {
  expect Screen(three_silent(), "zz").figures_for("Kiln Ridge") == "too far"
  expect Screen(three_silent(), "zzC").top_repairs()
    == "YEW 0.00s 0.0s, DUNE 0.00s 0.0s, MILL 0.00s 0.0s"
}

test "repairs go by the places that count for the city" {
  expect Screen(three_silent()).top_repairs() == "DUNE 0.29s 4.7s, MILL 0.29s 3.9s, YEW 0.00s 0.0s"
}

test "repairs for all cities go by their populations" {
  expect Screen(three_silent(), "a").top_repairs()
    == "MILL 0.59s 3.9s, DUNE 0.17s 4.7s, YEW 0.00s 0.0s"

  var network = zoned()
  for edit city in network.cities { city.population = none }
  expect Screen(three_silent(network), "a").top_repairs()
    == "DUNE 0.38s 4.7s, MILL 0.35s 3.9s, YEW 0.00s 0.0s"
}

test "each zone has its own figures and repairs" {
  app = three_silent()
  expect Screen(app, "z").figures_for("Port Alder") == "9.6s 0.66s 4.7s"
  expect Screen(app, "z").top_repairs() == "DUNE 0.66s 4.7s, YEW 0.00s 0.0s, MILL 0.00s 0.0s"
  expect Screen(app, "zz").figures_for("Port Alder") == "2.0s 0.53s 3.9s"
  expect Screen(app, "zz").top_repairs() == "MILL 0.50s 3.9s, DUNE 0.035s 0.4s, YEW 0.00s 0.0s"
  expect app.network.cities.all(city => {
    Screen(coast_silent(), "z").figures_for(city.name).starts_with("uncovered")
  })
}

test "on the whole grid every place counts equally, as in a network without zones" {
  (app, keys) =
    each((three_silent(), "Z"), (three_silent(sample()), ""), (three_silent(sample()), "z"))
  expect Screen(app, keys).text().contains("whole grid")
  expect Screen(app, keys).figures_for("Port Alder") == "24.9s 1.82s 57.5s"
  expect Screen(app, keys).top_repairs() == "YEW 1.34s 57.5s, MILL 0.33s 3.9s, DUNE 0.16s 4.7s"
}

test "populations still apply on the whole grid" {
  expect Screen(three_silent(), "Za").top_repairs()
    == "YEW 0.90s 74.4s, DUNE 0.21s 4.7s, MILL 0.16s 3.9s"
  expect Screen(three_silent(sample()), "a").top_repairs()
    == "YEW 1.08s 74.4s, MILL 0.28s 3.9s, DUNE 0.19s 4.7s"
}

test "z steps through the zones and the whole grid, and Z steps back" {
  (keys, title) = each(
    ("", "over all zones"),
    ("z", "zone 1: Offshore"),
    ("zz", "zone 2: Valley Fault"),
    ("zzz", "over the whole grid"),
    ("zzzz", "over all zones"),
    ("Z", "over the whole grid"),
    ("ZZ", "zone 2: Valley Fault"),
  )
  expect Screen(three_silent(), keys).titles().contains("╭ Cities, {title} ─")
}

test "choosing a zone keeps the city, the cursor and the pretending" {
  shown = Screen(three_silent(), "xc{up}z").text()
  expect shown.contains("DUNE what if off") and shown.contains("WHAT IF: 1 off")
  expect shown.contains("Repairs for Cedar Falls") and shown.contains("At 44.83°N 122.50°W")
}

test "without zones, z and Z do nothing and aren't offered" {
  expect Screen(two_late(), each("z", "Z")).text() == Screen(two_late()).text()
  expect not Screen(two_late()).text().contains("z zone")
}

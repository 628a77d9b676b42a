import ./fixtures { equator, equator_json, spared, zoned, zoned_json }

fn refusal(from: Str, to: Str, file: Str = equator_json) -> Text {
  _ = Network.from_json(file.replace(from, to)) catch e { return "{e}" }
  "accepted"
}

test "a network file is read" {
  network = equator()
  expect network.stations.map(station => station.code) == ["AAA", "BBB", "CCC", "DDD"]
  expect network.processing_seconds.units == 1000 and network.grid.place_count() == 3
}

test "a mistake in the file is refused, with its reason" {
  expect refusal("BBB", "AAA") == "two stations have the code AAA"
  expect refusal("BBB", "B B").contains("must be one word")
  expect refusal("11.1195", "6000").contains("must be 0.1 to 20")
  expect refusal("11.1195", "3").contains("the P wave must be faster")
  expect refusal(`"north": 0.5`, `"north": -0.5`).contains("north must be above south")
  expect refusal(`"east": 2.5`, `"east": -0.5`).contains("east must differ from west")
  expect refusal(`"longitude": 4`, `"longitude": 400`).contains("cities[0].longitude")
  expect refusal(`detections": 2`, `detections": 0`).contains("required_detections")
  expect refusal(`delay_seconds": 1`, `delay_seconds": -1`).contains("allowed_delay_seconds")
  expect refusal(`"rows": 1`, `"rows": 0`).contains("grid.rows")
  expect refusal("depth_km", "depth").contains("depth")
}

test "the zoned sample's zones hold 34 and 20 places, and share 4" {
  network = zoned()
  held = network.zone_list().map(zone => zone.shape().places_held(network.grid))
  expect held.map(places => places.count(is_held => is_held)) == [34, 20]
  expect List.filled_by(169, place => held[0][place] and held[1][place]).count(both => both) == 4
}

test "a mistake in a zone's or a city's field is refused, by its name" {
  (from, mistakes, start) = each(
    (`"weight": 2`, "0 1001 1.5 null", `in the zone "Valley Fault", "zones[1].weight"`),
    (`"reach_km": 200`, "0.9 2000.1 []", `in the zone Offshore, "zones[0].reach_km"`),
    (`"latitude": 44.4`, "91 true", `in the zone "Valley Fault", "zones[1].outline[3].latitude"`),
    (
      `"population": 9000`,
      "0 50000001 2.5 null",
      `in the city "Marrow Bay", "cities[2].population"`,
    ),
  )
  for value in mistakes.words() {
    expect refusal(from, "{from.cut(':').0}: {value}", zoned_json).starts_with(start)
  }

  expect refusal(`"weight": 1,`, each("", `"wieght": 1,`, `"weight": 1, "weight": 2,`), zoned_json)
    .contains("zone Offshore")
  expect refusal(": 200,", ": NaN,", zoned_json).starts_with("must be JSON")
}

test "the ends of each range are accepted" {
  (from, to) = each(
    (`"weight": 2`, `"weight": 1000`),
    (`"reach_km": 200`, `"reach_km": 1`),
    (`"reach_km": 200`, `"reach_km": 2000`),
    (`"population": 9000`, `"population": 1`),
    (`"population": 9000`, `"population": 50000000`),
  )
  expect refusal(from, to, zoned_json) == "accepted"
}

// The equator's network with these zones, each of which is a fan of so many corners.
fn with_zones(corner_counts: [Int]) -> Text {
  zones = List.filled_by(corner_counts.size, zone => {
    corners = List.filled_by(corner_counts[zone], corner => {
      if corner == 0 { return `{"latitude": 0, "longitude": 1}` }
      "\{\"latitude\": 1, \"longitude\": {corner}}"
    })

    "\{\"name\": \"Z{zone}\", \"weight\": 1, \"reach_km\": 9, \"outline\": [{corners.join(",")}]}"
  })

  refusal(`"cities"`, "\"zones\": [{zones.join(",")}], \"cities\"")
}

test "there are 1 to 20 zones, of 3 to 100 corners" {
  expect with_zones([3, 100]) == "accepted" and with_zones([3; 20]) == "accepted"
  expect with_zones([3, each(2, 101)])
    == `in the zone Z1, "zones[1].outline": needs 3 to 100 corners`
  expect with_zones([]).contains("needs 1 to 20") and with_zones([3; 21]).contains("needs 1 to 20")
  expect refusal(`"cities"`, `"zones": null, "cities"`).contains("zones")
}

test "a station may have a spare" {
  expect spared().stations.filter_map(station => "{station.code} {try station.spare}")
    == ["DUNE DUNE-B", "YEW YEW-B"]
}

test "a spare follows the rules for a code" {
  (spare, start) = each(
    (`"B B"`, `in the spare "B B", "stations[1].spare": must be one word in ASCII`),
    (`"BÖB"`, `in the spare "BÖB", "stations[1].spare": must be one word in ASCII`),
    (`""`, `in the spare "", "stations[1].spare": must be one word in ASCII`),
    ("null", `"stations[1].spare"`),
    ("7", `"stations[1].spare"`),
  )
  expect refusal(`"BBB"`, "\"BBB\", \"spare\": {spare}").starts_with(start)
}

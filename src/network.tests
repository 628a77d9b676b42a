import ./fixtures { equator, equator_json }

fn refusal(from: Str, to: Str) -> Text {
  _ = Network.from_json(equator_json.replace(from, to)) catch e { return "{e}" }
  "accepted"
}

test "a network file is read" {
  network = equator()
  expect network.stations.map(station => station.code) == ["AAA", "BBB", "CCC", "DDD"]
  expect network.processing_seconds.units == 1000 and network.grid.place_count() == 3
}

test "a mistake in the file is refused, with its reason" {
  expect refusal("BBB", "AAA") == "two stations have the code AAA"
  expect refusal("BBB", "B B").contains("must be one word")
  expect refusal("11.1195", "6000").contains("must be 0.1 to 20")
  expect refusal("11.1195", "3").contains("the P wave must be faster")
  expect refusal(`"north": 0.5`, `"north": -0.5`).contains("north must be above south")
  expect refusal(`"east": 2.5`, `"east": -0.5`).contains("east must differ from west")
  expect refusal(`"longitude": 4`, `"longitude": 400`).contains("cities[0].longitude")
  expect refusal(`detections": 2`, `detections": 0`).contains("required_detections")
  expect refusal(`delay_seconds": 1`, `delay_seconds": -1`).contains("allowed_delay_seconds")
  expect refusal(`"rows": 1`, `"rows": 0`).contains("grid.rows")
  expect refusal("depth_km", "depth").contains("depth")
}

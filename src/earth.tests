const pacific = Grid {
  north: -10.0,
  south: -20.0,
  west: 170.0,
  east: -170.0,
  rows: 2,
  columns: 4,
  depth_km: 0.0,
}

fn rounded_km(from: (F64, F64), to: (F64, F64)) -> F64 {
  a = Point { latitude: from.0, longitude: from.1 }
  surface_km(a, Point { latitude: to.0, longitude: to.1 }).round()
}

test "distances are those of a globe" {
  expect rounded_km((0.0, 0.0), (1.0, 0.0)) == 111.0
  expect rounded_km((60.0, 0.0), (60.0, 1.0)) == 56.0
  expect rounded_km((37.7749, -122.4194), (34.0522, -118.2437)) == 559.0
  expect rounded_km((0.0, 179.5), (0.0, -179.5)) == 111.0
  expect rounded_km((30.0, 10.0), (-30.0, -170.0)) == 20015.0
}

test "places run from the northwest, even across the 180th meridian" {
  expect pacific.place_count() == 8
  expect pacific.center_of(0) == Point { latitude: -12.5, longitude: 172.5 }
  expect pacific.center_of(pacific.place_at(3, 1)) == Point { latitude: -17.5, longitude: -172.5 }
}

test "a point is located only if it's in the box" {
  expect pacific.locate(Point { latitude: -12.5, longitude: -175.0 }) == (0.75, 0.25)
  expect pacific.locate(Point { latitude: -15.0, longitude: each(169.0, -169.0, 0.0) }) is none
  expect pacific.locate(Point { latitude: each(-9.0, -21.0), longitude: 175.0 }) is none
}

test "the quick distance is never over the true one" (
  a: (Latitude, Longitude),
  b: (Latitude, Longitude),
) {
  from = Point { latitude: a.0, longitude: a.1 }
  to = Point { latitude: b.0, longitude: b.1 }

  // The haversine formula is good to about a meter between opposite sides of the earth.
  expect north_south_km(from, to) <= surface_km(from, to) + 0.001
}

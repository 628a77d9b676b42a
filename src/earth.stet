// Positions on the earth, and the grid of places where an earthquake might start.

const earth_radius_km = 6371.0

pub type Latitude = F64 where -90.0 <= it <= 90.0, "must be -90 to 90"
pub type Longitude = F64 where -180.0 <= it <= 180.0, "must be -180 to 180"
pub type Depth = F64 where 0.0 <= it <= 1000.0, "must be 0 to 1000"
pub type GridSide = Int where 1 <= it <= 500

pub data Point { latitude: F64, longitude: F64 }

// A box that's cut into equal cells, with a place at the middle of each. Places are numbered row by
// row from the northwest. If `east` is less than `west`, the box crosses the 180th meridian.
pub data Grid {
  north: Latitude,
  south: Latitude,
  west: Longitude,
  east: Longitude,
  rows: GridSide,
  columns: GridSide,
  depth_km: Depth,
}
  where south < north and degrees_east(west, east) > 0.0,
    "north must be above south, and east must differ from west"

// How far east one has to go to get from one longitude to another.
fn degrees_east(from: F64, to: F64) -> F64 {
  if to >= from { to - from } else { to - from + 360.0 }
}

pub fn Grid.place_count(self) -> Size { @rows * @columns }

pub fn Grid.place_at(self, column: Size, row: Size) -> Size {
  require column < @columns, row < @rows

  row * @columns + column
}

pub fn Grid.center_of(self, place: Size) -> Point {
  down = (F64(place / @columns) + 0.5) / F64(@rows)
  across = (F64(place % @columns) + 0.5) / F64(@columns)
  longitude = @west + across * degrees_east(@west, @east)
  Point {
    latitude: @north - down * (@north - @south),
    longitude: if longitude > 180.0 { longitude - 360.0 } else { longitude },
  }
}

// Returns how far across and down the box a point is, each from 0 to 1, or none if it's outside.
pub fn Grid.locate(self, point: Point) -> (F64, F64)? {
  across = degrees_east(@west, point.longitude) / degrees_east(@west, @east)
  down = (@north - point.latitude) / (@north - @south)
  if across <= 1.0 and 0.0 <= down <= 1.0 { (across, down) } else { none }
}

// The distance between two points' parallels, which is never more than that between the points.
pub fn north_south_km(a: Point, b: Point) -> F64 {
  earth_radius_km * (b.latitude - a.latitude).abs().to_radians()
}

// The distance along the surface, by the haversine formula.
pub fn surface_km(a: Point, b: Point) -> F64 {
  north = ((b.latitude - a.latitude).to_radians() / 2.0).sin()
  east = ((b.longitude - a.longitude).to_radians() / 2.0).sin()
  narrowing = a.latitude.to_radians().cos() * b.latitude.to_radians().cos()

  // Rounding can take this just past 1 for points on opposite sides of the earth.
  haversine = min(north * north + narrowing * east * east, 1.0)
  2.0 * earth_radius_km * haversine.sqrt().asin()
}

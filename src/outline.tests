fn outline(corners: [(F64, F64)]) -> Outline {
  Outline.of(corners.map(((latitude, longitude)) => Point { latitude, longitude }))
}

fn box(north: F64, south: F64, west: F64, east: F64, rows: Int, columns: Int) -> Grid {
  Grid { north, south, west, east, rows, columns, depth_km: 0.0 }
}

// Returns the grid's rows, with a # for each place that's held.
fn picture(corners: [(F64, F64)], grid: Grid) -> Text {
  marks: List<Str> =
    outline(corners).places_held(grid).map(is_held => if is_held { "#" } else { "." })
  marks.chunks(grid.columns).map(row => row.join("")).join(" ")
}

test "an outline across the 180th meridian holds the places that are on it" {
  corners = [(0.5, 179.5), (0.5, -179.5), (-1.0, -179.5), (-1.0, 179.5)]
  expect picture(corners, box(1.0, -1.0, 178.0, -178.0, 2, 4)) == ".##. .##."
}

test "a place is on an edge even if its position can't be written exactly" {
  grid = box(46.1, 43.1, -124.6, -120.4, 7, 7)
  expect picture([(46.1, -124.6), (43.1, -120.4), (43.1, -124.6)], grid)
    == "#...... ##..... ###.... ####... #####.. ######. #######"

  // These corners are a centimeter short.
  expect picture([(46.0999999, -124.6), (43.0999999, -120.4), (43.0999999, -124.6)], grid)
    == "....... #...... ##..... ###.... ####... #####.. ######."
}

test "an outline round the globe holds the nearer pole, whichever way it runs" {
  globe = box(90.0, -90.0, -180.0, 180.0, 3, 4)
  way = each(1.0, -1.0)
  expect picture([(40.0, 0.0), (40.0, 120.0 * way), (40.0, -120.0 * way)], globe)
    == "#### .... ...."
  expect picture([(-40.0, 0.0), (-40.0, 120.0 * way), (-40.0, -120.0 * way)], globe)
    == ".... .... ####"
}

test "an edge of exactly half a turn doesn't cross the 180th meridian" {
  corners = [(10.0, -90.0), (10.0, 90.0), (-10.0, 90.0), (-10.0, -90.0)]
  expect picture(corners, box(1.0, -1.0, -180.0, 180.0, 1, 4)) == ".##."
}

// Corners and places are on a small lattice, so that they often line up.
type Step = Int where 0 <= it <= 6
type Shape = List<(Step, Step)> where 3 <= it.size <= 7
type Origin = greenwich | date_line | decimals

table position(origin: Origin, x: F64, y: F64) -> (F64, F64) {
  :greenwich | _ | _ => (y - 3.0, x - 3.0)
  :date_line | _ | _ => (y, if x > 3.0 { x - 183.0 } else { x + 177.0 })
  :decimals  | _ | _ => (43.1 + y * 0.3, x * 0.7 - 124.6)
}

fn corners_of(shape: [(Step, Step)], origin: Origin) -> List<(F64, F64)> {
  shape.map(((x, y)) => position(origin, F64(x), F64(y)))
}

// Looks east from the place, on a plane.
fn model_holds(shape: [(Step, Step)], x: Int, y: Int) -> Bool {
  var is_inside = false
  for at, (ax, ay) in shape {
    (bx, by) = shape[(at + 1) % shape.size]
    turn = (bx - ax) * (y - ay) - (by - ay) * (x - ax)
    if turn == 0 and (ax - x) * (bx - x) + (ay - y) * (by - y) <= 0 { return true }
    if (ay <= y < by and turn > 0) or (by <= y < ay and turn < 0) { is_inside = not is_inside }
  }

  is_inside
}

test "the places that are held match a plain model" (shape: Shape, origin: Origin) {
  if shape.all(corner => corner == shape[0]) { return }
  (north, west) = position(origin, -0.5, 6.5)
  (south, east) = position(origin, 6.5, -0.5)
  expect outline(corners_of(shape, origin)).places_held(box(north, south, west, east, 7, 7))
    == List.filled_by(49, place => model_holds(shape, place % 7, 6 - place / 7))
}

fn crosses(shape: [(Step, Step)]) -> Bool {
  outline(corners_of(shape, each(Origin.all))).crosses_itself()
}

test "an outline may be concave, repeat a corner or have corners in line" {
  expect not crosses([(0, 0), (6, 0), (6, 6), (4, 6), (3, 1), (2, 6), (0, 6)])
  expect not crosses([(0, 0), (6, 0), (6, 0), (3, 3), (0, 0)])
  expect not crosses([(0, 0), (2, 0), (4, 0), (6, 0), (3, 3)])
  expect not outline([(40.0, 0.0), (50.0, 120.0), (40.0, -120.0)]).crosses_itself()
}

test "an outline that crosses or touches itself is found" {
  shapes: List<List<(Step, Step)>> = [
    [(0, 0), (6, 6), (6, 0), (0, 6)],                  // between corners
    [(0, 0), (3, 3), (6, 6), (6, 0), (3, 3), (0, 6)],  // at a corner
    [(0, 0), (6, 0), (6, 6), (3, 0), (0, 6)],          // a corner on an edge
    [(0, 0), (3, 3), (6, 6)],                          // a line
    [(1, 1), (1, 1), (1, 1)],                          // a point
  ]
  expect crosses(shapes[each(0..5)])
}

// Walks the outline in steps that are short enough to land on any crossing of a 3 by 3 lattice.
fn model_crosses(shape: [(Step, Step)]) -> Bool {
  steps = 840
  var visited = Set<(Int, Int)>()
  for at, (ax, ay) in shape {
    (bx, by) = shape[(at + 1) % shape.size]
    if (ax, ay) == (bx, by) { continue }
    for step in 0..steps {
      spot = (ax * steps + (bx - ax) * step, ay * steps + (by - ay) * step)
      if not visited.add(spot) { return true }
    }
  }

  visited.size == 0
}

test "an outline crosses itself just when a walk along it comes to some spot twice" (shape: Shape) {
  small: List<(Step, Step)> = shape.map(((x, y)) => (2 + x % 3, 2 + y % 3))
  expect crosses(small) == model_crosses(small)
}

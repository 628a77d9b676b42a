// The outline of a zone, and which of the grid's places it holds. Angles here are whole billionths
// of a degree, so that the geometry is exact.
import ./earth { Grid, Point }

const half_turn = 180_000_000_000
const full_turn = 2 * half_turn

// A place this close to an edge is on it. This covers the rounding of both of their positions.
const slack = 2

// `x` runs east, and `y` north.
data Spot { x: Int, y: Int }

// An edge that crosses the 180th meridian ends beyond it.
data Edge { from: Spot, to: Spot }

pub type Outline { edges: List<Edge> }

fn angle(degrees: F64) -> Int {
  (degrees * 1e9).round().to_int() else panic("the ranges of positions keep this small")
}

fn Spot.of(point: Point) -> Spot { Spot { x: angle(point.longitude), y: angle(point.latitude) } }

// Goes the shorter way round the globe.
fn Edge.between(from: Spot, to: Spot) -> Edge {
  var x = to.x
  if to.x - from.x > half_turn { x -= full_turn }
  if from.x - to.x > half_turn { x += full_turn }
  Edge { from, to: Spot { ..to, x } }
}

pub fn Outline.of(corners: [Point]) -> Outline {
  var edges = List.filled_by(corners.size, corner => {
    Edge.between(Spot.of(corners[corner]), Spot.of(corners[(corner + 1) % corners.size]))
  })

  // A corner that's repeated adds nothing.
  edges.retain(edge => edge.from != edge.to)
  Outline { edges }
}

// Says for each place whether it's inside the outline or on it.
pub fn Outline.places_held(self, grid: Grid) -> List<Bool> {
  claim result.size == grid.rows * grid.columns

  holds_north_pole = @holds_north_pole()
  parallels = List.filled_by(grid.rows, row => Spot.of(grid.center_of(grid.place_at(0, row))).y)
  var held = List.filled(grid.place_count(), false)
  for column in 0..grid.columns {
    meridian = Spot.of(grid.center_of(grid.place_at(column, 0))).x
    contacts = @edges.filter_map(edge => edge.contact_with(meridian))
    for row, y in parallels {
      is_on = contacts.any(contact => contact.south <= y <= contact.north)

      // On the way from the place to the north pole, each crossing goes either in or out.
      crossings = contacts.count(contact => contact.crosses and contact.south > y)
      held[grid.place_at(column, row)] = is_on or (crossings % 2 == 1) != holds_north_pole
    }
  }

  held
}

// An outline that goes right round the globe holds the pole that it's nearer to on average.
fn Outline.holds_north_pole(self) -> Bool {
  turns = @edges.sum(edge => edge.to.x - edge.from.x) / full_turn
  area = @edges.sum(edge => i128(edge.to.x - edge.from.x) * (edge.from.y + edge.to.y))
  turns != 0 and area * turns >= 0
}

// The stretch of a meridian that's on an edge. Where a meridian goes through a corner, it `crosses`
// only the edges to the east, so that the corner isn't counted twice.
data Contact { south: Int, north: Int, crosses: Bool }

fn Edge.contact_with(self, meridian: Int) -> Contact? {
  (west, east) = if @from.x <= @to.x { (@from, @to) } else { (@to, @from) }
  width = east.x - west.x
  along = (meridian - west.x + slack).floor_mod(full_turn) - slack
  if along > width + slack { return none }

  var first = west.y, last = east.y
  if along - slack > 0 { first = height_at(along - slack, west, east) }
  if along + slack < width and width > 0 { last = height_at(along + slack, west, east) }
  Contact {
    south: min(first, last) - slack,
    north: max(first, last) + slack,
    crosses: 0 <= along < width,
  }
}

fn height_at(along: Int, west: Spot, east: Spot) -> Int {
  west.y + Int(i128(east.y - west.y) * along / (east.x - west.x))
}

// Touching counts too, since an outline can cross itself at a corner or along an edge.
pub fn Outline.crosses_itself(self) -> Bool {
  if @edges.size < 3 { return true }
  for at, edge in @edges {
    if @edges[(at + 1) % @edges.size].runs_back_along(edge) { return true }

    // Neighbors share a corner, and the last edge is the first one's neighbor.
    for later in at + 2..(if at == 0 { @edges.size - 1 } else { @edges.size }) {
      if [-1, 0, 1].any(turns => edge.meets(@edges[later].moved_east(turns))) { return true }
    }
  }

  false
}

fn Edge.moved_east(self, turns: Int) -> Edge {
  Edge {
    from: Spot { ..@from, x: @from.x + turns * full_turn },
    to: Spot { ..@to, x: @to.x + turns * full_turn },
  }
}

fn Edge.runs_back_along(self, other: Edge) -> Bool {
  (east, north) = (i128(@to.x - @from.x), i128(@to.y - @from.y))
  (other_east, other_north) = (other.to.x - other.from.x, other.to.y - other.from.y)
  east * other_north == north * other_east and east * other_east + north * other_north < 0
}

fn Edge.meets(self, other: Edge) -> Bool {
  @side_of(other.from) * @side_of(other.to) <= 0
    and other.side_of(@from) * other.side_of(@to) <= 0
    and overlap((@from.x, @to.x), (other.from.x, other.to.x))
    and overlap((@from.y, @to.y), (other.from.y, other.to.y))
}

// Returns 1 for a spot to the left of the edge, -1 for one to the right, and 0 for one in line.
fn Edge.side_of(self, spot: Spot) -> i128 {
  (i128(@to.x - @from.x) * (spot.y - @from.y) - i128(@to.y - @from.y) * (spot.x - @from.x)).sign()
}

fn overlap(a: (Int, Int), b: (Int, Int)) -> Bool {
  min(a.0, a.1) <= max(b.0, b.1) and min(b.0, b.1) <= max(a.0, a.1)
}

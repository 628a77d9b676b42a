import ./demo
import ./fixtures { at, equator, equator_app, hear }

const healthy: List<Str> = ["AAA 1", "BBB 1", "CCC 1", "DDD 1"]

fn drawn(app: App, columns: Int, rows: Int) -> Frame {
  var frame = Frame.new((columns, rows))
  draw(edit frame, app)
  frame
}

// The stations are on the middle row, so the top one has only tiles.
fn top_row(app: App, columns: Int) -> Text { drawn(app, columns, 3).text().lines()[0] }

// The equator's grid, moved north so that no station or city is on it.
fn without_pins(heard: [Str]) -> App {
  var network = equator()
  (network.grid.south, network.grid.north) = (0.0001, 0.0002)
  var app = App.new(network, at("09:00:00"))
  hear(edit app, "09:00:00", heard)
  app
}

test "a place shows its seconds, and an uncovered one has no number on either map" {
  var app = without_pins(["AAA 1", "BBB 4.5", "CCC 1"])
  expect drawn(app, 12, 1).text().trim_end() == " 72  48 ////"
  app.toggle_layer()
  expect drawn(app, 12, 1).text().trim_end() == "  3   2 ////"
}

test "the map recolors as a station drops out" {
  before = drawn(without_pins(healthy), 3, 1).runs()[0]
  after = drawn(without_pins(healthy[..3]), 3, 1).runs()[0]
  expect before.last()?.style == warning_bands[4].style()
  expect after.last()?.style == uncovered_style
}

test "a tile that has to show several places shows the worst" {
  expect top_row(equator_app(healthy), 1).starts_with(".")
  expect top_row(equator_app(healthy[..3]), 1).starts_with("/")
}

test "stations are marked where they stand, and never cut into a number" {
  app = equator_app(["AAA 1", "BBB 4", "CCC 1"])
  expect drawn(app, 33, 1).text().trim_end() == "     ■ !        ▲     /////×DDD//"
}

test "no number is drawn when every station is silent" (columns: u8, rows: u8, shows_loss: Bool) {
  var app = equator_app([])
  if shows_loss { app.toggle_layer() }
  expect not drawn(app, Int(columns), Int(rows) / 4).text().bytes.any(byte => byte.is_digit())
}

test "the cursor's tile is highlighted" {
  var app = without_pins(healthy)
  expect ui.highlighted_text(drawn(app, 12, 1)).trim() == "50"
  app.move_cursor(1, 0)
  expect ui.highlighted_text(drawn(app, 12, 1)).trim() == "28"
}

test "hiding the pins shows the tiles under them" {
  var app = equator_app(healthy)
  app.shows_pins = false
  frame = drawn(app, 12, 1)
  expect frame.text().trim_end() == " 76  50  28" and frame.cursor == (4, 0)
}

test "on a crowded map, only the broken stations are marked" {
  var app = App.new(demo.network(), at("09:00:00"))
  for line in demo.heartbeat_lines(app.network, 0s, app.now) {
    app.heartbeats.read_line(line, app.now)
  }

  app.refresh(app.now)
  expect drawn(app, 39, 13).text().contains("▲")
  crowded = drawn(app, 13, 13).text()
  expect crowded.contains("!") and crowded.contains("×") and not crowded.contains("▲")
}

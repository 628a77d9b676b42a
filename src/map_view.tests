import unicode
import ./demo
import ./fixtures {
  at, equator, equator_app, hear, hearing_all_but, sample, select_station, settle, three_silent,
  zoned,
}
import ./network { Network }
import ./screen { Screen, numbers_along, numbers_in }

const healthy: List<Str> = ["AAA 1", "BBB 1", "CCC 1", "DDD 1"]

fn drawn(app: App, columns: Int, rows: Int) -> Frame {
  var frame = Frame.new((columns, rows))
  draw(edit frame, app)
  frame
}

// The stations are on the middle row, so the top one has only tiles.
fn top_row(app: App, columns: Int) -> Text { drawn(app, columns, 3).text().lines()[0] }

// The equator's grid, moved north so that no station or city is on it.
fn without_pins(heard: [Str]) -> App {
  var network = equator()
  (network.grid.south, network.grid.north) = (0.0001, 0.0002)
  var app = App.new(network, at("09:00:00"))
  hear(edit app, "09:00:00", heard)
  app
}

test "a place shows its seconds, and an uncovered one has no number on either map" {
  var app = without_pins(["AAA 1", "BBB 4.5", "CCC 1"])
  expect drawn(app, 12, 1).text().trim_end() == " 72  48 ////"
  app.toggle_layer()
  expect drawn(app, 12, 1).text().trim_end() == "  3   2 ////"
}

test "the map recolors as a station drops out" {
  before = drawn(without_pins(healthy), 3, 1).runs()[0]
  after = drawn(without_pins(healthy[..3]), 3, 1).runs()[0]
  expect before.last()?.style == warning_bands[4].style()
  expect after.last()?.style == uncovered_style
}

test "a tile that has to show several places shows the worst" {
  expect top_row(equator_app(healthy), 1).starts_with(".")
  expect top_row(equator_app(healthy[..3]), 1).starts_with("/")
}

test "stations are marked where they stand, and never cut into a number" {
  app = equator_app(["AAA 1", "BBB 4", "CCC 1"])
  expect drawn(app, 33, 1).text().trim_end() == "     ■ !        ▲     /////×DDD//"
}

test "no number is drawn when every station is silent" (columns: u8, rows: u8, shows_loss: Bool) {
  var app = equator_app([])
  if shows_loss { app.toggle_layer() }
  expect not drawn(app, Int(columns), Int(rows) / 4).text().bytes.any(byte => byte.is_digit())
}

test "the cursor's tile is highlighted" {
  var app = without_pins(healthy)
  expect ui.highlighted_text(drawn(app, 12, 1)).trim() == "50"
  app.move_cursor(1, 0)
  expect ui.highlighted_text(drawn(app, 12, 1)).trim() == "28"
}

test "hiding the pins shows the tiles under them" {
  var app = equator_app(healthy)
  app.shows_pins = false
  frame = drawn(app, 12, 1)
  expect frame.text().trim_end() == " 76  50  28" and frame.cursor == (4, 0)
}

test "on a crowded map, only the broken stations are marked" {
  var app = App.new(demo.network(), at("09:00:00"))
  for line in demo.heartbeat_lines(app.network, 0s, app.now) {
    app.heartbeats.read_line(line, app.network, app.now)
  }

  app.refresh(app.now)
  expect drawn(app, 39, 13).text().contains("▲")
  crowded = drawn(app, 13, 13).text()
  expect crowded.contains("!") and crowded.contains("×") and not crowded.contains("▲")
}

// Each of the sample's stations is silent, or has a delay of up to 15 seconds.
type Seconds = Int where 0 <= it <= 15
type Delays = [Seconds?; 25]

// The sample network with no pins, on a grid that isn't square, so that rows can't pass for
// columns.
fn coast(delays: Delays, shows_loss: Bool, take network: Network = sample()) -> App {
  (network.grid.columns, network.grid.rows) = (6, 4)
  var app = App.new(network, at("09:00:00"))
  for station, delay in delays {
    seconds = delay else continue
    app.heartbeats.read_line(
      "{app.now} {app.network.stations[station].code} {seconds}",
      app.network,
      app.now,
    )
  }

  app.refresh(app.now)
  app.shows_pins = false
  if shows_loss { app.toggle_layer() }
  app
}

// The figure for a block of the coast's places, or none if one of them is uncovered.
fn worst_in(app: App, left: Int, top: Int, width: Int, height: Int) -> Int? {
  var figures = List<Int>()
  for place, outlook in app.board.map {
    if not (left <= place % 6 < left + width and top <= place / 6 < top + height) { continue }
    :lead(millis) = outlook.warning else return none
    figures.push(if app.layer is :loss { outlook.healthy.millis() - millis } else { millis })
  }

  if app.layer is :loss { figures.max() } else { figures.min() }
}

table expected_mark(layer: Layer, millis: Int) -> Str {
  :warning | 0               => "#"
  :warning | 1..=4999        => "*"
  :warning | 5000..=9999     => "="
  :warning | 10_000..=19_999 => ":"
  :warning | 20_000..=39_999 => "."
  :warning | _               => " "
  :loss    | 0               => " "
  :loss    | 1..=999         => "."
  :loss    | 1000..=1999     => ":"
  :loss    | 2000..=3999     => "="
  :loss    | 4000..=7999     => "*"
  :loss    | _               => "#"
}

test "each band starts where its label says, and has a color of its own" {
  layer = each(Layer.all)
  for millis in 0..=41_000 {
    expect band_of(millis, layer).mark == expected_mark(layer, millis)
  }

  for band in bands_of(layer)[2..] { expect band.label == "{band.from / 1000}+" }
  expect Set.of(bands_of(layer).map(band => band.color)).size == 6
}

fn cells(app: App, columns: Int, rows: Int) -> List<Text> {
  drawn(app, columns, rows).runs().map(row => row.map(run => run.text).join("").pad_end(columns))
}

test "each place's seconds are drawn where it is, rounded down" (delays: Delays, shows_loss: Bool) {
  app = coast(delays, shows_loss)
  for row, line in cells(app, 24, 4) {
    for column in 0..6 {
      expect line[column * 4..column * 4 + 4].trim() == match worst_in(app, column, row, 1, 1) {
        none => "////"
        some(0) if shows_loss => ""
        some(1..=999) => "<1"
        some(millis) => "{millis / 1000}"
      }
    }
  }
}

test "a small map marks the worst place in each block" (delays: Delays, shows_loss: Bool) {
  app = coast(delays, shows_loss)
  for (width, height) in [(1, 1), (2, 1), (1, 2), (3, 2), (6, 4)] {
    for y, line in cells(app, 6 / width, 4 / height) {
      for x in 0..6 / width {
        worst = worst_in(app, x * width, y * height, width, height)
        mark = if worst is some(millis) { expected_mark(app.layer, millis) } else { "/" }
        expect line[x..=x] == mark
      }
    }
  }
}

test "the cursor is drawn at the place that it describes" {
  var app = coast([0; 25], false)
  app.move_cursor(-9, -9)
  app.move_cursor(4, 1)
  expect app.cursor_place() == 10 and drawn(app, 24, 4).cursor == (16, 1)
}

test "a station near the top of the grid is marked on the top row" {
  var network = equator()
  network.stations[2].latitude = 0.4
  var app = App.new(network, at("09:00:00"))
  hear(edit app, "09:00:00", ["AAA 1", "BBB 1", "CCC 4", "DDD 1"])
  expect top_row(app, 33).contains("!CCC")
}

test "where two broken stations share a cell, the one to repair first is shown" {
  app = equator_app(["BBB 1.5", "CCC 1", "DDD 1"])
  expect app.station_order() == [0, 1, 2, 3] and drawn(app, 3, 1).text().starts_with("×")
}

// A blank is the legend's mark for the best band: a warning of 40 s or more, or nothing lost.
test "a tile whose number is under a pin doesn't pass for the best, without color" {
  var app = equator_app(healthy)
  app.change_city(1)
  settle(edit app)
  expect app.board.map[1].warning == :lead(10_000)
  expect drawn(app, 21, 1).text() == "###▲AAAr::▲:::...▲..."
}

// The text of a block of cells, without the pins.
fn text_between_pins(frame: Frame, left: Int, top: Int, width: Int, height: Int) -> Text {
  pin_styles = [city_style, on_time_style, late_style, silent_style]
  var text = ""
  for runs in frame.runs()[top..top + height] {
    row = runs.flat_map(run => run.text.char_list().map(char => (char, run.style)))
    for (char, style) in row[left..left + width] {
      if not pin_styles.has(style) { text.push_char(char) }
    }
  }

  text
}

test "whatever shows of a tile is its whole number or its mark" (delays: Delays, shows_loss: Bool) {
  var app = coast(delays, shows_loss)
  app.shows_pins = true
  for (width, height) in [(2, 1), (3, 1), (4, 1), (6, 3)] {
    frame = drawn(app, 6 * width, 4 * height)
    for place in 0..24 {
      (x, y) = (place % 6, place / 6)
      text = text_between_pins(frame, x * width, y * height, width, height)
      if worst_in(app, x, y, 1, 1) is some(millis) {
        number = if millis is 1..=999 { "<1" } else { "{millis / 1000}" }
        expect text.trim() == number or text == expected_mark(app.layer, millis).repeat(text.size)
      } else {
        expect text == "/".repeat(text.size)
      }
    }
  }
}

test "a station's code doesn't put a number on an uncovered place" {
  app = App.new(sample([("NOOK", "31")]), at("09:00:00"))
  keys = each("", "m")
  expect Screen(app, keys).text().contains("│ 1 31 silent")
  expect Screen(app, keys).text().contains("31 never heard")
  map = Screen(app, keys).map()
  expect numbers_in(map).is_empty() and not map.contains("<")
  expect map.contains("×station")
}

test "a code with a digit in it doesn't run into the tiles' numbers" {
  app = hearing_all_but(sample([("NOOK", "K04")]), ["K04"])
  map = Screen(app).map()
  expect not map.contains("K04") and Screen(app).text().contains("K04 never heard")

  row = map.lines().find_where(line => line.contains("×station")) else panic("it has no label")
  expect numbers_in(Screen(app, "s").map().lines()[row]) == "0 0 0 0 <1 7 15 20 27 31 40 48 51"
  expect numbers_in(map.lines()[row]) == "0 0 0 0 <1 7 31 40 48 51"
}

test "a city's name doesn't run into the tiles' numbers" {
  app = hearing_all_but(sample([("Port Alder", "District 9")]), [])
  expect not Screen(app).map().contains("District")
  expect Screen(app).map().contains("■city") and Screen(app).map().contains("▲ALDR")
  expect Screen(app).text().contains("Seconds of warning for District 9")
  expect Screen(app, "c").map().contains("■Cedar Falls")
}

test "a digit of another script doesn't put a number on an uncovered place" {
  (name, pin) =
    each(("２３", "■city"), ("東京２３区", "■city"), ("Area ٣", "■city"), ("東京", "■東京"))
  var network = zoned()
  network.cities[0].name = name
  app = App.new(network, at("09:00:00"))
  keys = each("", "m")
  map = Screen(app, keys).map()
  expect map.contains(pin) and not map.chars.any(char => unicode.is_digit(char))
  expect Screen(app, keys).titles().contains(name)
}

test "a numeral that isn't a decimal digit doesn't keep a name off the map" {
  name = each("三沢", "Area Ⅻ")
  var network = zoned()
  network.cities[0].name = name
  expect Screen(hearing_all_but(network, [])).map().contains("■{name}")
}

test "a name that ends in < doesn't turn a second into less than one" {
  app = hearing_all_but(sample([("ALDR", "ALDER<")]), [])
  expect Screen(app, "s").map().contains(" 0  0  0  0  1  9 ")
  expect Screen(app).map().contains("▲ALDER<") and not Screen(app).map().contains("ALDER<1")
}

// What names are made of: letters, all that a figure has, and characters that aren't one cell wide.
table Piece | in_code: Str | in_city: Str {
  letter    | "A"          | "A"
  zero      | "0"          | "0"
  nine      | "9"          | "9"
  wide_two  | "2"          | "２"
  arabic    | "3"          | "\u{663}"
  math_bold | "7"          | "\u{1d7d5}"
  less_than | "<"          | "<"
  gap       | "."          | " "
  wide      | "W"          | "港"
  unseen    | "_"          | "\u{200e}"
  tab       | "-"          | "\t"
}

type Name = List<Piece> where 1 <= it.size <= 12
type Columns = Int where 1 <= it <= 60
type Rows = Int where 1 <= it <= 9

// Returns the first place of the tile that has this cell, and how many places it has.
fn block_at(axis: Axis, cell: Int) -> (Int, Int) {
  var tile = 0
  while axis.first_cell(tile + 1) <= cell { tile += 1 }
  (axis.first_place(tile), axis.first_place(tile + 1) - axis.first_place(tile))
}

test "every number on the map is its tile's own figure, whatever the names" (
  delays: Delays,
  shows_loss: Bool,
  name: Name,
  station: u8,
  columns: Columns,
  rows: Rows,
) {
  var network = sample([("Port Alder", name.map(piece => piece.in_city).join(""))])
  network.stations[station % 25].code = name.map(piece => piece.in_code).join("")
  var app = coast(delays, shows_loss, network)
  app.shows_pins = true
  select_station(edit app, station % 25)
  (across, down) = (Axis.fit(6, columns), Axis.fit(4, rows))
  for row, line in drawn(app, columns, rows).text().lines() {
    for (column, number) in numbers_along(line) {
      (left, width) = block_at(across, column - (columns - across.cells) / 2)
      (top, height) = block_at(down, row - (rows - down.cells) / 2)
      expect number == match worst_in(app, left, top, width, height) {
        none => "no number"
        some(1..=999) => "<1"
        some(millis) => "{millis / 1000}"
      }
    }
  }
}

// Says whether each cell is faded, row by row.
fn fading(app: App, columns: Int, rows: Int) -> List<Bool> {
  runs = drawn(app, columns, rows).runs().flat_map(row => row)
  runs.flat_map(run => run.text.char_list().map(_ => run.style.dim))
}

test "the tiles that don't count for the chosen city are faded" {
  var app = hearing_all_but(zoned(), ["DUNE", "MILL", "YEW"])
  app.shows_pins = false
  (scope_step, city, counted) = each((0, 0, 44), (2, 3, 0), (-1, 0, 169))
  app.change_scope(scope_step)
  app.change_city(city)
  settle(edit app)
  expect fading(app, 13, 13).count(is_faded => is_faded) == 169 - counted
}

test "a tile is faded only if none of its places counts" {
  var app = coast([0; 25], each(false, true), zoned())
  app.change_city(each(0..4))
  settle(edit app)
  for (width, height) in [(1, 1), (2, 1), (3, 2), (6, 4)] {
    var expected = List.filled(24 / (width * height), true)
    for place, outlook in app.board.map {
      if outlook.counts() {
        expected[place / 6 / height * (6 / width) + place % 6 / width] = false
      }
    }

    shown = fading(app, 6 / width, 4 / height)
    expect shown == expected
  }
}

test "fading keeps every figure and uncovered mark" (
  delays: Delays,
  shows_loss: Bool,
  columns: Columns,
  rows: Rows,
) {
  expect drawn(coast(delays, shows_loss, zoned()), columns, rows).text()
    == drawn(coast(delays, shows_loss), columns, rows).text()
}

test "the legend explains fading, and still leaves a row for each of the sample's" {
  keys = each("s", "sm", "sZ")
  expect Screen(three_silent(), keys)
    .last_legend_row()
    .contains("faded  doesn't count for this city")
  expect Screen(three_silent(), keys).map().lines()[..13]
    == Screen(three_silent(sample()), keys).map().lines()[1..14]
  expect not Screen(three_silent(sample())).text().contains("faded")
}

// Draws the map and its legend.
import unicode
import extra/term_ui as ui
import extra/tui { Frame, Run, Style }
import ./app { App }
import ./earth { Grid, Point }
import ./forecast { Outlook }
import ./health { Status }
import ./tiles { Axis, Layer }

// A range of readings, which starts at `from` milliseconds. Its mark stands in for the number where
// a tile has no room for one, so the map can be read without color.
data Band { from: Int, label: Str, color: u8, mark: Str }

const warning_bands = [
  Band { from: 0, label: "0s", color: 167, mark: "#" },
  Band { from: 1, label: "<5", color: 215, mark: "*" },
  Band { from: 5000, label: "5+", color: 228, mark: "=" },
  Band { from: 10_000, label: "10+", color: 150, mark: ":" },
  Band { from: 20_000, label: "20+", color: 73, mark: "." },
  Band { from: 40_000, label: "40+", color: 68, mark: " " },
]

const loss_bands = [
  Band { from: 0, label: "0s", color: 151, mark: " " },
  Band { from: 1, label: "<1", color: 230, mark: "." },
  Band { from: 1000, label: "1+", color: 228, mark: ":" },
  Band { from: 2000, label: "2+", color: 215, mark: "=" },
  Band { from: 4000, label: "4+", color: 209, mark: "*" },
  Band { from: 8000, label: "8+", color: 167, mark: "#" },
]

const uncovered_mark = "/"
const uncovered_style = Style { color: :numbered(244), background: :numbered(236) }
const cursor_style = Style { color: :numbered(213), background: :numbered(16), reverse: true }
const city_style = Style { color: :numbered(16), background: :numbered(231) }

table bands_of(layer: Layer) -> [Band; 6] {
  :warning => warning_bands
  :loss    => loss_bands
}

fn band_of(millis: Int, layer: Layer) -> Band {
  proved require millis >= 0
  claim never panics

  bands_of(layer).last_where(band => band.from <= millis) else panic("it's negative")
}

fn Band.style(self) -> Style {
  Style { color: :numbered(234), background: :numbered(@color) }
}

// A faded tile is dark, and its color moves to its text. It's dim too, for terminals without color.
fn faded(color: tui.Color) -> Style { Style { color, background: :numbered(233), dim: true } }

// Text that's drawn over the tiles, on one row.
data Marker { column: Int, row: Int, text: Text, style: Style }

// A number would read as another if it were partly hidden, or came straight after a name's "<".
fn Marker.garbles(self, number: Marker) -> Bool {
  if @row != number.row or @column >= number.column + number.text.size { return false }
  end = @column + tui.display_width(@text)
  number.column < end or (number.column == end and @text.contains("<"))
}

data Layout { across: Axis, down: Axis }

// A blank has to be left between one tile's number and the next.
fn Layout.has_room_for(self, number: Str) -> Bool {
  max(number.size, 2) < @across.cells / @across.tiles
}

fn Layout.has_cursor(self, app: App, x: Size, y: Size) -> Bool {
  x == @across.tile_of(app.cursor.0) and y == @down.tile_of(app.cursor.1)
}

pub fn show(app: App) {
  subject = if app.layer is :warning { "Seconds of warning for" } else { "Seconds lost by" }
  ui.panel("{subject} {app.city().name}", width: :fill, height: :fill, () => {
    ui.canvas((edit frame) => draw(edit frame, app))
    legend(app.layer)

    // This stays when the whole grid is chosen, so that the map keeps its size.
    if app.network.zones is not none { fading_legend(app.layer) }
  })
}

fn legend(layer: Layer) {
  scale =
    bands_of(layer).map(band => Run { text: "{band.mark} {band.label} ", style: band.style() })
  ui.styled_text(scale, wraps: false, align: :center)
  key: List<Run> = [
    Run { text: uncovered_mark, style: uncovered_style },
    Run { text: " uncovered ▲ ok ! late × silent ■ city" },
  ]
  ui.styled_text(key, wraps: false, align: :center)
}

fn fading_legend(layer: Layer) {
  key: List<Run> = [
    Run { text: " faded ", style: faded(bands_of(layer)[2].style().background) },
    Run { text: " doesn't count for this city" },
  ]
  ui.styled_text(key, wraps: false, align: :center)
}

fn draw(edit frame: Frame, app: App) {
  if frame.columns == 0 or frame.rows == 0 { return }
  grid = app.network.grid
  layout = Layout {
    across: Axis.fit(grid.columns, frame.columns),
    down: Axis.fit(grid.rows, frame.rows),
  }

  markers = pins_of(app, layout).filter_map(pin => pin.marker(grid, layout))
  var map = Frame.new((layout.across.cells, layout.down.cells))
  for y in 0..layout.down.tiles {
    for x in 0..layout.across.tiles { draw_tile(edit map, app, layout, x, y, markers) }
  }

  for marker in markers {
    map.put(marker.column, marker.row, marker.text, marker.style)
  }

  left = (frame.columns - map.columns) / 2
  top = (frame.rows - map.rows) / 2
  frame.put_frame(left, top, map)

  // The terminal's own cursor shows even where a marker covers the highlighted tile.
  frame.cursor = (
    left + layout.across.first_cell(layout.across.tile_of(app.cursor.0)),
    top + layout.down.middle_cell(layout.down.tile_of(app.cursor.1)),
  )
}

fn places_in(app: App, layout: Layout, x: Size, y: Size) -> List<Outlook> {
  // No place in the tile's block is left out, and nothing is made up.
  claim every row in layout.down.first_place(y)..layout.down.first_place(y + 1) {
    every column in layout.across.first_place(x)..layout.across.first_place(x + 1) {
      app.board.map.get(row * app.network.grid.columns + column) is some(place)
        and result.has(place)
    }
  }

  claim every place in result { app.board.map.has(place) }

  var places = List<Outlook>()
  for row in layout.down.first_place(y)..layout.down.first_place(y + 1) {
    for column in layout.across.first_place(x)..layout.across.first_place(x + 1) {
      places.push(app.board.map[app.network.grid.place_at(column, row)])
    }
  }

  places
}

fn draw_tile(edit map: Frame, app: App, layout: Layout, x: Size, y: Size, markers: [Marker]) {
  left = layout.across.first_cell(x)
  width = layout.across.first_cell(x + 1) - left
  var mark = uncovered_mark, style = uncovered_style
  places = places_in(app, layout, x, y)
  reading = tiles.reading(places, app.layer)
  if reading is some(millis) {
    band = band_of(millis, app.layer)
    (mark, style) = (band.mark, band.style())
  }

  is_faded = not places.any(place => place.counts())
  if is_faded {
    style = faded(if reading is none { style.color } else { style.background })
  }

  if layout.has_cursor(app, x, y) { style = Style { ..cursor_style, dim: is_faded } }
  text = if reading is some(millis) { number_text(millis, app.layer) } else { "" }
  number = Marker {
    column: left + (width - text.size + 1) / 2,
    row: layout.down.middle_cell(y),
    text,
    style,
  }

  // The mark stands in for a number that can't be shown as it is.
  shows_number = not number.text.is_empty()
    and layout.has_room_for(number.text)
    and not markers.any(marker => marker.garbles(number))
  for row in layout.down.first_cell(y)..layout.down.first_cell(y + 1) {
    map.put(left, row, (if shows_number { " " } else { mark }).repeat(width), style)
  }

  if shows_number { map.put(number.column, number.row, number.text, style) }
}

// Whole seconds, rounded down. Places that have lost nothing are left blank, so the others stand
// out.
fn number_text(millis: Int, layer: Layer) -> Text {
  if millis == 0 and layer is :loss { return "" }
  if 0 < millis < 1000 { "<1" } else { "{millis / 1000}" }
}

const on_time_style = Style { color: :numbered(120), background: :numbered(22) }
const late_style = Style { color: :numbered(226), background: :numbered(16), bold: true }
const silent_style = Style { color: :numbered(231), background: :numbered(124), bold: true }

pub table station_mark(status: Status) -> Run {
  :on_time => Run { text: "▲", style: on_time_style }
  :late(_) => Run { text: "!", style: late_style }
  :silent  => Run { text: "×", style: silent_style }
}

// Something that's marked on the map, with the name to write beside it.
type Pin { point: Point, mark: Run, name: Text = "" }
  // The only digits on the map are the tiles' own figures.
  claim not @name.char_list().any(char => unicode.is_digit(char))

fn station_pin(app: App, station: Size) -> Pin {
  Pin {
    point: app.network.stations[station].point(),
    mark: station_mark(app.vaults[station].status),
  }
}

// A digit in a name would pass for a tile's figure, so the pin just says what kind of thing it is.
fn label(name: Str, kind: Str) -> Text {
  if name.char_list().any(char => unicode.is_digit(char)) { kind } else { name }
}

// Later pins cover earlier ones, so nothing hides a broken station but one that matters more.
fn pins_of(app: App, layout: Layout) -> List<Pin> {
  var pins = List<Pin>()
  if not app.shows_pins { return pins }

  // The working stations of a large network would bury the map.
  is_crowded = app.vaults.size > max(layout.across.cells * layout.down.cells / 10, 10)
  for station, vault in app.vaults {
    if vault.status is :on_time and not is_crowded { pins.push(station_pin(app, station)) }
  }

  city_mark = Run { text: "■", style: city_style }
  for city in app.network.cities { pins.push(Pin { point: city.point(), mark: city_mark }) }
  pins.push(Pin {
    point: app.city().point(),
    mark: city_mark,
    name: label(app.city().name, "city"),
  })

  selected = app.selected_station()
  code = app.network.stations[selected].code
  pins.push(Pin { ..station_pin(app, selected), name: label(code, "station") })
  for repair in reverse app.board.repairs { pins.push(station_pin(app, repair.station)) }
  pins
}

// Returns none for a pin that's off the map. Its name goes on the left if the right has no room.
fn Pin.marker(self, grid: Grid, layout: Layout) -> Marker? {
  (across, down) = try grid.locate(@point)
  column = layout.across.cell_at(across)
  row = layout.down.cell_at(down)
  width = tui.display_width(@name)
  if column + width < layout.across.cells or column < width {
    Marker { column, row, text: @mark.text + @name, style: @mark.style }
  } else {
    Marker { column: column - width, row, text: @name + @mark.text, style: @mark.style }
  }
}

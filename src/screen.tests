// Runs the view with no terminal, and reads back what it shows.
import unicode
import extra/term_ui as ui
import extra/tui { Frame }
import ./app { App }
import ./fixtures
import ./view

// What a terminal sends for each of these keys.
pub const up = "\x1b[A"
pub const down = "\x1b[B"
pub const right = "\x1b[C"
pub const left = "\x1b[D"
pub const shift_up = "\x1b[1;2A"
pub const shift_down = "\x1b[1;2B"
pub const shift_right = "\x1b[1;2C"
pub const shift_left = "\x1b[1;2D"
pub const page_up = "\x1b[5~"
pub const page_down = "\x1b[6~"
pub const home = "\x1b[H"
pub const end_key = "\x1b[F"
pub const escape = "\x1b"

// A screen stays open, so its tables keep their scroll positions from one step to the next.
pub data Screen { app: App, session: ui.Session, frame: Frame }

// Opens a screen, and presses these keys.
pub fn Screen.new(take app: App, keys: Str = "", size: (Int, Int) = (80, 24)) -> Screen {
  var screen = Screen { app, session: ui.Session.new(size), frame: Frame.new(size) }
  screen.press(keys)
  screen
}

// Goes on to the first frame that isn't behind the keys.
pub fn Screen.redraw(edit self) {
  loop {
    @frame =
      @session.render((edit provider) => with ui.View = edit provider { view.show(edit @app) })

    if not @app.is_behind() { return }
    @app.refresh(@app.now)
  }
}

pub fn Screen.press(edit self, keys: Str) {
  @session.send_keys(keys)
  @redraw()
}

pub fn Screen.hear(edit self, time_of_day: Str, heard: [Str]) {
  fixtures.hear(edit @app, time_of_day, heard)
  @redraw()
}

pub fn Screen.hear_all_but(edit self, time_of_day: Str, unusual: [Str]) {
  fixtures.hear_all_but(edit @app, time_of_day, unusual)
  @redraw()
}

pub fn Screen.lines(self) -> List<Text> { @frame.text().lines().map(line => Text(line)) }

fn single_spaced(text: Str) -> Text { text.words().list().join(" ") }

// The whole screen, with each run of blanks as one space.
pub fn Screen.text(self) -> Text { single_spaced(@frame.text()) }

pub fn Screen.header(self) -> Text { @lines()[0] }

// The line that has the titles of the map and the cities.
pub fn Screen.titles(self) -> Text { @lines()[1] }

// The lines under the panels, from the top down.
pub data Footer { place: Text, station: Text, notice: Text, keys: Text }

pub fn Screen.footer(self) -> Footer {
  lines = @lines()
  [place, station, notice, keys] = lines[@frame.rows - 4..] else panic("a line is missing")
  Footer { place, station, notice, keys }
}

// The code that the selected station's line begins with.
pub fn Screen.selected(self) -> Text { @footer().station.cut(' ').0 }

// The rows inside the map's panel, which end with its legend.
fn Screen.map_panel(self) -> List<Text> {
  @lines().filter(line => line.starts_with("│")).map(line => Text(line.split_text("│").list()[1]))
}

// The map's tiles and pins, without its legend.
pub fn Screen.map(self) -> Text {
  rows = @map_panel()
  legend_rows = if @app.network.zones is none { 2 } else { 3 }
  rows[..rows.size - legend_rows].join("\n")
}

pub fn Screen.last_legend_row(self) -> Text { @map_panel().last() else panic("there's no map") }

// The numbers that a reader would see in a line, each with the column where it starts.
pub fn numbers_along(line: Str) -> List<(Int, Text)> {
  var numbers = List<(Int, Text)>(), before = ""
  for char in line.chars {
    if unicode.is_digit(char) {
      column = tui.display_width(before)
      if before.bytes.last() is some('0'..='9') {
        numbers[numbers.size - 1].1.push_char(char)
      } else {
        numbers.push(
          if before.ends_with("<") { (column - 1, "<{char}") } else { (column, "{char}") }
        )
      }
    }

    before.push_char(char)
  }

  numbers
}

// The numbers in these lines of the map, with a space between them.
pub fn numbers_in(map: Str) -> Text {
  map.lines().flat_map(line => numbers_along(line)).map(((_, number)) => number).join(" ")
}

// The words of each row of the table that has this heading, without its scroll bar.
fn Screen.rows_under(self, heading: Str) -> List<Text> {
  lines = @lines()
  top = lines.find_where(line => line.contains(heading)) else panic("there's no such table")
  var rows = List<Text>()
  for line in lines[top + 1..] {
    [_, _map, _, row, _] = line.split_text("│").list() else break
    rows.push(single_spaced(row.replace("┃", "")))
  }

  rows
}

pub fn Screen.city_rows(self) -> List<Text> { @rows_under("Worst") }

// Returns what the cities' table says after a city's name.
pub fn Screen.figures_for(self, city: Str) -> Text {
  rows = @city_rows()
  row = rows.first_where(it => it.starts_with(city)) else panic("it isn't in the table")
  row.trim_prefix(city).trim()
}

pub fn Screen.repair_rows(self) -> List<Text> { @rows_under("Regains") }

// The first three rows of the repair list, without their ranks and states.
pub fn Screen.top_repairs(self) -> Text {
  @repair_rows()[..3].map(row => row[2..].replace(" silent", "")).join(", ")
}

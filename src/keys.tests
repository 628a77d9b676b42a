import ./fixtures { at, hearing_all_but, sample, three_silent, two_late, zoned }
import ./screen {
  Screen, down, end_key, escape, home, left, page_down, page_up, shift_down, shift_left,
  shift_right, shift_up, up,
}

const every_key =
  "c C a z Z x u j k m ? {escape} {page_down} {home} {end_key} {left}".words().map(key => Text(key))

type KeyNumber = Int where 0 <= it < 16
type KeyNumbers = List<KeyNumber> where it.size <= 16

// The sample has several rows, and more than two cities.
fn coast() -> App { App.new(sample(), at("09:00:00")) }

// Returns a click on the last row that has this text, in the tables.
fn Screen.click_on(self, text: Str) -> Text {
  row = @lines().find_last_where(line => line.contains(text)) else panic("it isn't on the screen")
  "\x1b[<0;50;{row + 1}M\x1b[<0;50;{row + 1}m"
}

test "Up goes north, and C goes back a city" {
  expect Screen(coast()).text().contains("At 44.60°N 122.50°W")
  expect Screen(coast(), up).text().contains("At 44.83°N 122.50°W")
  expect Screen(coast(), down).text().contains("At 44.37°N 122.50°W")
  expect Screen(coast(), "C").text().contains("Repairs for Kiln Ridge")
}

test "Down moves the cursor, and not a table's selection" {
  expect Screen(two_late(), down).text() == Screen(two_late()).text()
}

test "Page Down moves through the stations" {
  expect Screen(two_late(), page_down).text() == Screen(two_late(), "jjj").text()
}

test "s hides the pins, and Page Up goes back" {
  expect Screen(two_late()).text().contains("!BBB")
  expect not Screen(two_late(), "s").text().contains("!BBB")
  expect Screen(two_late(), "jjj{page_up}").text() == Screen(two_late()).text()
}

test "the page keys move the selection, Shift and an arrow the cursor, and Home and End the city" {
  var screen = Screen(hearing_all_but(zoned(), []))
  for (key, code) in [
    (page_down, "KELP"),
    (page_down, "UTE"),
    (page_down, "ZINC"),
    (page_up, "OPAL"),
  ] {
    screen.press(key)
    expect screen.selected() == code
  }

  screen.press(shift_left + shift_up)
  expect screen.footer().place.starts_with("At 45.98°N 124.44°W: 22.5s of warning")
  screen.press(shift_right + shift_down)
  expect screen.footer().place.starts_with("At 43.68°N 121.21°W: 44.9s of warning")

  for (key, city) in [(end_key, "Kiln Ridge"), (home, "Port Alder")] {
    screen.press(key)
    expect screen.titles().contains("warning for {city}") and screen.selected() == "OPAL"
  }
}

test "a click chooses a city or a station" {
  expect Screen(coast(), "c" + Screen(coast()).click_on("Marrow Bay")).text()
    == Screen(coast(), "cc").text()
  expect Screen(two_late(), Screen(two_late()).click_on("DDD")).text()
    == Screen(two_late(), "j").text()
}

test "x shows what losing a station would cost, and says that it's pretending" {
  shown = Screen(two_late(), "jx").text()
  expect shown.contains("1 DDD what if off 9.33s 28.0s") and shown.contains("Far 38.6s")
  expect shown.contains("WHAT IF: 1 off. Press u to undo.")
  expect Screen(two_late(), each("jxx", "jxu")).text() == Screen(two_late(), "j").text()
}

test "? opens the help, which fits a small terminal, and closes it" {
  shown = Screen(two_late(), "?").text()
  expect shown.contains("Each tile is a place") and shown.contains("stop pretending for every")
  expect Screen(two_late(), each("??", "?{escape}")).text() == Screen(two_late()).text()
}

test "the keys and every line of the help fit a small terminal" {
  expect Screen(three_silent()).footer().keys.contains("z zone")
  expect Screen(three_silent()).footer().keys.ends_with("q quit")
  shown = Screen(three_silent(), "?").lines()
  for line in help.lines() { expect shown.any(row => row.contains(line)) }
  expect shown.any(row => row.contains("│ escape close  q quit"))
}

test "the help explains Escape, and leaves the counts in sight" {
  screen = Screen(three_silent(), "?")
  expect screen.lines().any(row => row.contains("Escape") and row.contains("first row"))
  expect screen.header().contains("22 on time  0 late  3 silent")
}

test "keys that arrive together do just what they'd do one at a time" (numbers: KeyNumbers) {
  var slow = Screen(three_silent()), quick = Screen(three_silent())
  for number in numbers {
    slow.press(every_key[number])
    quick.session.send_keys(every_key[number])
  }

  quick.redraw()
  expect Screen(quick.app, size: (80, 50)).lines() == Screen(slow.app, size: (80, 50)).lines()
}

test "any keys and clicks work on a screen of any size" (columns: u8, rows: u8, choices: List<u8>) {
  var screen = Screen(two_late(), size: (Int(columns), Int(rows) / 4))
  for choice in choices.first_items(20) {
    events = screen.session.active_events()
    screen.session.send_event(events[choice % events.size])
    screen.redraw()
    expect screen.app.station_order().sorted() == [0, 1, 2, 3]
  }
}

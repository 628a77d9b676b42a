// What each key does, and the help that explains them.
import extra/term_ui as ui
import extra/tui { Key }
import ./app { App }

const arrows: [(Key, Int, Int); 4] = [(:left, -1, 0), (:right, 1, 0), (:up, 0, -1), (:down, 0, 1)]

// With any more lines, the dialog would hide the stations' counts on a screen of 24 rows.
const help = """
  Each tile is a place where an earthquake might start. A hatched one is
  uncovered: too few working stations are in range to raise an alert.
  A faded one doesn't count: no chosen zone's quake there harms the city.
  Warning   the city's average by likelihood, with uncovered as nothing
  Lost      how much less that is than with every station on time
  Worst     the most that the city has lost at any place that counts
  Regains   what that one repair would add to the average
  Up to     the most that it would add at any place that counts

  arrows    move over the map, ten places at a time with Shift
  c C       next or previous city
  j k       next or previous station, or ten with Page Down and Page Up
  Escape    close this, or else go back to following the first row
  m         map the warning, or the seconds lost
  s         hide or show the stations and cities on the map
  a         rank repairs for all cities by population, or the chosen one
  z Z       next or previous of all zones, each zone and the whole grid
  x         pretend that the selected station is silent, or stop
  u         stop pretending for every station
  """

pub fn handle(edit app: App) {
  for (key, east, south) in arrows {
    if ui.is_pressed(key) { app.move_cursor(east, south) }
    if ui.is_pressed(key, mods: :shift) { app.move_cursor(east * 10, south * 10) }
  }

  if ui.is_pressed(:char('c'), help: "city") { app.change_city(1) }
  if ui.is_pressed(:char('C')) { app.change_city(-1) }
  if ui.is_pressed(:char('j'), help: "station") { app.select(:rows_down(1)) }
  if ui.is_pressed(:char('k')) { app.select(:rows_down(-1)) }
  if ui.is_pressed(:page_down) { app.select(:rows_down(10)) }
  if ui.is_pressed(:page_up) { app.select(:rows_down(-10)) }
  if ui.is_pressed(:escape) { app.select(:follow_first_row) }
  if ui.is_pressed(:char('m'), help: "map") { app.toggle_layer() }
  if ui.is_pressed(:char('s')) { app.shows_pins = not app.shows_pins }
  if ui.is_pressed(:char('a'), help: "all cities") { app.toggle_ranking() }
  if app.network.zones is not none {
    if ui.is_pressed(:char('z'), help: "zone") { app.change_scope(1) }
    if ui.is_pressed(:char('Z')) { app.change_scope(-1) }
  }

  if ui.is_pressed(:char('x'), help: "what if off") { app.toggle_selected() }
  if ui.is_pressed(:char('u')) { app.stop_pretending() }
  if ui.is_pressed(:char('?'), help: "help") { app.shows_help = true }
  if ui.is_pressed(:char('q'), help: "quit") { ui.quit() }
}

pub fn show_help(edit app: App) {
  ui.dialog("help", "Reading the screen", width: :fixed(76), () => {
    ui.text(help)
    if ui.is_pressed(:escape, help: "close") or ui.is_pressed(:char('?')) { app.shows_help = false }
    if ui.is_pressed(:char('q'), help: "quit") { ui.quit() }
    ui.key_help()
  })
}

// What the screen shows, and what each key does.
import extra/term_ui as ui
import extra/tui { Key, Run, Style }
import ./app { App }
import ./board { Board }
import ./city_table
import ./health { Status }
import ./keys
import ./map_view
import ./status_lines { status_style }
import ./wording { average_text, brief_delay, roughly, seconds, warning_text }

// The tables need this many columns, and the map gets most of what's left.
const table_width = 39

// The repair table's border, its scroll bar and the blanks between its five columns.
const repair_table_margins = 7

const on_spare = "on spare"
const spare_down = "spare down"

// This runs again after every key or timer, so the state may only change inside a handler.
pub fn show(edit app: App) {
  // The figures can take seconds, and any number of keys can come between two frames. So no key or
  // click works them out.
  claim Board.of never called

  // The keys come before the tables, which would otherwise take the arrows.
  keys.handle(edit app)
  status_lines.show_header(app)
  ui.with_size((columns, _) => ui.row(() => {
    map_view.show(app)
    width = max(columns / 3, min(columns / 2, table_width))
    ui.column(width: :fixed(width), () => {
      city_table.show(edit app, width)
      repair_table(edit app, width)
    })
  }))

  status_lines.show_footer(app)
  if app.shows_help { keys.show_help(edit app) }
}

// How wide the repair table's columns may be. The state gets what the others leave.
data RepairWidths { rank: Size, code: Size, regains: Size, up_to: Size }

// The seconds have all the room that they need. Long codes give way to the states, as far as they
// can.
fn RepairWidths.fit(app: App, order: [Size], width: Size) -> RepairWidths {
  rank = widest_cell(app, order, 0, at_least: 1)
  state = widest_cell(app, order, 2, at_least: 5)
  regains = widest_cell(app, order, 3, at_least: 7)
  var up_to = widest_cell(app, order, 4, at_least: 6)
  room = width - repair_table_margins - rank - state - regains - up_to
  var code = max(room, "Code".size)
  for station in app.network.stations { code = max(code, wording.least_width(station.code)) }

  // If the states are still short of room, they get the spare blank between the last two headings.
  if code > room { up_to = widest_cell(app, order, 4, at_least: "Up to".size) }
  RepairWidths { rank, code, regains, up_to }
}

fn widest_cell(app: App, order: [Size], column: Size, at_least: Size) -> Size {
  var widest = at_least
  for row, station in order {
    widest = max(widest, station_cell(app, row, station, column).size)
  }

  widest
}

fn RepairWidths.columns(self) -> [ui.TableColumn; 5] {
  [
    ui.TableColumn { title: "#", width: :at_most(@rank), align: :right },
    ui.TableColumn { title: "Code", width: :at_most(@code) },
    ui.TableColumn { title: "State" },
    ui.TableColumn { title: "Regains", width: :fixed(@regains), align: :right },
    ui.TableColumn { title: "Up to", width: :fixed(@up_to), align: :right },
  ]
}

fn repair_table(edit app: App, width: Size) {
  order = app.station_order()
  selected = app.selected_row()
  widths = RepairWidths.fit(app, order, width)
  columns = widths.columns()
  ui.panel("Repairs for {ranked_for(app)}", () => {
    clicked = ui.table_list(
      "stations",
      columns,
      order.size,
      selected,
      takes_focus: false,
      (row, column) => {
        station = order[row]
        text = station_cell(app, row, station, column)
        match column {
          1 => ui.label(wording.shortened_code(text, widths.code))
          2 => state_label(text, app.statuses[station], is_selected: row == selected)
          else => ui.label(text, align: columns[column].align)
        }
      },
    )
    if clicked != selected { app.select(:row(clicked)) }
  })
}

fn state_label(state: Str, status: Status, is_selected: Bool) {
  colored = status_style(if state == spare_down { :late(0) } else { status })
  style = if is_selected { Style {} } else { colored }
  ui.with_size(height: :fixed(1), (width, _) => {
    ui.label(fitted_state(state, status, width), style: style)
  })
}

// Part of a time would read as another. So where "late 14.0s" doesn't fit, the map's mark stands in
// for the word, and if that's not enough, the time is left out.
fn fitted_state(state: Str, status: Status, width: Size) -> Text {
  if state == on_spare and state.size > width { return "spare" }
  if state == spare_down and state.size > width { return "×spare" }
  if state.size <= width or not state.bytes.any(byte => byte.is_digit()) { return state }
  (word, some(time)) = state.cut(' ') else panic("a time comes after a word")
  if time.size < width { map_view.station_mark(status).text + time } else { word }
}

fn ranked_for(app: App) -> Text {
  if app.board.focus.ranks_for_all { "all cities" } else { app.city().name }
}

fn station_cell(app: App, row: Size, station: Size, column: Size) -> Text {
  if column == 1 { return app.network.stations[station].code }
  if column == 2 { return state_text(app, station) }
  repair = app.board.repairs.get(row) else return ""
  match column {
    0 => "{row + 1}"
    3 => average_text(app.board.average_gain(repair))
    else => seconds(repair.best_gain)
  }
}

fn state_text(app: App, station: Size) -> Text {
  if app.switched_off.has(station) { return "what if off" }
  match app.statuses[station] {
    :on_time if app.section_of(station) is :spare_down => spare_down
    :on_time => "on time"
    :late(delay) if delay < 100_000 => "late {seconds(delay)}"
    :late(delay) => "late {roughly(Duration.from_ms(delay))}"
    :silent if app.spares[station] is not :silent => on_spare
    :silent => if app.silence_of(station) is some(age) { "silent {roughly(age)}" } else { "silent" }
  }
}

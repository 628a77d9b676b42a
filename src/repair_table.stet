// The table of every station, which begins with the repairs.
import extra/term_ui as ui
import extra/tui { Style }
import ./app { App }
import ./station_state { State }
import ./wording { average_text, seconds }

table Column | title: Str | align: ui.Align {
  rank       | "#"        | :right
  code       | "Code"     | :left
  state      | "State"    | :left
  regains    | "Regains"  | :right
  up_to      | "Up to"    | :right
}

// The table's border, its scroll bar and the blanks between its five columns.
const margins = 7

// The table itself takes clicks.
pub fn show(edit app: App, width: Size) {
  order = app.station_order()
  selected = app.selected_row()
  widths = Widths.fit(app, order, width)
  headings = Column.all.map(column => widths.heading(column))
  ui.panel("Repairs for {ranked_for(app)}", () => {
    chosen = ui.table_list(
      "stations",
      headings,
      order.size,
      selected,
      takes_focus: false,
      (row, at) => {
        (station, column) = (order[row], Column.all[at])
        match column {
          :code => ui.label(wording.shortened_code(app.network.stations[station].code, widths.code))
          :state => state_label(State.of(app, station), is_selected: row == selected)
          :rank | :regains | :up_to =>
            ui.label(cell_text(app, row, station, column), align: column.align)
        }
      },
    )

    if chosen != selected { app.select(:row(chosen)) }
  })
}

fn ranked_for(app: App) -> Text {
  if app.board.focus.ranks_for_all { "all cities" } else { app.city().name }
}

fn state_label(state: State, is_selected: Bool) {
  style = if is_selected { Style {} } else { state.style() }
  ui.with_size(height: :fixed(1), (width, _) => ui.label(state.fitted_text(width), style: style))
}

// What a cell says if it has all the room that it needs.
fn cell_text(app: App, row: Size, station: Size, column: Column) -> Text {
  repair = app.board.repairs.get(row)
  match column {
    :rank => if repair is none { "" } else { "{row + 1}" }
    :code => app.network.stations[station].code
    :state => State.of(app, station).text()
    :regains => repair.map(it => average_text(app.board.average_gain(it))) else ""
    :up_to => repair.map(it => seconds(it.best_gain)) else ""
  }
}

// How wide the columns may be. The state gets what the others leave.
data Widths { rank: Size, code: Size, regains: Size, up_to: Size }

// The seconds have all the room that they need. Long codes give way to the states, as far as they
// can.
fn Widths.fit(app: App, order: [Size], width: Size) -> Widths {
  rank = full_width(app, order, :rank)
  state = full_width(app, order, :state)
  regains = full_width(app, order, :regains)
  up_to = full_width(app, order, :up_to)

  // The last two headings have an extra blank between them, unless the states are short of room.
  padded_up_to = max(up_to, Column.up_to.title.size + 1)
  room = width - margins - rank - state - regains - padded_up_to
  var code = max(room, Column.code.title.size)
  for station in app.network.stations { code = max(code, wording.least_width(station.code)) }

  Widths { rank, code, regains, up_to: if code > room { up_to } else { padded_up_to } }
}

// The width that a column needs for its title and its widest cell.
fn full_width(app: App, order: [Size], column: Column) -> Size {
  var widest = column.title.size
  for row, station in order {
    widest = max(widest, cell_text(app, row, station, column).size)
  }

  widest
}

fn Widths.heading(self, column: Column) -> ui.TableColumn {
  width: ui.Length = match column {
    :rank => :at_most(@rank)
    :code => :at_most(@code)
    :state => :fill
    :regains => :fixed(@regains)
    :up_to => :fixed(@up_to)
  }

  ui.TableColumn { title: column.title, width, align: column.align }
}

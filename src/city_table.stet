// The table of each city's warning and loss.
import extra/term_ui as ui
import extra/tui
import ./app { App }
import ./wording { average_text, seconds, warning_text }

table Column | title: Str | width: ui.Length | align: ui.Align {
  city       | "City"     | :fill            | :left
  warning    | "Warning"  | :fixed(9)        | :right
  lost       | "Lost"     | :fixed(7)        | :right
  worst      | "Worst"    | :fixed(6)        | :right
}

const headings =
  Column.all.map(it => ui.TableColumn { title: it.title, width: it.width, align: it.align })

const max_rows = 6

// The border and the headings.
const frame_rows = 3

// A panel's corners, and the blanks around its title.
const title_margins = 4

// The table itself takes Home, End and clicks.
pub fn show(edit app: App, width: Size) {
  count = app.network.cities.size
  city = app.wanted_focus().city
  ui.panel(title(app, width), height: :fixed(min(count, max_rows) + frame_rows), () => {
    chosen = ui.table_list("cities", headings, count, city, takes_focus: false, (row, at) => {
      column = Column.all[at]
      ui.label(cell_text(app, row, column), align: column.align)
    })

    if chosen != city { app.change_city(chosen - city) }
  })
}

// A zone's number tells it from the others even if its name is cut.
fn title(app: App, width: Size) -> Text {
  match app.board.focus.scope {
    :all_zones => "Cities, over all zones"
    :whole_grid => "Cities, over the whole grid"
    :zone(zone) => {
      name = "{zone + 1}: {app.network.zone_list()[zone].name}"
      whole = "Cities, zone {name}"
      if tui.display_width(whole) + title_margins <= width { whole } else { name }
    }
  }
}

fn cell_text(app: App, city: Size, column: Column) -> Text {
  summary = app.board.summaries[city]
  match column {
    :city => app.network.cities[city].name
    :warning => summary.map(it => warning_text(it.average)) else "too far"
    :lost => summary.map(it => average_text(it.average_lost)) else ""
    :worst => summary.map(it => seconds(it.worst_lost)) else ""
  }
}

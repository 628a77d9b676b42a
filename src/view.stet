// Lays out the parts of the screen.
import extra/term_ui as ui
import ./app { App }
import ./board { Board }
import ./city_table
import ./keys
import ./map_view
import ./repair_table
import ./status_lines

// The tables need this many columns, and the map gets most of what's left.
const table_width = 39

// This runs again after every key or timer, so the state may only change inside a handler.
pub fn show(edit app: App) {
  // The figures can take seconds, and any number of keys can come between two frames. So no key or
  // click works them out.
  claim Board.of never called

  // The keys come before the tables, which would otherwise take the arrows.
  keys.handle(edit app)
  status_lines.show_header(app)
  ui.with_size((columns, _) => ui.row(() => {
    map_view.show(app)
    width = max(columns / 3, min(columns / 2, table_width))
    ui.column(width: :fixed(width), () => {
      city_table.show(edit app, width)
      repair_table.show(edit app, width)
    })
  }))

  status_lines.show_footer(app)
  if app.shows_help { keys.show_help(edit app) }
}

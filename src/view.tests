import ./fixtures { equator_app, two_late }
import ./screen { Screen }

fn Screen.last_row_of_panels(self) -> Size? { @lines().find_last_where(line => line.contains("╰")) }

test "a notice doesn't resize the map" {
  var troubled = equator_app(["ZZZ 1"])
  troubled.toggle_selected()
  troubled.feed_problem = each(none, "it's gone")
  row_above_footer = 19
  expect Screen(troubled).last_row_of_panels() == row_above_footer
  expect Screen(two_late()).last_row_of_panels() == row_above_footer
}

test "the titles say what is mapped, and whom the repairs are for" {
  (keys, map, repairs) = each(
    ("", "Seconds of warning for Far", "Repairs for Far"),
    ("cm", "Seconds lost by Near", "Repairs for Near"),
    ("amm", "Seconds of warning for Far", "Repairs for all cities"),
  )
  shown = Screen(two_late(), keys).text()
  expect shown.contains(map) and shown.contains(repairs)
}

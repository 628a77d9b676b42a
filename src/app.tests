import ./fixtures { equator_app, hear }

fn App.gains(self) -> List<(Size, Int)> {
  @board.repairs.map(repair => (repair.station, @board.average_gain(repair)))
}

test "the figures follow stations as they drop out and come back" {
  var app = equator_app(["AAA 0.1", "BBB 0.9", "CCC 1", "DDD 0"])
  expect app.board.map[2].warning == :lead(28_000) and app.board.repairs.is_empty()

  hear(edit app, "09:00:11", ["AAA 1", "BBB 1", "CCC 1"])
  expect app.board.map[2].warning == :uncovered and app.station_order() == [3, 0, 1, 2]

  hear(edit app, "09:00:12", ["DDD 15"])
  expect app.board.map[2].warning == :lead(24_000) and app.board.map[2].lost() == 4000
}

test "repairs are ranked for the chosen city, or for all of them" {
  var app = equator_app(["AAA 1", "BBB 9", "CCC 1", "DDD 14"])
  expect app.gains() == [(1, 3333), (3, 1000)]
  app.change_city(each(1, -1))
  expect app.gains() == [(3, 1000), (1, 666)]
  app.toggle_ranking()
  expect app.gains() == [(1, 2000), (3, 1000)]
}

test "the selection stays with its station when the list is reordered" {
  var app = equator_app(["AAA 1", "BBB 9", "CCC 1", "DDD 14"])
  expect app.selected_station() == 1
  app.select_row(1)
  app.change_city(1)
  expect app.selected_station() == 3 and app.selected_row() == 0
}

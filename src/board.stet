// All of the figures on the screen, for one state of the stations.
import ./atlas { Atlas }
import ./forecast { Outlook, Summary, are_detections }
import ./health { Status }
import ./repairs { Repair }
import ./warning { Delay }
import ./worth { are_possible }

// What the user is looking at: a city's map, and the repairs for that city or for all of them.
pub data Focus { city: Size = 0, ranks_for_all: Bool = false }

pub data Board {
  delays: List<Delay>,
  focus: Focus,
  map: List<Outlook>,
  summaries: List<Summary>,
  repairs: List<Repair>,
}

// Returns the delay that each station counts at.
pub fn delays_of(atlas: Atlas, statuses: [Status]) -> List<Delay> {
  claim result.size == statuses.size
  claim every station, status in statuses { (result[station] is none) == (status is :silent) }
  claim every station, status in statuses {
    (if status is :on_time { result[station] == atlas.allowed_delays[station] })
      and (if status is :late(measured) { result[station] == measured })
  }

  List.filled_by(statuses.size, station => statuses[station].delay(atlas.allowed_delays[station]))
}

// Stations that go silent are a change for the worse, so `forecast.no_place_improves` covers them.
pub proof fn silence_is_no_better(atlas: Atlas, before: [Status], after: [Status]) {
  require after.size == before.size
  require every station, status in after { status is :silent or status == before[station] }

  claim if delays_of(atlas, before) returns faster {
    if delays_of(atlas, after) returns slower { warning.is_no_better(slower, faster) }
  }
}

pub fn Board.of(atlas: Atlas, take delays: List<Delay>, focus: Focus) -> Board {
  proved require are_possible(delays, atlas)
  claim result.delays == delays and result.focus == focus
  claim result.map == forecast.outlooks(atlas, forecast.detections(atlas, delays), focus.city)
  claim every city, summary in result.summaries {
    summary
      == forecast.summarize(forecast.outlooks(atlas, forecast.detections(atlas, delays), city))
  }

  detections = forecast.detections(atlas, delays)
  every_city: List<Size> = List.filled_by(atlas.city_count, city => city)
  ranked_for: List<Size> = if focus.ranks_for_all { copy every_city } else { [focus.city] }
  Board {
    map: forecast.outlooks(atlas, detections, focus.city),
    summaries: every_city.map(
      city => forecast.summarize(forecast.outlooks(atlas, detections, city))
    ),
    repairs: repairs.rank(atlas, delays, detections, ranked_for),
    delays,
    focus,
  }
}

// The milliseconds that a repair regains, averaged over the places and the cities that it's for.
pub fn Board.average_gain(self, repair: Repair) -> Int {
  cities = if @focus.ranks_for_all { @summaries.size } else { 1 }
  repair.total_gain / (@map.size * cities)
}

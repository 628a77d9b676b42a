// All of the figures on the screen, for one state of the stations.
part proofs/board

import big { Integer }
import ./atlas { Atlas, Scope }
import ./forecast { Outlook, Summary, is_map_of }
import ./health { Status, Vault }
import ./repairs { Repair, is_ranking }
import ./shares { average, average_of }
import ./warning { Delay, Millis }
import ./worth { are_possible, mended, people_in, share_at, weighted_gain }
import ./network

// What the user is looking at: a city's map, and the repairs for that city or for all of them,
// going by the earthquakes in one scope.
pub data Focus { scope: Scope, city: Size = 0, ranks_for_all: Bool = false }

// The cities that the repairs are ranked for.
pub spec fn Focus.cities(self, atlas: Atlas) -> [Size] {
  if @ranks_for_all { range_list(0, atlas.city_count).map(city => Size(city)) } else { [@city] }
}

pub data Board {
  delays: List<Delay>,
  faulty: List<Bool>,
  focus: Focus,
  map: List<Outlook>,
  summaries: List<Summary?>,  // none for a city that no place counts for
  repairs: List<Repair>,
  // Share times population, over the places and the cities that the repairs are ranked for.
  repair_weight: Integer,
}

// The screen has no way to write a negative time, and would panic on one.
pub spec fn Board.has_no_negative_figure(self) -> Bool {
  every seen in @map { seen.lost() >= 0 }
    and every summary in @summaries {
      if summary is some(figures) { figures.average_lost >= 0 and figures.worst_lost >= 0 }
    }
    and every repair in @repairs { repair.total_gain.value() >= 0 and repair.best_gain >= 0 }
    and @repair_weight.value() >= 0
}

// Returns the delay that each station counts at. It shares this one delay with its spare, so they
// make one detection. The spare doesn't wait for a late station to go silent, or else losing that
// station would improve the warning.
pub fn delays_of(atlas: Atlas, vaults: [Vault]) -> List<Delay> {
  claim result.size == vaults.size
  claim every station, vault in vaults {
    is_delay_of(result[station], vault, atlas.allowed_delays[station])
  }

  List.filled_by(vaults.size, station => {
    (vault, allowed) = (vaults[station], atlas.allowed_delays[station])
    spare = (vault.spare_status else Status.silent).delay(allowed)
    own = vault.status.delay(allowed) else return spare
    min(own, spare else own)
  })
}

// Says that this is the delay that a station and its spare count at together. To have no spare is
// the same as to have a silent one.
pub spec fn is_delay_of(delay: Delay, vault: Vault, allowed: Millis) -> Bool {
  match (vault.status, vault.spare_status else Status.silent) {
    (:silent, :silent) => delay is none
    (:silent | :on_time, :silent | :on_time) => delay == allowed
    (:silent, :late(measured)) | (:late(measured), :silent) => delay == measured
    (:on_time, :late(measured)) | (:late(measured), :on_time) => delay == min(measured, allowed)
    (:late(one), :late(other)) => delay == min(one, other)
  }
}

// Says which stations need repair, whether or not that would regain anything.
pub fn faulty_of(vaults: [Vault]) -> List<Bool> {
  claim result.size == vaults.size
  claim every station, vault in vaults { result[station] == (vault.status is :late(_) | :silent) }

  vaults.map(vault => vault.status is not :on_time)
}

// Stations and spares that go silent are a change for the worse, so `forecast.no_place_improves`
// covers them.
pub proof fn silence_is_no_better(atlas: Atlas, before: [Vault], after: [Vault]) {
  require are_same_or_silent(after, before)

  claim if delays_of(atlas, before) returns faster {
    if delays_of(atlas, after) returns slower { warning.is_no_better(slower, faster) }
  }
}

pub spec fn are_same_or_silent(after: [Vault], before: [Vault]) -> Bool {
  after.size == before.size and every station, vault in after {
    every role: network.Role {
      vault.status_of(role) is some(:silent)
        or vault.status_of(role) == before[station].status_of(role)
    }
  }
}

// A station and its spare are never two detections: a place is covered only if enough different
// stations in its range have either of them working.
pub proof fn a_vault_counts_once(atlas: Atlas, vaults: [Vault]) {
  require vaults.size == atlas.allowed_delays.size

  claim if delays_of(atlas, vaults) returns delays {
    if forecast.detections(atlas, delays) returns times {
      every at, place in atlas.places {
        count = place.listeners.count(listener => vaults[listener.station].has_working_sensor())

        warning.working(place.listeners, delays) == count
          and (times[at] is none) == (count < atlas.required)
      }
    }
  }
}

pub fn Board.for_vaults(atlas: Atlas, vaults: [Vault], focus: Focus) -> Board {
  proved require if delays_of(atlas, vaults) returns delays { are_possible(delays, atlas) }
  proved require focus.city < atlas.city_count

  Board.of(atlas, delays_of(atlas, vaults), faulty_of(vaults), focus)
}

// Says that `for_vaults` would only work out these same figures again.
pub fn Board.is_for(self, atlas: Atlas, vaults: [Vault], focus: Focus) -> Bool {
  @focus == focus and @faulty == faulty_of(vaults) and @delays == delays_of(atlas, vaults)
}

pub fn Board.of(
  atlas: Atlas,
  take delays: List<Delay>,
  take faulty: List<Bool>,
  focus: Focus,
) -> Board {
  proved require are_possible(delays, atlas), focus.city < atlas.city_count
  proved require faulty.size == delays.size
  claim result.delays == delays and result.faulty == faulty and result.focus == focus
  claim result.map
    == forecast.outlooks(atlas, forecast.detections(atlas, delays), focus.scope, focus.city)
  claim every city, summary in result.summaries {
    summary == summary_for(atlas, forecast.detections(atlas, delays), focus.scope, city)
  }

  claim result.summaries.size == atlas.city_count
  claim is_map_of(result.map, atlas, delays, focus.scope, focus.city)
  claim is_ranking(result.repairs, atlas, delays, faulty, focus.scope, focus.cities(atlas))
  claim result.repair_weight.value() == focus.cities(atlas).sum(city => {
    people_in(atlas, city) * atlas.places.sum(place => share_at(atlas, place, focus.scope, city))
  })

  claim result.has_no_negative_figure()

  detections = forecast.detections(atlas, delays)
  prove every city in 0..atlas.city_count {
    if forecast.outlooks(atlas, detections, focus.scope, city) returns map {
      is_map_of(map, atlas, delays, focus.scope, city) and every seen in map { seen.lost() >= 0 }
    }
  } by {
    forecast.losses_are_from_healthy(atlas, delays, detections, focus.scope, city)
  }

  every_city: List<Size> = List.filled_by(atlas.city_count, city => city)
  ranked_for: List<Size> = if focus.ranks_for_all { copy every_city } else { [focus.city] }
  prove ranked_for == focus.cities(atlas)

  // Each city takes a pass over the whole grid, which is most of the work.
  var summaries: List<Summary?> = List.filled(atlas.city_count, none)
  summaries.parallel_each((city, edit summary) => {
    summary = summary_for(atlas, detections, focus.scope, city)
  })

  Board {
    map: forecast.outlooks(atlas, detections, focus.scope, focus.city),
    repairs: repairs.rank(atlas, delays, faulty, detections, focus.scope, ranked_for),
    repair_weight: weight_of(atlas, summaries, ranked_for),
    summaries,
    delays,
    faulty,
    focus,
  }
}

fn summary_for(atlas: Atlas, detections: [Size?], scope: Scope, city: Size) -> Summary? {
  claim result
    == forecast.summarize(forecast.outlooks(atlas, detections, scope, city), atlas.shares)
  claim weight_in(result) == atlas.places.sum(place => share_at(atlas, place, scope, city))

  map = forecast.outlooks(atlas, detections, scope, city)
  prove every at, place in atlas.places {
    atlas.shares.of_all(map[at].sources) == share_at(atlas, place, scope, city)
  }

  proof shares_add_up(atlas, scope, city, map, map.size)
  forecast.summarize(map, atlas.shares)
}

spec fn weight_in(summary: Summary?) -> Int {
  if summary is some(figures) { figures.weight.value() } else { 0 }
}

fn weight_of(atlas: Atlas, summaries: [Summary?], cities: [Size]) -> Integer {
  claim result.value()
    == cities.sum(city => people_in(atlas, city) * weight_in(summaries.get(city) else none))

  var weight = Integer.from_int(0)
  for city in cities {
    summary = summaries[city] else continue
    weight = weight.add(summary.weight.mul_int(atlas.populations[city]))
  }

  weight
}

// The milliseconds that a repair regains, averaged over the places and the cities that it's for.
pub fn Board.average_gain(self, repair: Repair) -> Int {
  claim result == average_of(repair.total_gain.value(), @repair_weight.value())

  average(repair.total_gain, @repair_weight)
}

spec fn warning_in(summary: Summary?) -> Int {
  if summary is some(figures) { figures.average.millis() } else { 0 }
}

// Making a repair raises the chosen city's average by what the list said, or by a millisecond more,
// since all three figures are rounded down.
pub proof fn repair_keeps_its_promise(
  atlas: Atlas,
  scope: Scope,
  city: Size,
  delays: List<Delay>,
  faulty: List<Bool>,
  repair: Repair,
  delays_after: List<Delay>,
  faulty_after: List<Bool>,
) {
  require city < atlas.city_count, are_possible(delays, atlas)
  require delays_after == mended(atlas, delays, repair.station), are_possible(delays_after, atlas)
  require faulty.size == delays.size, faulty_after.size == delays.size

  claim if Board.of(atlas, delays, faulty, Focus { scope, city }) returns before
      and before.repairs.has(repair) {
    if Board.of(atlas, delays_after, faulty_after, Focus { scope, city }) returns after {
      rise = warning_in(after.summaries[city]) - warning_in(before.summaries[city])
      if before.average_gain(repair) returns regains { regains <= rise <= regains + 1 }
    }
  }

  if Board.of(atlas, delays, faulty, Focus { scope, city }) returns before
      and before.repairs.has(repair) {
    if Board.of(atlas, delays_after, faulty_after, Focus { scope, city }) returns after {
      prove repairs.is_right(repair.figures(), atlas, atlas.places, delays, scope, [city])
      gains_add_up(
        atlas, scope, city, delays, repair.station, before.map, after.map, atlas.places.size,
      )
      total_before = forecast.total_warning(before.map, atlas.shares)
      total_after = forecast.total_warning(after.map, atlas.shares)
      weight = forecast.total_share(before.map, atlas.shares)
      people = people_in(atlas, city)
      shares_add_up(atlas, scope, city, before.map, atlas.places.size)
      shares_add_up(atlas, scope, city, after.map, atlas.places.size)
      prove before.repair_weight.value() == people * weight
      prove repair.total_gain.value() == people * (total_after - total_before)
      prove warning_in(before.summaries[city]) == average_of(total_before, weight)
      prove warning_in(after.summaries[city]) == average_of(total_after, weight)
      population_cancels(people, total_after - total_before, weight)
      rounding_loses_one(total_before, total_after - total_before, weight)
    }
  }
}

// What mending each late or silent station would regain, if it were the only one to be mended.
part proofs/repairs

import big { Integer }
import ./atlas { Atlas, Place, Scope, all_on_time, are_distinct }
import ./forecast { are_detections }
import ./shares { Tally }
import ./warning { Delay, Listener, Millis, Warning, delay_of, is_time_of, time_of, working }
import ./worth {
  are_possible, counted_gain, counts_for, gain_at, share_at, mended, weighted_gain, would_cover,
  would_help,
}

pub data Repair {
  station: Size,
  total_gain: Integer,  // milliseconds times share times population, over the places and the cities
  best_gain: Int = 0,   // the most for one city from one place that counts for it
  covers: Size = 0,     // how many uncovered places it would cover, on the whole grid
  helps: Size = 0,      // how many it would bring closer to that, which need other repairs too
}

// A repair whose figures are still being added up.
data Draft { station: Size, gain: Tally, best_gain: Int = 0, covers: Size = 0, helps: Size = 0 }

fn Draft.finished(self, atlas: Atlas) -> Repair {
  claim result.figures() == @figures(atlas)

  Repair {
    station: @station,
    total_gain: @gain.total(atlas.shares),
    best_gain: @best_gain,
    covers: @covers,
    helps: @helps,
  }
}

// Repairs that regain the same go by what they do for uncovered places. So when it takes two
// repairs to regain anything, those two still come before one that's no use.
fn Repair.outranks(self, other: Repair) -> Bool {
  claim result == comes_before(@figures(), other.figures())

  order = @total_gain.compare(other.total_gain)
  if order != 0 { return order > 0 }
  (@covers, @helps, other.station) > (other.covers, other.helps, @station)
}

// A repair or a draft in plain numbers, for claims.
pub spec data Figures { station: Int, total_gain: Int, best_gain: Int, covers: Int, helps: Int }

pub spec fn Repair.figures(self) -> Figures {
  Figures {
    station: @station,
    total_gain: @total_gain.value(),
    best_gain: @best_gain,
    covers: @covers,
    helps: @helps,
  }
}

spec fn Draft.figures(self, atlas: Atlas) -> Figures {
  Figures {
    station: @station,
    total_gain: @gain.value(atlas.shares),
    best_gain: @best_gain,
    covers: @covers,
    helps: @helps,
  }
}

// Says that a repair's figures are what making it would do at these places, for these cities.
pub spec fn is_right(
  repair: Figures,
  atlas: Atlas,
  places: [Place],
  delays: [Delay],
  scope: Scope,
  cities: [Size],
) -> Bool {
  station = repair.station
  repair.total_gain == places.sum(
    place => cities.sum(city => weighted_gain(atlas, place, delays, station, scope, city))
  )
    and every place in places {
      every city in cities {
        0 <= counted_gain(atlas, place, delays, station, scope, city) <= repair.best_gain
      }
    }
    and (repair.best_gain == 0 or any place in places {
      any city in cities {
        counted_gain(atlas, place, delays, station, scope, city) == repair.best_gain
      }
    })
    and repair.covers == places.count(place => would_cover(atlas, place, delays, station))
    and repair.helps == places.count(place => would_help(atlas, place, delays, station))
}

pub spec fn comes_before(first: Figures, second: Figures) -> Bool {
  if first.total_gain != second.total_gain { return first.total_gain > second.total_gain }
  if first.covers != second.covers { return first.covers > second.covers }
  if first.helps != second.helps { return first.helps > second.helps }
  first.station < second.station
}

// Says that the list has each faulty station once, with the right figures, and in order.
pub spec fn is_ranking(
  list: [Repair],
  atlas: Atlas,
  delays: [Delay],
  faulty: [Bool],
  scope: Scope,
  cities: [Size],
) -> Bool {
  every station, is_faulty in faulty {
    is_faulty == any repair in list { repair.station == station }
  }
    and every i, repair in list {
      repair.station < delays.size
        and is_right(repair.figures(), atlas, atlas.places, delays, scope, cities)
        and every j in 0..i {
          list[j].station != repair.station and comes_before(list[j].figures(), repair.figures())
        }
    }
}

// Returns a repair for each station that's faulty, with the best for these cities first.
pub fn rank(
  atlas: Atlas,
  delays: [Delay],
  faulty: [Bool],
  detections: [Size?],
  scope: Scope,
  cities: [Size],
) -> List<Repair> {
  proved require are_possible(delays, atlas), are_detections(detections, atlas, delays)
  proved require faulty.size == delays.size
  claim is_ranking(result, atlas, delays, faulty, scope, cities)

  // `Board.of` needs this step, to prove that it has no negative figure.
  claim every repair in result { repair.total_gain.value() >= 0 and repair.best_gain >= 0 }

  var repairs = List.filled_by(delays.size, station => Draft { station, gain: Tally.new() })
  for at, place in atlas.places {
    invariant every station, repair in repairs {
      repair.station == station
        and is_right(repair.figures(atlas), atlas, atlas.places[..at], delays, scope, cities)
    }

    spec before = repairs
    add_gains(edit repairs, atlas, place, delays, detections[at], scope, cities)
    prove every station, repair in repairs {
      is_right(repair.figures(atlas), atlas, atlas.places[..at + 1], delays, scope, cities)
    } by {
      one_more_place(before[station], repair, atlas, at, delays, scope, cities)
    }
  }

  repairs.retain(repair => faulty[repair.station])
  prove every repair in repairs { repair.gain.value(atlas.shares) >= 0 } by {
    no_gain_is_negative(repair.figures(atlas), atlas, delays, scope, cities)
  }

  in_order(repairs, atlas)
}

fn in_order(drafts: [Draft], atlas: Atlas) -> List<Repair> {
  proved require every i, draft in drafts {
    every j in 0..i { drafts[j].station < draft.station }
  }

  claim every draft in drafts {
    any repair in result { repair.figures() == draft.figures(atlas) }
  }

  claim every repair in result {
    any draft in drafts { repair.figures() == draft.figures(atlas) }
  }

  claim every i, repair in result {
    every j in 0..i {
      result[j].station != repair.station and comes_before(result[j].figures(), repair.figures())
    }
  }

  var repairs = drafts.map(draft => draft.finished(atlas))
  repairs.sort_with((first, second) => first.outranks(second))
  repairs
}

fn add_gains(
  edit repairs: [Draft],
  atlas: Atlas,
  place: Place,
  delays: [Delay],
  detected: Size?,
  scope: Scope,
  cities: [Size],
) {
  proved require are_possible(delays, atlas), repairs.size == delays.size
  proved require every station, repair in repairs {
    repair.station == station and repair.best_gain >= 0
  }

  proved require atlas.places.has(place)
  proved require is_time_of(detected, atlas.required, place.listeners, delays)
  claim every station, repair in repairs {
    is_credited(repair, (old repairs)[station], atlas, place, delays, scope, cities)
  }

  proof warning.time_is_unique(detected, atlas.required, place.listeners, delays)

  // Nothing can be regained where the alert is as early as in a healthy network.
  if detected == place.healthy_detection {
    prove every repair in repairs {
      is_credited(repair, repair, atlas, place, delays, scope, cities)
    } by {
      no_use_if_healthy(atlas, place, delays, repair.station)
    }

    return
  }

  one_short = warning.detect(place.listeners, delays, atlas.required - 1)
  for at, listener in place.listeners {
    invariant every station, repair in repairs {
      if any i in 0..at { place.listeners[i].station == station } {
        is_credited(repair, (old repairs)[station], atlas, place, delays, scope, cities)
      } else {
        repair == (old repairs)[station]
      }
    }

    delay = delays[listener.station]
    allowed = atlas.allowed_delays[listener.station]
    repaired = detection_after_repair(one_short, detected, listener.travel, delay, allowed)
    proof mending_a_listener(atlas, place, delays, at, one_short, detected, repaired)
    repairs[listener.station].credit(atlas, place, delays, detected, repaired, scope, cities)
  }

  // The loop skipped the stations that are out of range, whose repairs do nothing here.
  prove every station, repair in repairs {
    if every listener in place.listeners { listener.station != station } {
      is_credited(repair, (old repairs)[station], atlas, place, delays, scope, cities)
    }
  } by {
    no_use_out_of_range(atlas, place, delays, station)
    nothing_to_credit(repair, atlas, place, delays, scope, cities)
  }
}

// Adds what this repair does at one place, where it moves the alert from `detected` to `repaired`.
fn Draft.credit(
  edit self,
  atlas: Atlas,
  place: Place,
  delays: [Delay],
  detected: Size?,
  repaired: Size?,
  scope: Scope,
  cities: [Size],
) {
  proved require @best_gain >= 0, place.listeners.size >= atlas.required, @station < delays.size
  proved require detected == time_of(atlas.required, place.listeners, delays)
  proved require repaired
    == time_of(atlas.required, place.listeners, mended(atlas, delays, @station))
  proved require if detected is some(later) { repaired is some(sooner) and sooner <= later }
  proved require working(place.listeners, mended(atlas, delays, @station))
    == working(place.listeners, delays) + Int(delays[@station] is none)
  claim is_credited(self, old self, atlas, place, delays, scope, cities)

  if detected is none and delays[@station] is none {
    if repaired is none { @helps += 1 } else { @covers += 1 }
  }

  if repaired == detected { return }
  for at, city in cities {
    invariant @gain.value(atlas.shares)
      == (old @gain).value(atlas.shares)
        + cities[..at].sum(done => weighted_gain(atlas, place, delays, old @station, scope, done))
    invariant every done in cities[..at] {
      0 <= counted_gain(atlas, place, delays, old @station, scope, done) <= @best_gain
    }

    invariant @best_gain >= old @best_gain
    invariant @best_gain == old @best_gain or any done in cities[..at] {
      counted_gain(atlas, place, delays, old @station, scope, done) == @best_gain
    }

    sources = place.sources(scope, city)
    prove atlas.shares.of_all(sources) == share_at(atlas, place, scope, city)
    prove sources.is_empty() != counts_for(place, scope, city)
    if sources.is_empty() { continue }
    gain = Warning.of(repaired, atlas.processing, place.shaking[city]).millis()
      - Warning.of(detected, atlas.processing, place.shaking[city]).millis()

    // This ties the figures to making the repair and starting again.
    prove gain == gain_at(atlas, place, delays, @station, city)
    @gain.add(sources, i128(atlas.populations[city]) * gain)
    @best_gain = max(@best_gain, gain)
  }
}

// The warnings at places that don't count for a city have no part in what a repair regains for it.
pub proof fn repair_ignores_other_places(
  atlas: Atlas,
  scope: Scope,
  city: Size,
  one: Figures,
  delays: [Delay],
  other: Figures,
  other_delays: [Delay],
) {
  require is_right(one, atlas, atlas.places, delays, scope, [city])
  require is_right(other, atlas, atlas.places, other_delays, scope, [city])
  require every place in atlas.places {
    if counts_for(place, scope, city) {
      gain_at(atlas, place, delays, one.station, city)
        == gain_at(atlas, place, other_delays, other.station, city)
    }
  }

  claim one.total_gain == other.total_gain and one.best_gain == other.best_gain
}

// Returns when the required reports would be in if one station's delay came down to `allowed`,
// without going through the other stations again. `one_short` is when all but one are in now.
fn detection_after_repair(
  one_short: Size?,
  detected: Size?,
  travel: Millis,
  delay: Delay,
  allowed: Millis,
) -> Size? {
  others = try one_short
  if delay is some(slow) and travel + slow <= others { return detected }
  with_repair = max(others, travel + allowed)
  min(with_repair, detected else with_repair)
}

// The shortcut gives just what starting again with the station mended would.
pub proof fn shortcut_is_exact(
  listeners: [Listener],
  at: Size,
  delays: [Delay],
  allowed: Millis,
  required: Int,
  one_short: Size?,
  detected: Size?,
) {
  require at < listeners.size, listeners[at].station < delays.size, required >= 1
  require every i, other in listeners { i == at or other.station != listeners[at].station }
  require (delays[listeners[at].station] else allowed) >= allowed
  require is_time_of(one_short, required - 1, listeners, delays)
  require is_time_of(detected, required, listeners, delays)

  claim is_time_of(
    detection_after_repair(
      one_short,
      detected,
      listeners[at].travel,
      delays[listeners[at].station],
      allowed,
    ),
    required,
    listeners,
    delays.with_item_at(listeners[at].station, allowed),
  )
}

// The travel times from each of the grid's places, which don't depend on the stations' health.
import ./earth { Point }
import ./health
import ./network { Network, Speed }
import ./warning { Delay, Listener, Millis }

pub data Place {
  listeners: List<Listener>,
  shaking: List<Millis>,     // when the S wave reaches each city
  healthy_detection: Size?,  // when the required reports are in, if every station is on time
}

pub data Atlas {
  places: List<Place>,
  allowed_delays: List<Millis>,
  city_count: Size,
  required: Int,
  processing: Millis,
} where required >= 1 and places.size >= 1

pub fn Atlas.of(network: Network) -> Atlas {
  allowed_delays: List<Millis> = network.stations.map(station => health.allowed_delay(station))
  on_time: List<Delay> = allowed_delays.map(delay => delay)
  places = List.filled_by(network.grid.place_count(), place => {
    epicenter = network.grid.center_of(place)
    listeners = listeners_of(network, epicenter)
    Place {
      healthy_detection: warning.detect(listeners, on_time, network.required_detections),
      listeners,
      shaking: network.cities.map(city => {
        distance = earth.surface_km(epicenter, city.point())
        travel_time(distance, network.grid.depth_km, network.s_wave_km_per_second)
      }),
    }
  })

  Atlas {
    places,
    allowed_delays,
    city_count: network.cities.size,
    required: network.required_detections,
    processing: network.processing_seconds.units,
  }
}

fn listeners_of(network: Network, epicenter: Point) -> List<Listener> {
  // No station is listed twice, which would make it count as two detections.
  claim every i in 1..result.size { result[i - 1].station < result[i].station }

  var listeners = List<Listener>()
  for station, site in network.stations {
    invariant every listener in listeners { listener.station < station }

    // This rules out most of a large network's stations, with no trigonometry.
    if earth.north_south_km(epicenter, site.point()) > network.detection_range_km { continue }
    distance = earth.surface_km(epicenter, site.point())
    if distance > network.detection_range_km { continue }
    travel = travel_time(distance, network.grid.depth_km, network.p_wave_km_per_second)
    listeners.push(Listener { station, travel })
  }

  listeners
}

// The wave goes straight from the focus at a steady speed.
fn travel_time(surface_km: F64, depth_km: F64, speed: Speed) -> Millis {
  millis = (surface_km.hypot(depth_km) / speed * 1000.0).round()
  millis.to_int() else panic("the ranges of positions and speeds keep this small")
}

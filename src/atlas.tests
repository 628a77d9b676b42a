import ./fixtures { equator, zoned }
import ./network { Corner }

fn places_that_count(atlas: Atlas, scope: Scope, city: Size) -> Size {
  atlas.places.count(place => not place.sources(scope, city).is_empty())
}

test "a place counts for a city if a chosen zone holds it and reaches that far" {
  atlas = Atlas.of(zoned())
  (port_alder, kiln_ridge) = (0, 3)
  expect places_that_count(atlas, :all_zones, port_alder) == 44
  expect places_that_count(atlas, :zone(1), kiln_ridge) == 0
  expect places_that_count(atlas, :whole_grid, kiln_ridge) == 169
}

test "the reach goes along the ground, and includes its end" {
  var network = equator()
  network.grid.depth_km = 500.0
  distance = earth.surface_km(network.grid.center_of(1), network.cities[1].point())
  (reach_km, count) = each((distance, 2), (distance - 0.001, 1))
  outline = [(-1.0, -5.0), (-1.0, 5.0), (9.0, 0.0)].map(((latitude, longitude)) => Corner {
    latitude,
    longitude,
  })

  network.zones = [Zone { name: "All", weight: 1, reach_km, outline }]
  expect places_that_count(Atlas.of(network), :all_zones, 1) == count
}

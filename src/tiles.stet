// Fits the grid to the screen. A tile is a block of the screen's cells that shows one place, or
// several if there isn't room for them all.
import ./forecast { Outlook, is_no_brighter }
import ./warning { Warning }

// One direction of the map, which is `cells` long on the screen.
pub data Axis { places: Size, tiles: Size, cells: Size } where 1 <= tiles <= min(places, cells)

// Tiles are all of one size, unless that would leave over a third of the room unused.
pub fn Axis.fit(places: Size, room: Size) -> Axis {
  require places >= 1, room >= 1
  claim result.places == places and result.cells <= room

  even = room / places * places
  Axis { places, tiles: min(places, room), cells: if even * 3 >= room * 2 { even } else { room } }
}

// A tile runs from its own first place and cell up to the next tile's.
pub fn Axis.first_place(self, tile: Size) -> Size { (tile * @places).ceil_div(@tiles) }

pub fn Axis.first_cell(self, tile: Size) -> Size { (tile * @cells).ceil_div(@tiles) }

pub fn Axis.tile_of(self, place: Size) -> Size {
  require place < @places

  // Every place is shown, by the tile that this returns.
  claim result < @tiles and @first_place(result) <= place < @first_place(result + 1)

  place * @tiles / @places
}

pub fn Axis.middle_cell(self, tile: Size) -> Size {
  (@first_cell(tile) + @first_cell(tile + 1) - 1) / 2
}

// Returns the cell that's this far along, from 0 to 1.
pub fn Axis.cell_at(self, fraction: F64) -> Size {
  (fraction * F64(@cells)).to_int_clamped(0, @cells - 1)
}

pub type Layer = warning | loss

// Returns a tile's milliseconds, or none if it's uncovered. A tile shows the worst of its places,
// so a small screen never hides a gap.
pub fn reading(places: [Outlook], layer: Layer) -> Int? {
  require places.size > 0
  claim (result is none) == places.any(place => place.warning is :uncovered)
  claim if result is some(shown) and layer is :warning {
    places.all(place => shown <= place.warning.millis())
      and places.any(place => shown == place.warning.millis())
  }

  claim if result is some(shown) and layer is :loss {
    places.all(place => shown >= place.lost()) and places.any(place => shown == place.lost())
  }

  if places.any(place => place.warning is :uncovered) { return none }
  match layer {
    :warning => places.map(place => Int(place.warning.millis())).min()
    :loss => places.map(place => place.lost()).max()
  }
}

// If no place improves, nor does a tile, on either map.
pub proof fn no_tile_improves(before: [Outlook], after: [Outlook]) {
  require before.size > 0, is_no_brighter(after, before)

  claim if reading(after, :warning) is some(shorter) {
    reading(before, :warning) is some(longer) and shorter <= longer
  }

  claim if reading(after, :loss) is some(more) {
    reading(before, :loss) is some(less) and less <= more
  }
}

test "tiles are even if they can be, and share the places if they must" {
  expect Axis.fit(13, 40) == Axis { places: 13, tiles: 13, cells: 39 }
  expect Axis.fit(21, 40) == Axis { places: 21, tiles: 21, cells: 40 }
  expect Axis.fit(100, 40) == Axis { places: 100, tiles: 40, cells: 40 }
}

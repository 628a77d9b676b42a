// The order of the stations' list, and which of them is selected.
part of app

// A row past either end of the list selects that end.
pub type Selection = row(Int) | rows_down(Int) | follow_first_row

// The parts of the stations' list, from the top down.
type Section = repairs | spare_down | sound

fn Section.of(vault: Vault) -> Section {
  if vault.status is not :on_time { return :repairs }
  if vault.spare_status is some(:silent) { :spare_down } else { :sound }
}

table is_repair(before: Section, after: Section) -> Bool {
  :repairs    | :spare_down or :sound => true
  :spare_down | :sound                => true
  _           | _                     => false
}

// Returns every station: those that need repair, best first, then those whose spares are down, and
// then the rest.
pub fn App.station_order(self) -> List<Size> {
  claim every station in 0..@vaults.size { result.has(station) }
  claim result.size >= @board.repairs.size
  claim every row, repair in @board.repairs { result[row] == repair.station }
  claim every station in result[@board.repairs.size..] {
    @vaults.get(station)?.status is some(:on_time)
  }

  // A dead spare is never listed below a station that has nothing wrong with it.
  claim every row in @board.repairs.size..result.size {
    if @has_dead_spare(result[row]) {
      every above in @board.repairs.size..row { @has_dead_spare(result[above]) }
    }
  }

  ranked: List<Size> = @board.repairs.map(repair => repair.station)

  // A late or silent station is faulty, so it has a repair.
  prove every station, vault in @vaults { vault.status is :on_time or ranked.has(station) }

  var spare_down = List<Size>(), sound = List<Size>()
  for station in 0..@vaults.size {
    invariant every done in spare_down {
      @vaults.get(done)?.status is some(:on_time) and @has_dead_spare(done)
    }

    invariant every done in sound {
      @vaults.get(done)?.status is some(:on_time) and not @has_dead_spare(done)
    }

    match Section.of(@vaults[station]) {
      :repairs => {}
      :spare_down => spare_down.push(station)
      :sound => sound.push(station)
    }
  }

  ranked + spare_down + sound
}

spec fn App.has_dead_spare(self, station: Size) -> Bool {
  @vaults.get(station) is some(vault) and vault.spare_status is some(:silent)
}

fn App.follows_first_row(self) -> Bool { @chosen_station is none }

pub fn App.selected_station(self) -> Size { @chosen_station else @station_order()[0] }

pub fn App.selected_row(self) -> Size {
  @station_order().find(@selected_station()) else panic("every station is in the list")
}

// This changes no figure, so it waits only if there are requests ahead of it.
pub fn App.select(edit self, selection: Selection) {
  if @is_behind() { @requests.push(:select(selection)) } else { @select_now(selection) }
}

fn App.select_now(edit self, selection: Selection) {
  @chosen_station = match selection {
    :row(row) => @station_at(row)
    :rows_down(rows) => @station_at(@selected_row() + rows)
    :follow_first_row => none
  }
}

fn App.station_at(self, row: Int) -> Size {
  order = @station_order()
  order[row.clamp(0, order.size - 1)]
}

// Returns the selected station, and keeps the selection with it wherever it goes in the list.
fn App.hold_selected(edit self) -> Size {
  station = @selected_station()
  @chosen_station = station
  station
}

// Goes back to the first row if the next statuses repair the chosen station, since following it
// down the list would scroll the other faults out of sight. It compares them with what the last
// refresh left, so it has to come before that's replaced.
fn App.let_go_if_repaired(edit self, next: [Vault]) {
  // `refresh` needs this for its proof.
  claim identical(self, App { ..old self, chosen_station: @chosen_station })

  station = @chosen_station else return

  // Its silence was only pretended, so switching it on again would pass for a repair.
  if @switched_off.has(station) { return }
  if is_repair(Section.of(@vaults[station]), Section.of(next[station])) { @chosen_station = none }
}

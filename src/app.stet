// The program's state, and what the user can do to it. It knows nothing about the screen.
part selection

import ./atlas { Atlas, Scope }
import ./board { Board, Focus }
import ./forecast
import ./health { Heartbeats, Status, Vault, are_vaults_of, is_status_of }
import ./network { City, Network, Role }
import ./repairs { is_ranking }
import ./tiles { Layer }
import ./warning { Millis }
import ./worth { are_possible }

type Request = focus(Focus) | toggle_selected | stop_pretending | select(Selection)

pub type App {
  pub readonly network: Network,
  atlas: Atlas,
  pub heartbeats: Heartbeats,
  pub feed_problem: Text? = none,
  pub readonly now: Moment,
  pub readonly vaults: List<Vault>,
  // Stations that the user is pretending are silent, to see what losing them would cost.
  pub readonly switched_off: Set<Size> = Set(),
  pub readonly board: Board,
  pub readonly layer: Layer = :warning,
  pub readonly cursor: (Size, Size),  // a column and a row of the grid
  pub shows_pins: Bool = true,
  pub shows_help: Bool = false,
  // The selection stays with its station as the list is reordered. While none is chosen, it's
  // whichever is first.
  chosen_station: Size? = none,
  // The figures can take seconds to work out, so whatever would change them waits here for a
  // refresh, which deals with many requests at once.
  requests: List<Request> = [],
}
  // The travel times are this network's.
  claim @atlas == Atlas.of(@network)
  claim @atlas.allowed_delays.size == @network.stations.size
  claim every station, site in @network.stations {
    @atlas.allowed_delays[station] == site.allowed_delay_seconds.units
  }

  // The figures are for the statuses that are shown beside them.
  claim are_vaults_of(@vaults, @network)
  claim @board.delays == board.delays_of(@atlas, @vaults)
  claim are_possible(@board.delays, @atlas)
  claim @board.faulty == board.faulty_of(@vaults)

  // A spare changes no figure while its station is on time.
  claim every station, vault in @vaults {
    if vault.status is :on_time { @board.delays[station] == @atlas.allowed_delays[station] }
  }

  // A station that has no spare, or a silent one, counts just as it would by itself.
  claim every station, vault in @vaults {
    if vault.spare_status is none | some(:silent) {
      @board.delays[station] == vault.status.delay(@atlas.allowed_delays[station])
    }
  }

  // The map is never left over from other delays, or from another city.
  claim @atlas.city_count == @network.cities.size and @board.focus.city < @atlas.city_count
  claim @board.map == forecast.outlooks(
    @atlas,
    forecast.detections(@atlas, @board.delays),
    @board.focus.scope,
    @board.focus.city,
  )

  // Nor are the cities' figures or the repair list.
  claim @board == Board.of(@atlas, @board.delays, @board.faulty, @board.focus)
  claim is_ranking(
    @board.repairs,
    @atlas,
    @board.delays,
    @board.faulty,
    @board.focus.scope,
    @board.focus.cities(@atlas),
  )
  claim @board.has_no_negative_figure()

  claim every request in @requests {
    if request is :focus(focus) { focus.city < @atlas.city_count }
  }

// The scopes that the user can choose, in order.
fn scopes_of(network: Network) -> List<Scope> {
  zones = network.zones else return [:whole_grid]
  [Scope.all_zones] + List.filled_by(zones.size, zone => Scope.zone(zone)) + [Scope.whole_grid]
}

pub fn App.new(take network: Network, now: Moment) -> App {
  atlas = Atlas.of(network)
  heartbeats = Heartbeats.new(network)
  vaults = heartbeats.vaults(network, now)
  first_board = Board.for_vaults(atlas, vaults, Focus { scope: scopes_of(network)[0] })
  cursor: (Size, Size) = (network.grid.columns / 2, network.grid.rows / 2)
  App { network, atlas, heartbeats, now, vaults, board: first_board, cursor }
}

// Brings the statuses and the figures up to date with the heartbeats, the time and the requests.
pub fn App.refresh(edit self, now: Moment) {
  // Switching a station off makes it silent, and leaves its spare alone.
  claim every station, heard in @heartbeats.vaults(@network, now) {
    @vaults[station]
      == if @switched_off.has(station) { Vault { ..heard, status: :silent } } else { heard }
  }

  // Every other sensor has the status that its latest heartbeat gives it.
  claim every station, site in @network.stations {
    every role: Role {
      if @real_status(station, role) is some(status) {
        is_status_of(
          status,
          (old @heartbeats).latest[@network.sensor(station, role)],
          site,
          @network,
          now,
        )
      }
    }
  }

  // One that's found silent stays so until it's heard again, whatever the clock does.
  claim every station, site in @network.stations {
    every role: Role {
      if @real_status(station, role) is some(:silent) {
        latest = @heartbeats.latest[@network.sensor(station, role)]
        every any_time: Moment { is_status_of(:silent, latest, site, @network, any_time) }
      }
    }
  }

  (focus, switched_off) = @take_requests()
  @heartbeats.mark_lapsed(@network, now)
  vaults = pretend_silent(@heartbeats.vaults(@network, now), switched_off)
  @let_go_if_repaired(vaults)
  (@now, @switched_off) = (now, switched_off)
  @update_figures(vaults, focus)
}

// A sensor's status, unless there's no such sensor or it's switched off.
spec fn App.real_status(self, station: Size, role: Role) -> Status? {
  if role is :station and @switched_off.has(station) { return none }
  (try @vaults.get(station)).status_of(role)
}

fn pretend_silent(heard: [Vault], switched_off: Set<Size>) -> List<Vault> {
  List.filled_by(heard.size, station => {
    vault = heard[station]
    if switched_off.has(station) { Vault { ..vault, status: :silent } } else { vault }
  })
}

// The figures are worked out again only if something that they go by has changed.
fn App.update_figures(edit self, take vaults: List<Vault>, focus: Focus) {
  proved require are_vaults_of(vaults, @network), focus.city < @atlas.city_count

  // `refresh` needs this for its proof.
  claim identical(self, App { ..old self, vaults, board: @board })

  if not @board.is_for(@atlas, vaults, focus) { @board = Board.for_vaults(@atlas, vaults, focus) }
  @vaults = vaults
}

// Says that there are requests, so the next refresh should come at once.
pub fn App.is_behind(self) -> Bool { not @requests.is_empty() }

// Goes through the requests in order, and returns the focus and the switched-off stations that they
// leave. It stops at one that goes by the repair list, if those before it may have reordered that
// list.
fn App.take_requests(edit self) -> (Focus, Set<Size>) {
  // `refresh` needs both of these for its proof.
  claim result.0.city < @atlas.city_count
  claim identical(self, App { ..old self, requests: @requests, chosen_station: @chosen_station })

  var focus = @board.focus, switched_off = copy @switched_off
  while @requests.first() is some(request) {
    is_list_stale = focus != @board.focus or switched_off != @switched_off
    if is_list_stale and @goes_by_list(request) { break }
    match @requests.remove(0) {
      :focus(wanted) => focus = wanted
      :toggle_selected => {
        station = @hold_selected()
        if not switched_off.add(station) { switched_off.swap_remove(station) }
      }
      :stop_pretending => switched_off = Set()
      :select(selection) => @select_now(selection)
    }
  }

  (focus, switched_off)
}

fn App.goes_by_list(self, request: Request) -> Bool {
  match request {
    :focus(_) | :stop_pretending => false
    :toggle_selected => @follows_first_row()
    :select(selection) => selection is not :follow_first_row
  }
}

// Switches the selected station off, or stops pretending that it is. There's no way to pretend that
// a silent station works.
pub fn App.toggle_selected(edit self) { @requests.push(:toggle_selected) }

pub fn App.stop_pretending(edit self) { @requests.push(:stop_pretending) }

// The focus that the board will have, once the requests have been carried out.
pub fn App.wanted_focus(self) -> Focus {
  claim result.city < @atlas.city_count

  for request in reverse @requests {
    if request is :focus(focus) { return focus }
  }

  @board.focus
}

// Moves this many cities down the list, or up if it's negative, going round at the ends.
pub fn App.change_city(edit self, step: Int) {
  focus = @wanted_focus()
  city = (focus.city + step).floor_mod(@network.cities.size)
  @requests.push(:focus(Focus { ..focus, city }))
}

// Moves this many scopes on, or back if it's negative, going round at the ends.
pub fn App.change_scope(edit self, step: Int) {
  focus = @wanted_focus()
  scopes = scopes_of(@network)
  current = scopes.find(focus.scope) else panic("the scope is one of the network's")
  @requests.push(:focus(Focus { ..focus, scope: scopes[(current + step).floor_mod(scopes.size)] }))
}

pub fn App.toggle_ranking(edit self) {
  focus = @wanted_focus()
  @requests.push(:focus(Focus { ..focus, ranks_for_all: not focus.ranks_for_all }))
}

pub fn App.toggle_layer(edit self) {
  @layer = if @layer is :warning { :loss } else { :warning }
}

pub fn App.city(self) -> read City { @network.cities[@board.focus.city] }

// Returns how long ago a station was last heard, unless that was never, or isn't in the past.
pub fn App.silence_of(self, station: Size) -> Duration? {
  beat = try @heartbeats.latest[station]
  if beat.received <= @now { @now - beat.received } else { none }
}

// Returns the measured delay of a station's spare, or none if that's silent.
pub fn App.spare_delay(self, station: Size) -> Millis? {
  if not @vaults[station].has_working_spare() { return none }
  @heartbeats.latest[@network.sensor(station, :spare)]?.delay
}

// The cursor stops at the edges of the grid.
pub fn App.move_cursor(edit self, east: Int, south: Int) {
  @cursor = (
    (@cursor.0 + east).clamp(0, @network.grid.columns - 1),
    (@cursor.1 + south).clamp(0, @network.grid.rows - 1),
  )
}

pub fn App.cursor_place(self) -> Size { @network.grid.place_at(@cursor.0, @cursor.1) }

// Returns how many of the stations in a place's range are working, themselves or by their spares,
// and how many there are.
pub fn App.stations_near(self, place: Size) -> (Size, Size) {
  claim result.0 == @atlas.places[place].listeners.count(listener => {
    @vaults[listener.station].has_working_sensor()
  })

  listeners = @atlas.places[place].listeners
  (listeners.count(listener => @board.delays[listener.station] is not none), listeners.size)
}

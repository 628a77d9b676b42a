// The line above the panels, and those below them.
import time
import extra/term_ui as ui
import extra/tui { Run, Style }
import ./app { App }
import ./health
import ./wording { brief_delay, roughly, seconds }

// The line about a station that has a spare is kept within this many columns.
const line_width = 80

pub const on_time_style = Style { color: :green }
pub const late_style = Style { color: :yellow }
pub const silent_style = Style { color: :red }

pub fn show_header(app: App) {
  on_time = app.vaults.count(vault => vault.status is :on_time)
  silent = app.vaults.count(vault => vault.status is :silent)
  late = app.vaults.size - on_time - silent
  clock = time.time_of_day(app.now)
  ui.row(gap: 2, () => {
    if app.switched_off.is_empty() {
      ui.label(app.network.name, style: Style { bold: true }, width: :fill)
    } else {
      banner = "WHAT IF: {app.switched_off.size} off. Press u to undo."
      ui.label(banner, style: Style { color: :magenta, bold: true }, width: :fill)
    }

    ui.label("{on_time} on time", style: on_time_style)
    ui.label("{late} late", style: late_style)
    ui.label("{silent} silent", style: silent_style)
    ui.label("{clock.hour.zero_pad(2)}:{clock.minute.zero_pad(2)}:{clock.second.zero_pad(2)} UTC")
  })
}

pub fn show_footer(app: App) {
  ui.label(place_text(app))
  station_line(app)
  feed_notice(app)
  ui.key_help()
}

// Describes an earthquake at the cursor.
fn place_text(app: App) -> Text {
  place = app.cursor_place()
  outlook = app.board.map[place]
  (working, in_range) = app.stations_near(place)
  verdict = match outlook.warning {
    :uncovered => "uncovered, needs {app.network.required_detections} stations"
    :lead(0) => "too late to warn, {seconds(outlook.lost())} lost"
    :lead(millis) => "{seconds(millis)} of warning, {seconds(outlook.lost())} lost"
  }

  center = wording.position(app.network.grid.center_of(place))
  if outlook.counts() {
    "At {center}: {verdict}. {working} of {in_range} in range work."
  } else {
    "At {center}: {verdict}. Doesn't count. {working}/{in_range} work."
  }
}

// A part of the station's line, and what to say if there's no room for it.
data Phrase { text: Text, brief: Text }

fn station_line(app: App) {
  station = app.selected_station()
  site = app.network.stations[station]
  var code = Text(site.code), phrases: List<Phrase> = [heard_phrase(app, station)]
  if repair_phrase(app) is some(phrase) { phrases.push(phrase) }
  if site.spare is not none {
    phrases.insert(1, spare_phrase(app, station))
    for at in reverse 0..phrases.size {
      if code.size + joined(phrases).size > line_width { phrases[at].text = phrases[at].brief }
    }

    room = max(line_width - joined(phrases).size, wording.least_width(code))
    code = wording.shortened_code(site.code, room)
  }

  ui.styled_text(
    [Run { text: code, style: Style { bold: true } }, Run { text: joined(phrases) }],
    wraps: false,
  )
}

fn joined(phrases: [Phrase]) -> Text { phrases.map(phrase => " {phrase.text}").join("") }

fn heard_phrase(app: App, station: Size) -> Phrase {
  beat = app.heartbeats.latest[station]
    else return Phrase { text: "never heard.", brief: "never heard." }

  age = if app.silence_of(station) is some(age) { "{roughly(age)} ago" } else { "just now" }
  allowed = health.allowed_delay(app.network.stations[station])
  Phrase {
    text: "heard {age}, delay {seconds(beat.delay, 2)} of {seconds(allowed, 2)}.",
    brief: "heard {age}, {brief_delay(beat.delay)}/{brief_delay(allowed)}.",
  }
}

fn spare_phrase(app: App, station: Size) -> Phrase {
  delay = app.spare_delay(station)
    else return Phrase { text: "Its spare is silent.", brief: "Spare silent." }

  Phrase { text: "Its spare's delay is {seconds(delay, 2)}.", brief: "Spare {brief_delay(delay)}." }
}

// Says what repairing the selected station would do for uncovered places, if anything.
fn repair_phrase(app: App) -> Phrase? {
  repair = try app.board.repairs.get(app.selected_row())
  if repair.covers > 0 {
    return Phrase {
      text: "A repair covers {repair.covers.with_noun("place", "places")}.",
      brief: "Repair covers {repair.covers}.",
    }
  }

  if repair.helps == 0 { return none }
  Phrase {
    text: "Helps cover {repair.helps}, with other repairs.",
    brief: "Helps cover {repair.helps}.",
  }
}

// This always takes one row. If the map changed its size when a notice came, its tiles would be
// regrouped, and one might seem to improve.
fn feed_notice(app: App) {
  if app.feed_problem is some(problem) {
    ui.label("Can't read the heartbeats: {problem}", style: Style { color: :red, bold: true })
  } else if app.heartbeats.last_skipped is some(line) {
    count = app.heartbeats.skipped_count.with_noun("line", "lines")
    notice = "Skipped {count}. Last, {line.problem.message(app.network)}: {line.text}"
    ui.label(notice, style: Style { color: :yellow })
  } else {
    ui.label(" ")
  }
}

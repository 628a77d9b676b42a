// A station's state in the repair list, and how that's written.
import extra/tui { Style }
import ./app { App }
import ./health { Status }
import ./map_view { station_mark }
import ./status_lines { late_style, on_time_style, silent_style }
import ./warning { Millis }
import ./wording { roughly, seconds }

pub type State =
  | on_time
  | spare_down
  | late(delay: Millis)
  | on_spare
  | silent(age: Duration?)
  | switched_off

pub fn State.of(app: App, station: Size) -> State {
  if app.switched_off.has(station) { return :switched_off }
  vault = app.vaults[station]
  match vault.status {
    :on_time if vault.spare_status is some(:silent) => :spare_down
    :on_time => :on_time
    :late(delay) => :late(delay)
    :silent if vault.has_working_spare() => :on_spare
    :silent => :silent(app.silence_of(station))
  }
}

pub fn State.text(self) -> Text {
  match self {
    :on_time => "on time"
    :spare_down => "spare down"
    :late(delay) => "late {delay_text(delay)}"
    :on_spare => "on spare"
    :silent(some(age)) => "silent {roughly(age)}"
    :silent(none) => "silent"
    :switched_off => "what if off"
  }
}

// Returns the text if it fits this width, and otherwise a shorter one, if there is one.
pub fn State.fitted_text(self, width: Size) -> Text {
  whole = @text()
  if whole.size <= width { return whole }
  match self {
    :spare_down => "×spare"
    :late(delay) => marked(:late(delay), delay_text(delay), width) else "late"
    :on_spare => "spare"
    :silent(some(age)) => marked(:silent, roughly(age), width) else "silent"
    :on_time | :silent(none) | :switched_off => whole
  }
}

// Writes a time after the map's mark. Returns none if that doesn't fit, since part of a time would
// read as another.
fn marked(status: Status, time: Str, width: Size) -> Text? {
  if time.size < width { station_mark(status).text + time } else { none }
}

fn delay_text(delay: Millis) -> Text {
  if delay < 100_000 { seconds(delay) } else { roughly(Duration.from_ms(delay)) }
}

pub fn State.style(self) -> Style {
  match self {
    :on_time => on_time_style
    :spare_down | :late(_) => late_style
    :on_spare | :silent(_) | :switched_off => silent_style
  }
}

test "a state is shortened as its room shrinks, and never shows part of a time" {
  expect [10, 9, 6, 5].map(width => State.late(14_000).fitted_text(width))
    == ["late 14.0s", "!14.0s", "!14.0s", "late"]
  expect [10, 9, 4, 3].map(width => State.silent(30s).fitted_text(width))
    == ["silent 30s", "×30s", "×30s", "silent"]
}

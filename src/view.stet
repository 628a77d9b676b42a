// What the screen shows, and what each key does.
import extra/term_ui as ui
import ./network { Network }

pub fn show(network: Network) {
  ui.panel(network.name, height: :fill, () => {
    for station in network.stations { ui.label(station.code) }
  })

  if ui.is_pressed(:char('q'), help: "quit") { ui.quit() }
  ui.key_help()
}

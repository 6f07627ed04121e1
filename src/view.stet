// What the screen shows, and what each key does.
import extra/term_ui as ui
import ./app { App }
import ./timecode
import ./wording { Wording }

// This runs again after every key, so change the state only inside a handler.
pub fn show(edit app: App) {
  app.selected = ui.list("captions", app.cues.size, app.selected, at => {
    cue = app.cues[at]
    ui.label("{timecode.format(cue.start)}  {Wording.of(cue.text)?.text else ""}")
  })

  if ui.is_pressed(:char('q'), mods: :ctrl, help: "quit") { ui.quit() }
  ui.key_help()
}

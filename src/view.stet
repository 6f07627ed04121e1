// What the screen shows, and what each key does.
import extra/term_ui as ui
import ./app { App }
import ./timecode

// This runs again after every key, so change the state only inside a handler.
pub fn show(edit app: App) {
  app.selected = ui.list("captions", app.track.size(), app.selected, at => {
    caption = app.track.captions[at]
    ui.label("{timecode.format(caption.start)}  {caption.wording.text}")
  })

  if ui.is_pressed(:char('q'), mods: :ctrl, help: "quit") { ui.quit() }
  ui.label(app.notice)
  ui.key_help()
}

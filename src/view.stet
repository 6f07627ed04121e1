// What the screen shows, and what each key does.
import extra/term_ui as ui
import ./app { App }
import ./breaks
import ./timecode

// This runs again after every key, so change the state only inside a handler.
pub fn show(edit app: App) {
  app.selected = ui.list("captions", app.track.size(), app.selected, at => {
    caption = app.track.captions[at]
    lines = breaks.lines(caption.wording, app.limits.width)
    ui.label("{timecode.format(caption.start)}  {lines[0]}")
    ui.label("{timecode.format(caption.end)}  {lines.get(1) else ""}")
  })

  if ui.is_pressed(:char('q'), mods: :ctrl, help: "quit") { ui.quit() }
  ui.label(app.notice)
  ui.key_help()
}

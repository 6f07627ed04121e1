// What the screen shows, and what each key does.
import extra/term_ui as ui
import extra/tui { Style }
import ./app { App }
import ./timeline

// This runs again after every key, so change the state only inside a handler.
pub fn show(edit app: App) {
  if ui.is_pressed(:up) { app.selected = max(app.selected - 1, 0) }
  if ui.is_pressed(:down) { app.selected = min(app.selected + 1, app.track.size() - 1) }
  if ui.is_pressed(:char('q'), mods: :ctrl, help: "quit") { ui.quit() }

  title_bar(app)
  ui.canvas((edit frame) => timeline.draw(edit frame, app.track, app.limits, app.selected))
  ui.label(app.notice)
  ui.key_help()
}

fn title_bar(app: App) {
  too_fast = app.track.too_fast(app.limits.speed).size
  total = app.track.size().with_noun("caption", "captions")
  count = if too_fast == 0 { "none" } else { "{too_fast}" }
  ui.label(
    "{total}, {count} too fast (over {app.limits.speed} cps) ",
    style: Style { reverse: true },
    align: :right,
  )
}

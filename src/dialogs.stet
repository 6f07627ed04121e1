// The boxes that open over the captions. A choice that loses work takes a Ctrl key, since the user
// may still be typing when a box opens.
import extra/term_ui as ui
import ./app { App }

pub fn show(edit app: App) {
  dialog = app.dialog else return
  match dialog {
    :confirm_quit => confirm_quit(edit app)
    :confirm_overwrite(then_quits) => confirm_overwrite(edit app, then_quits)
  }
}

fn confirm_quit(edit app: App) {
  ui.dialog("quit", "Save your changes?", width: :fixed(64), () => {
    if ui.is_pressed(:char('s'), mods: :ctrl, help: "save and quit") { app.save(then_quits: true) }
    if ui.is_pressed(:char('d'), mods: :ctrl, help: "discard") { app.has_quit = true }
    if ui.is_pressed(:escape, help: "go back") { app.dialog = none }
    ui.key_help()
  })
}

fn confirm_overwrite(edit app: App, then_quits: Bool) {
  ui.dialog("overwrite", "The file has changed", gap: 1, () => {
    ui.text("Something else has written to it since you opened or saved it.")
    if ui.is_pressed(:char('o'), mods: :ctrl, help: "overwrite it") {
      app.save(then_quits, overwrites: true)
    }

    if ui.is_pressed(:escape, help: "go back") { app.dialog = none }
    ui.key_help()
  })
}

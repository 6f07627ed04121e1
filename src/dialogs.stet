// The boxes that open over the captions. A choice that loses work takes a Ctrl key, since the user
// may still be typing when a box opens.
import extra/term_ui as ui
import ./app { App }
import ./cursor { Place, text_end }
import ./offers { Offer }
import ./report

pub fn show(edit app: App) {
  dialog = app.dialog else return

  // If nothing took Ctrl-Z, term_ui would suspend the program.
  ui.intercept_keys(event => event is :key(:char('z'), :ctrl))

  match dialog {
    :confirm_quit => confirm_quit(edit app)
    :confirm_overwrite(then_quits) => confirm_overwrite(edit app, then_quits)
    :too_fast(selected) => too_fast(edit app, selected)
    :whole_file(offered, selected) => whole_file(edit app, offered, selected)
    :replace(find, by) => find_and_replace(edit app, find, by)
  }
}

fn confirm_quit(edit app: App) {
  ui.dialog("quit", "Save your changes?", width: :fixed(64), () => {
    if ui.is_pressed(:char('s'), mods: :ctrl, help: "save and quit") { app.save(then_quits: true) }
    if ui.is_pressed(:char('d'), mods: :ctrl, help: "discard") { app.has_quit = true }
    if ui.is_pressed(:escape, help: "go back") { app.dialog = none }
    ui.key_help()
  })
}

fn confirm_overwrite(edit app: App, then_quits: Bool) {
  ui.dialog("overwrite", "The file has changed", gap: 1, () => {
    ui.text("Something else has written to it since you opened or saved it.")
    if ui.is_pressed(:char('o'), mods: :ctrl, help: "overwrite it") {
      app.save(then_quits, overwrites: true)
    }

    if ui.is_pressed(:escape, help: "go back") { app.dialog = none }
    ui.key_help()
  })
}

fn too_fast(edit app: App, selected: Size) {
  listed = app.editor.track
  limit = app.editor.limits.speed
  found = listed.too_fast(limit)
  ui.dialog("too fast", report.heading(found.size, limit), width: :percent(95), gap: 1, () => {
    chosen = ui.list("captions", found.size, selected, height: :at_most(10), row => {
      ui.label(report.entry(listed, found[row]))
    })

    app.dialog = :too_fast(chosen)

    if ui.is_pressed(:enter, help: "go to the caption") {
      app.editor.go_to(Place { at: found[chosen], offset: text_end })
      app.dialog = none
    }

    if ui.is_pressed(:escape, help: "close") { app.dialog = none }
    if ui.is_pressed(:char('q'), mods: :ctrl, help: "quit") { app.ask_to_quit() }
    ui.key_help()
  })
}

fn whole_file(edit app: App, offered: [Offer], selected: Size) {
  ui.dialog("whole file", "Change the whole file", gap: 1, () => {
    chosen = ui.list("offers", offered.size, selected, height: :fit, row => {
      ui.label(offered[row].name.pad_end(8) + offered[row].outcome)
    })

    app.dialog = :whole_file(offered, chosen)

    if ui.is_pressed(:enter, help: "apply") {
      app.editor.revise(offered[chosen].track)
      app.dialog = none
    }

    if ui.is_pressed(:escape, help: "close") { app.dialog = none }
    if ui.is_pressed(:char('q'), mods: :ctrl, help: "quit") { app.ask_to_quit() }
    ui.key_help()
  })
}

fn find_and_replace(edit app: App, take find: Text, take by: Text) {
  ui.dialog("replace", "Replace throughout the file", width: :fixed(64), gap: 1, () => {
    is_find_entered = field("Find", edit find)
    is_by_entered = field("Replace", edit by)
    app.dialog = :replace(find, by)

    if is_find_entered or is_by_entered { app.replace_all(find, by) }
    if ui.is_pressed(:escape) { app.dialog = none }
    if ui.is_pressed(:char('q'), mods: :ctrl) { app.ask_to_quit() }

    // `key_help` wouldn't list the keys that the fields take.
    ui.label("tab switch  enter replace  escape close  ctrl+q quit", style: ui.theme().muted)
  })
}

// Returns true when Enter is pressed in it.
fn field(name: Str, edit value: Text) -> Bool {
  var is_entered = false
  ui.row(() => {
    ui.label(name, width: :fixed(9))
    is_entered = ui.text_input(name, edit value)
  })

  is_entered
}

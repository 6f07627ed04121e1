// What the screen shows.
import extra/term_ui as ui
import extra/tui { Frame, Style }
import ./app { App }
import ./advice
import ./dialogs
import ./editor { Editor }
import ./keys
import ./report
import ./timeline

const input_rows = 2

const key_hints: List<List<(Text, Text)>> = [
  [
    ("↑↓", "move"),
    ("Tab", "next too fast"),
    ("Enter", "split"),
    ("Bksp/Del", "at an end: join"),
    ("^X", "replace"),
  ],
  [
    ("^T", "borrow time"),
    ("^G", "recut"),
    ("^L", "lock"),
    ("^Z", "undo"),
    ("^Y", "redo"),
    ("^R", "list"),
    ("^S", "save"),
    ("^Q", "quit"),
  ],
]

// This runs again after every key, so change the state only inside a handler.
pub fn show(edit app: App) {
  if app.dialog is none {
    ui.intercept_keys(event => {
      keys.handle(edit app, event)
      true
    })
  }

  title_bar(app)
  ui.canvas((edit frame) => timeline.draw(edit frame, app.editor))
  ui.panel(passage_title(app.editor), padding: (1, 0), () => {
    ui.canvas(height: :fixed(input_rows), (edit frame) => {
      draw_input(edit frame, app.editor, has_cursor: app.dialog is none)
    })

    ui.text(advice.about(app.editor), style: Style { color: :cyan })
  })

  ui.row(padding: (1, 0), () => ui.text(app.notice, style: Style { color: :yellow }, width: :fill))
  for hints in key_hints { hint_line(hints) }

  dialogs.show(edit app)
  if app.has_quit { ui.quit() }
}

fn passage_title(editor: Editor) -> Text {
  (from, to) = editor.passage_range()
  match to - from {
    0 => "No text: leaving this caption removes it, unless it's the only one"
    1 => "Caption {to}"
    else => "Captions {from + 1} to {to}, split to fit"
  }
}

fn draw_input(edit frame: Frame, editor: Editor, has_cursor: Bool) {
  (rows, cursor) = editor.input().visible_rows(frame.columns, frame.rows)
  for row, runs in rows { frame.put_row(0, row, runs) }
  if has_cursor { frame.cursor = cursor }
}

fn hint_line(hints: [(Text, Text)]) {
  var runs = List<tui.Run>()
  for (key, action) in hints {
    runs.push(tui.Run { text: " {key}", style: Style { bold: true } })
    runs.push(tui.Run { text: " {action} ", style: Style { dim: true } })
  }

  ui.styled_text(runs, wraps: false)
}

fn title_bar(app: App) {
  speed = app.editor.limits.speed
  state = if app.has_unsaved_changes() { "unsaved · " } else { "" }
  ui.row(gap: 1, padding: (1, 0), style: Style { reverse: true }, () => {
    ui.label(app.file.name(), width: :fill)
    ui.label("{state}{report.caption_counts(app.editor.track, speed)} (over {speed} cps)")
  })
}

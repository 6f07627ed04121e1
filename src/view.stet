// What the screen shows.
import extra/term_ui as ui
import extra/tui { Frame, Style }
import ./app { App }
import ./editor { Editor }
import ./keys
import ./timeline

const input_rows = 2

const key_hints: List<List<(Text, Text)>> = [
  [
    ("↑↓", "move"),
    ("Tab", "next too fast"),
    ("Enter", "split"),
    ("Backspace/Del", "at an end: join"),
  ],
  [("^Z", "undo"), ("^Y", "redo"), ("^Q", "quit")],
]

// This runs again after every key, so change the state only inside a handler.
pub fn show(edit app: App) {
  ui.intercept_keys(event => keys.handle(edit app, event))

  title_bar(app.editor)
  ui.canvas((edit frame) => timeline.draw(edit frame, app.editor))
  ui.panel(passage_title(app.editor), padding: (1, 0), () => {
    ui.canvas(height: :fixed(input_rows), (edit frame) => draw_input(edit frame, app.editor))
  })

  ui.label(" {app.notice}", style: Style { color: :yellow })
  for hints in key_hints { hint_line(hints) }
}

fn passage_title(editor: Editor) -> Text {
  (from, to) = editor.passage_range()
  match to - from {
    0 => "No text: leaving this caption removes it, unless it's the only one"
    1 => "Caption {to}"
    else => "Captions {from + 1} to {to}, split to fit"
  }
}

fn draw_input(edit frame: Frame, editor: Editor) {
  (rows, cursor) = editor.input().visible_rows(frame.columns, frame.rows)
  for row, runs in rows { frame.put_row(0, row, runs) }
  frame.cursor = cursor
}

fn hint_line(hints: [(Text, Text)]) {
  var runs = List<tui.Run>()
  for (key, action) in hints {
    runs.push(tui.Run { text: " {key}", style: Style { bold: true } })
    runs.push(tui.Run { text: " {action} ", style: Style { dim: true } })
  }

  ui.styled_text(runs, wraps: false)
}

fn title_bar(editor: Editor) {
  too_fast = editor.track.too_fast(editor.limits.speed).size
  total = editor.track.size().with_noun("caption", "captions")
  count = if too_fast == 0 { "none" } else { "{too_fast}" }
  ui.label(
    "{total}, {count} too fast (over {editor.limits.speed} cps) ",
    style: Style { reverse: true },
    align: :right,
  )
}

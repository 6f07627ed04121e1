// Short ways to press keys, and to place and find the cursor, in tests.
import extra/term_ui as ui
import extra/tui
import ./app { App }
import ./cursor { Place }
import ./files { opened }
import ./helpers { Row }
import ./view

// A Session runs the view with no terminal.
pub fn frame_after(edit app: App, keys: Str) -> tui.Frame {
  var session = ui.Session.new((80, 24))
  session.send_keys(keys)
  session.render((edit provider) => with ui.View = edit provider { view.show(edit app) })
}

pub fn screen_after(edit app: App, keys: Str) -> Text { frame_after(edit app, keys).text() }

// Opens the captions, with the cursor where one has a bar.
pub fn opened_at_bar(rows: [Row]) -> App {
  var app = opened(rows.map(((start, end, text)) => (start, end, text.replace("|", ""))))
  for at, row in rows {
    if row.2.find('|') is some(offset) { app.editor.go_to(Place { at, offset }) }
  }

  app
}

pub fn text_with_bar(app: App) -> Text {
  "{app.editor.input().before_cursor}|{app.editor.input().after_cursor}"
}

// What each key does. There are no modes, so any key that isn't a command goes to the text.
import extra/term_ui as ui
import extra/tui
import ./app { App }

const captions_per_page = 10

// Returns false for a key that's left to the terminal library.
pub fn handle(edit app: App, event: tui.Event) -> Bool {
  if event is :key(:char('c'), :ctrl) { return false }
  app.notice.clear()
  run_command(edit app, event) catch refusal { app.notice = refusal.message }
  true
}

fn run_command(edit app: App, event: tui.Event) {
  edit editor = app.editor
  match event {
    :key(:char('q'), :ctrl) => ui.quit()
    :key(:char('z') | :char('_'), :ctrl) => editor.undo()
    :key(:char('y'), :ctrl) => editor.redo()
    :key(:enter, :plain) => editor.split()
    :key(:backspace, :plain) | :key(:char('h'), :ctrl) => editor.delete_left()
    :key(:delete, :plain) => editor.delete_right()
    :key(:left, :plain) => editor.move_left()
    :key(:right, :plain) => editor.move_right()
    :key(:up, _) | :key(:char('p'), :ctrl) => editor.move_by(-1)
    :key(:down, _) | :key(:char('n'), :ctrl) => editor.move_by(1)
    :key(:page_up, _) => editor.move_by(-captions_per_page)
    :key(:page_down, _) => editor.move_by(captions_per_page)
    :key(:home, :ctrl) => editor.move_by(-editor.track.size())
    :key(:end, :ctrl) => editor.move_by(editor.track.size())
    :key(:tab, :plain) => if not editor.go_to_too_fast() { app.notice = "No caption is too fast." }
    else => editor.enter(event)
  }
}

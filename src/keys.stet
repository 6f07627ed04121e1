// What each key does. There are no modes, so any key that isn't a command goes to the text.
import extra/tui
import ./app { App }

const captions_per_page = 10

pub fn handle(edit app: App, event: tui.Event) {
  app.notice.clear()
  run_command(edit app, event) catch refusal { app.notice = refusal.message }
}

fn run_command(edit app: App, event: tui.Event) {
  match event {
    :key(:char('q') | :char('c'), :ctrl) => app.ask_to_quit()
    :key(:char('s'), :ctrl) => app.save()
    :key(:char('r'), :ctrl) => app.list_too_fast()
    :key(:char('g'), :ctrl) => app.show_offers()
    :key(:char('x'), :ctrl) => app.dialog = :replace("", "")
    :key(:char('z') | :char('_'), :ctrl) => app.editor.undo()
    :key(:char('y'), :ctrl) => app.editor.redo()
    :key(:char('t'), :ctrl) => app.editor.borrow()
    :key(:char('l'), :ctrl) => app.editor.toggle_lock()
    :key(:enter, :plain) => app.editor.split()
    :key(:backspace, :plain) | :key(:char('h'), :ctrl) => app.editor.delete_left()
    :key(:delete, :plain) => app.editor.delete_right()
    :key(:left, :plain) => app.editor.move_left()
    :key(:right, :plain) => app.editor.move_right()
    :key(:up, _) | :key(:char('p'), :ctrl) => app.editor.move_by(-1)
    :key(:down, _) | :key(:char('n'), :ctrl) => app.editor.move_by(1)
    :key(:page_up, _) => app.editor.move_by(-captions_per_page)
    :key(:page_down, _) => app.editor.move_by(captions_per_page)
    :key(:home, :ctrl) => app.editor.move_by(-app.editor.track.size())
    :key(:end, :ctrl) => app.editor.move_by(app.editor.track.size())
    :key(:tab, :plain) => if not app.editor.go_to_too_fast() {
      app.notice = "No caption is too fast."
    }
    else => app.editor.enter(event)
  }
}

// Presses keys at random, and checks the rules in NOTES.md on the whole program's state.
import system { FakeDisk }
import extra/term_ui as ui
import ./helpers { rows_of }
import ./limits { Limits }
import ./track { Track }
import ./view

with Fs, Disk, FileInfo, FileControl = FakeDisk.new()

table Press | keys: Str             | changes_words: Bool {
  word      | "tide, "              | true
  sentence  | " Et voilà. On we go" | true
  erase     | "\x05\x15"            | true
  backspace | "\x7f"                | true
  delete    | "\x1b[3~"             | true
  undo      | "\x1a"                | true
  redo      | "\x19"                | true
  split     | "\r"                  | false
  join_back | "\x01\x7f"            | false
  join_next | "\x05\x1b[3~"         | false
  left      | "\x1b[D"              | false
  right     | "\x1b[C"              | false
  word_left | "\x1bb"               | false
  up        | "\x1b[A"              | false
  down      | "\x1b[B"              | false
  next_fast | "\t"                  | false
  lock      | "\x0c"                | false
  borrow    | "\x14"                | false
}

// Each key redraws the screen and reflows all that's been typed, so long runs are slow.
type Presses = List<Press> where it.size <= 60

const narrow = Limits { speed: 17, width: 12 }

fn crowded() -> App {
  Fs.write_file(
    "a.srt",
    """
      00:00:00,100 --> 00:00:00,400
      One two, three.
      00:00:00,400 --> 00:00:00,402
      Four five
      00:00:00,402 --> 00:00:02,000
      Six seven
      00:00:02,200 --> 00:00:02,500
      Eight nine ten.
      """,
  )
  App.open("a.srt", narrow)
}

fn press(edit app: App, keys: Str) {
  var session = ui.Session.new((80, 24))
  session.send_keys(keys)
  _ = session.render((edit provider) => with ui.View = edit provider { view.show(edit app) })
}

// A split may fall inside a word, so this leaves out the spaces.
fn letters(shown: Track) -> Text { rows_of(shown).map(row => row.2.replace(" ", "")).join("") }

test "the rules hold whatever is pressed" (presses: Presses) {
  var app = crowded()
  for each in presses {
    before = app.editor.track
    press(edit app, each.keys)
    after = app.editor.track

    rows = rows_of(after)
    for at in 1..rows.size { expect rows[at - 1].1 <= rows[at].0 }
    if not each.changes_words { expect letters(after) == letters(before) }
    if each is :borrow {
      for caption in before.captions {
        if caption.is_locked { expect after.captions.has(caption) }
      }
    }
  }

  app.save()
  expect App.open("a.srt", narrow).editor.track == app.editor.track
}

test "undo goes all the way back, and redo all the way forward" (presses: Presses) {
  var app = crowded()
  opened = app.editor.track
  for each in presses { press(edit app, each.keys) }
  edited = app.editor.track

  var steps = 0
  loop {
    app.editor.undo() catch _ { break }
    steps += 1
  }

  expect app.editor.track == opened
  for _ in 0..steps { app.editor.redo() }
  expect app.editor.track == edited
}

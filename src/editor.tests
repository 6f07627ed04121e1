import ./helpers { Row, rows_of, track_of }

const three: List<Row> = [(0, 1000, "One two."), (1500, 2500, "Three four."), (2500, 2600, "Five.")]

// Its lines are short, so that a few words fill a caption.
fn editor_of(rows: [Row]) -> Editor { Editor(track_of(rows), Limits { width: 12 }) }

fn Editor.rows(self) -> List<Row> { rows_of(@track) }

fn Editor.type_text(edit self, text: Str) {
  for char in text.chars { @enter(:key(:char(char), :plain)) }
}

fn Editor.erase(edit self) { @enter(:key(:char('u'), :ctrl)) }

test "rewording changes the text and not the times" {
  var editor = editor_of(three)
  editor.type_text("  Go ")
  editor.enter(:paste("on\r\nnow"))
  expect editor.rows() == [(0, 1000, "One two. Go on now"), three[1], three[2]]
}

test "a caption splits as it outgrows two lines, and joins up again as it shrinks" {
  var editor = editor_of(three)
  editor.type_text(" And on we go again")
  expect editor.rows()[..3] == [(0, 307, "One two."), (307, 1000, "And on we go again"), three[1]]
  expect editor.place() == Place { at: 1, offset: 18 }

  for _ in 0..6 { editor.enter(:key(:backspace, :plain)) }
  expect editor.rows() == [(0, 1000, "One two. And on we go"), three[1], three[2]]
}

test "a caption with no time to share stays whole" {
  var editor = editor_of([(0, 1, "One two.")])
  editor.type_text(" And on we go again")
  expect editor.rows() == [(0, 1, "One two. And on we go again")]
}

test "an erased caption becomes silence, and its neighbors are a step away" {
  var editor = editor_of(three)
  editor.move_by(1)
  editor.erase()
  expect editor.rows() == [three[0], three[2]] and editor.current() is none

  step = each(-1, 1)
  editor.move_by(step)
  expect editor.input().text() == three[1 + step].2
}

test "a caption that's erased and retyped has its old times" {
  var editor = editor_of(three)
  editor.erase()
  editor.type_text("New")
  expect editor.rows() == [(0, 1000, "New"), three[1], three[2]]
}

test "the only caption can't be removed" {
  var editor = editor_of([three[0]])
  editor.erase()
  editor.move_by(each(-1, 1))
  expect editor.rows() == [three[0]] and editor.input().text() == "One two."
}

test "the cursor flows from one caption into the next" {
  var editor = editor_of(three)
  editor.move_right()
  expect editor.place() == Place { at: 1, offset: 0 }
  editor.move_left()
  editor.move_left()
  expect editor.place() == Place { at: 0, offset: 7 }
}

test "the search for a fast caption goes round" {
  var editor = editor_of([(0, 10, "Fast"), (10, 5000, "Slow"), (5000, 5010, "Fast")])
  expect editor.go_to_too_fast() and editor.current() == 2
  expect editor.go_to_too_fast() and editor.current() == 0
  var calm = editor_of([three[0]])
  expect not calm.go_to_too_fast()
}

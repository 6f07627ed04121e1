import ./helpers { Row, rows_of, track_of }

const three: List<Row> = [(0, 1000, "One two."), (1500, 2500, "Three four."), (2500, 2600, "Five.")]

// Its lines are short, so that a few words fill a caption.
fn editor_of(rows: [Row]) -> Editor { Editor(track_of(rows), Limits { width: 12 }) }

fn Editor.rows(self) -> List<Row> { rows_of(@track) }

fn Editor.type_text(edit self, text: Str) {
  for char in text.chars { @enter(:key(:char(char), :plain)) }
}

fn Editor.erase(edit self) { @enter(:key(:char('u'), :ctrl)) }

test "rewording changes the text and not the times" {
  var editor = editor_of(three)
  editor.type_text("  Go ")
  editor.enter(:paste("on{each("\r\n", "\r", "\n", "\t")}now"))
  expect editor.rows() == [(0, 1000, "One two. Go on now"), three[1], three[2]]
}

test "a caption splits as it outgrows two lines, and joins up again as it shrinks" {
  var editor = editor_of(three)
  editor.type_text(" And on we go again")
  expect editor.rows()[..3] == [(0, 307, "One two."), (307, 1000, "And on we go again"), three[1]]
  expect editor.place() == Place { at: 1, offset: 18 }

  for _ in 0..6 { editor.enter(:key(:backspace, :plain)) }
  expect editor.rows() == [(0, 1000, "One two. And on we go"), three[1], three[2]]
}

test "a caption with no time to share stays whole" {
  var editor = editor_of([(0, 1, "One two.")])
  editor.type_text(" And on we go again")
  expect editor.rows() == [(0, 1, "One two. And on we go again")]
}

test "an erased caption becomes silence, and its neighbors are a step away" {
  var editor = editor_of(three)
  editor.move_by(1)
  editor.erase()
  expect editor.rows() == [three[0], three[2]] and editor.current() is none

  step = each(-1, 1)
  editor.move_by(step)
  expect editor.input().text() == three[1 + step].2
}

test "a caption that's erased and retyped has its old times" {
  var editor = editor_of(three)
  editor.erase()
  editor.type_text("New")
  expect editor.rows() == [(0, 1000, "New"), three[1], three[2]]
}

test "the only caption can't be removed" {
  var editor = editor_of([three[0]])
  editor.erase()
  editor.move_by(each(-1, 1))
  expect editor.rows() == [three[0]] and editor.input().text() == "One two."
}

test "undo brings back the only caption's text" {
  var editor = editor_of([three[0]])
  editor.erase()
  editor.undo()
  expect editor.input().text() == "One two."
}

test "the cursor flows from one caption into the next" {
  var editor = editor_of(three)
  editor.move_right()
  expect editor.place() == Place { at: 1, offset: 0 }
  editor.move_left()
  editor.move_left()
  expect editor.place() == Place { at: 0, offset: 7 }
}

test "the search for a fast caption goes round" {
  var editor = editor_of([(0, 10, "Fast"), (10, 5000, "Slow"), (5000, 5010, "Fast")])
  expect editor.go_to_too_fast() and editor.current() == 2
  expect editor.go_to_too_fast() and editor.current() == 0
  var calm = editor_of([three[0]])
  expect not calm.go_to_too_fast()
}

test "the search for a fast caption doesn't skip the very next one" {
  var editor = editor_of([(0, 10, "Fast"), (10, 20, "Fast"), (20, 30, "Fast")])
  expect editor.go_to_too_fast() and editor.current() == 1
}

test "a split shares the time at the cursor, and keeps the outer start and end" {
  var editor = editor_of(three)
  editor.go_to(Place { at: 1, offset: each(5, 6) })
  editor.split()
  expect editor.rows() == [three[0], (1500, 2000, "Three"), (2000, 2500, "four."), three[2]]
  expect editor.place() == Place { at: 2, offset: 0 }
}

test "a split at the cursor overrides the one that the editor chose" {
  var editor = editor_of([three[0]])
  editor.type_text(" And on we go again")
  for _ in 0..11 { editor.move_left() }
  editor.split()
  expect editor.rows() == [(0, 576, "One two. And on"), (576, 1000, "we go again")]
}

test "text with no spaces is split by typing one first" {
  var editor = editor_of([(0, 1000, "月が海を引く")])
  editor.go_to(Place { at: 0, offset: "月が".size })
  expect editor.split() fails :inside_word
  editor.type_text(" ")
  editor.split()
  expect editor.rows() == [(0, 333, "月が"), (333, 1000, "海を引く")]
}

test "a split needs words and time on both sides" {
  var editor = editor_of([(0, 1, "One two.")])
  editor.go_to(Place { at: 0, offset: each(0, text_end) })
  expect editor.split() fails :nothing_to_split
  editor.go_to(Place { at: 0, offset: 3 })
  expect editor.split() fails :no_time_to_split
  expect editor.rows() == [(0, 1, "One two.")]
}

test "deleting across the end of a caption joins it to its neighbor" {
  var editor = editor_of(three)
  if each(true, false) {
    editor.delete_right()
  } else {
    editor.move_right()
    editor.delete_left()
  }

  expect editor.rows() == [(0, 2500, "One two. Three four."), three[2]]
  expect editor.input().after_cursor == "Three four."
}

test "a join takes the two captions on either side of the cursor" {
  var editor = editor_of(three)
  editor.go_to(Place { at: 2, offset: 0 })
  editor.delete_left()
  expect editor.rows() == [three[0], (1500, 2600, "Three four. Five.")]

  editor = editor_of([three[0], three[2]])
  editor.type_text(" And on we go again")
  editor.delete_right()
  expect editor.rows() == [(0, 307, "One two."), (307, 2600, "And on we go again Five.")]
}

test "a join that's too long is split again, at a better place" {
  var editor = editor_of([(0, 1000, "One two three. Go"), (1000, 2000, "on we go again")])
  editor.delete_right()
  expect editor.rows() == [(0, 903, "One two three."), (903, 2000, "Go on we go again")]
}

test "there's nothing to join before the first caption or after the last" {
  var editor = editor_of([three[0]])
  editor.delete_right()
  editor.go_to(Place { at: 0, offset: 0 })
  editor.delete_left()
  expect editor.rows() == [three[0]]
}

test "deleting past an erased caption doesn't stretch its neighbor" {
  var editor = editor_of(three)
  editor.move_by(1)
  editor.erase()
  if each(true, false) { editor.delete_left() } else { editor.delete_right() }
  expect editor.rows() == [three[0], three[2]] and editor.current() is not none
}

test "typing, a split and a join are each a step to undo and redo" {
  var editor = editor_of(three), steps: List<List<Row>> = [three]
  editor.type_text(" Go")
  steps.push(editor.rows())
  for _ in 0..2 { editor.move_left() }
  editor.split()
  steps.push(editor.rows())
  editor.move_by(1)
  editor.delete_right()
  steps.push(editor.rows())

  for at in reverse 0..3 {
    editor.undo()
    expect editor.rows() == steps[at]
  }

  expect editor.undo() fails :nothing_to_undo
  for at in 1..=3 {
    editor.redo()
    expect editor.rows() == steps[at]
  }

  expect editor.redo() fails :nothing_to_redo
}

test "undo brings back an erased caption, and goes to it" {
  var editor = editor_of(three)
  editor.erase()
  editor.move_by(2)
  editor.undo()
  expect editor.rows() == three and editor.current() == 0
}

test "typing after an undo leaves nothing to redo" {
  var editor = editor_of(three)
  editor.type_text("!")
  editor.undo()
  editor.type_text("?")
  expect editor.redo() fails :nothing_to_redo
  expect editor.rows()[0].2 == "One two.?"
}

test "a locked caption can be reworded and split, but not joined" {
  var editor = editor_of(three)
  editor.move_by(1)
  editor.toggle_lock()
  expect editor.delete_right() fails :locked_join
  editor.type_text(" And on we go again")
  expect editor.track.captions.map(each => each.is_locked) == [false, true, true, false]
  editor.move_by(-9)
  expect editor.delete_right() fails :locked_join
}

test "a caption that was too brief to split is split once it has borrowed" {
  var editor = editor_of([(0, 1, "One two. And on we go again")])
  editor.borrow()
  expect editor.rows().map(row => row.2) == ["One two.", "And on we go again"]
  editor.undo()
  expect editor.rows() == [(0, 1, "One two. And on we go again")]
}

test "a locked caption that has outgrown two lines can still be split at the cursor" {
  var editor = editor_of([three[0]])
  editor.toggle_lock()
  editor.type_text(" And on we go again")
  for _ in 0..11 { editor.move_left() }
  editor.split()
  expect editor.rows() == [(0, 576, "One two. And on"), (576, 1000, "we go again")]
  expect editor.track.captions.all(each => each.is_locked)
}

test "a redo with nothing to redo leaves an erased caption there to be retyped" {
  var editor = editor_of(three)
  editor.erase()
  expect editor.redo() fails :nothing_to_redo
  editor.type_text("New")
  expect editor.rows() == [(0, 1000, "New"), three[1], three[2]]
}

test "a space that was just typed outlasts borrowing or locking" {
  var editor = editor_of([(0, 100, "And")])
  editor.type_text(" so ")
  if each(true, false) { editor.borrow() } else { editor.toggle_lock() }
  editor.type_text("on")
  expect editor.rows()[0].2 == "And so on"
}

test "the cursor keeps its place in a caption that's split once it has borrowed" {
  var editor = editor_of([(0, 1, "One two. And on we go")])
  editor.type_text(" again")
  editor.borrow()
  editor.type_text("!")
  expect editor.rows().map(row => row.2) == ["One two.", "And on we go again!"]
}

test "Enter a letter away from a space leaves the word whole" {
  var editor = editor_of([three[0]])
  editor.go_to(Place { at: 0, offset: 2 })
  expect editor.split() fails :inside_word
  expect editor.rows() == [three[0]]
}

// Uses the box that Ctrl-G opens.
import system { FakeDisk }
import extra/term_ui as ui
import ./cursor { Place }
import ./files { opened }
import ./helpers { Row, rows_of }
import ./keyboard {
  ctrl_g, ctrl_l, ctrl_r, ctrl_u, ctrl_x, ctrl_y, ctrl_z, down, enter, escape, pasted, recut_keys,
  retime_keys, tab, up,
}
import ./screen { frame_after, opened_at_bar, screen_after, text_with_bar }

with Fs, Disk, FileInfo, FileControl = FakeDisk.new()

const lecture: List<Row> = [
  (1000, 3000, "Today we look at the tides, and at why"),
  (3000, 5400, "there are two a day. Most people will"),
  (5600, 8000, "tell you that it's the moon."),
]

test "the box says what each offer would give, and Escape leaves nothing unsaved" {
  var app = opened(lecture)
  hints = screen_after(edit app, "")
  expect hints.contains("^G recut") and hints.contains("^Q quit")
  on_screen = screen_after(edit app, ctrl_g)
  expect on_screen.contains("Recut   2 captions, 1 too fast")
  expect on_screen.contains("Retime  3 captions, none too fast")
  expect not screen_after(edit app, "x{escape}").contains("Retime")
  expect app.dialog is none and not app.has_unsaved_changes()
}

test "Up and Down choose an offer" {
  var app = opened(lecture)
  for (keys, name) in [(ctrl_g, "Recut"), (down, "Retime"), (up, "Recut")] {
    expect ui.highlighted_text(frame_after(edit app, keys)).contains(name)
  }
}

test "Recut leaves the cursor in its word, and is one step to undo and redo" {
  var app = opened(lecture)
  app.editor.go_to(Place { at: 1, offset: "there are two a day. Most peo".size })
  expect screen_after(edit app, recut_keys).contains("unsaved · 2 captions, 1 too fast")
  expect text_with_bar(app) == "Most peo|ple will tell you that it's the moon."
  expect screen_after(edit app, ctrl_g).contains("Recut   would change nothing")

  // Applying that adds no step.
  two = app.editor.track
  _ = screen_after(edit app, "{enter}{ctrl_z}")
  expect rows_of(app.editor.track) == lecture and not app.has_unsaved_changes()
  _ = screen_after(edit app, ctrl_y)
  expect app.editor.track == two
}

test "an offer that changes nothing leaves what there is to redo" {
  var app = opened([(0, 2000, "Go")])
  _ = screen_after(edit app, " on{ctrl_z}{each(recut_keys, retime_keys)}{ctrl_y}")
  expect rows_of(app.editor.track) == [(0, 2000, "Go on")]
}

test "Retime counts what's been typed, and typing goes on just where it was" {
  var app = opened([(1000, 1500, "Go")])
  expect screen_after(edit app, " down to the {retime_keys}").contains("1 caption, none too fast")
  _ = screen_after(edit app, "sea")
  expect rows_of(app.editor.track) == [(1000, 1824, "Go down to the sea")]
  _ = screen_after(edit app, "{ctrl_z}{ctrl_z}")
  expect rows_of(app.editor.track) == [(1000, 1500, "Go down to the")]
}

test "the cursor stays at its word when the tags around that change" {
  (first, expected) = each(
    ("<i>there are two a day. |i people</i> will", "<i>|i people</i> will tell you so."),
    ("<i>there are two a day.| i people</i> will", "<i>there are two a day.|</i>"),
    ("<i>there are two a day. i people will|", "<i>i people will|</i> tell you so."),
    ("there are two a day. <|b>i will", "<b>|i will</b> tell you so."),
    ("there are two a day. Most wi|ll <i>\u{200b}", "wi|ll <i>\u{200b}</i> tell you so."),
  )
  var app = opened_at_bar([lecture[0], (3000, 5400, first), (5600, 8000, "tell you so.")])
  _ = screen_after(edit app, recut_keys)
  expect text_with_bar(app).ends_with(expected)
}

test "in a caption whose text is unchanged, the cursor doesn't move at all" {
  text = each("|<i>Yes.</i>", "<i|>Yes.</i>", "<i>Yes.</i>|")
  var app = opened_at_bar(lecture + [(9000, 9100, text)])
  _ = screen_after(edit app, each(recut_keys, retime_keys))
  expect text_with_bar(app) == text and app.has_unsaved_changes()
}

test "an erased caption stays erased, and its time counts as silence" {
  var app = opened([(0, 1000, "It is"), (1000, 1400, "um"), (1400, 2000, "so.")])
  _ = screen_after(edit app, "{down}{ctrl_u}{recut_keys}")
  expect rows_of(app.editor.track) == [(0, 2000, "It is so.")]
  _ = screen_after(edit app, ctrl_z)
  expect rows_of(app.editor.track) == [(0, 1000, "It is"), (1400, 2000, "so.")]
}

test "Retime may take an erased caption's time, and the cursor is then at the next caption" {
  var app = opened([(0, 1000, "Why are there two tides?"), (1000, 1400, "um"), (1400, 2000, "So.")])
  _ = screen_after(edit app, "{down}{ctrl_u}{retime_keys}")
  expect rows_of(app.editor.track) == [(0, 1412, "Why are there two tides?"), (1412, 2012, "So.")]
  expect text_with_bar(app) == "|So."
}

test "both counts have commas, in the title bar and in an offer" {
  var app = opened(List.filled_by(1200, at => (at * 100, at * 100 + 100, "Too fast here.")))
  expect screen_after(edit app, "").contains("1,200 captions, 1,200 too fast")
  expect screen_after(edit app, ctrl_g).contains("Retime  1,200 captions, 1,200 too fast")
}

test "every large count on the screen has commas" {
  // Each of these overlaps the next, has to be split and is too fast, and has a blank one after it.
  rows: List<Row> = List.filled_by(2400, at => {
    (at * 100, at * 100 + 300, if at % 2 == 0 { "- Yes. - No. - Maybe." } else { "" })
  })

  var app = opened(rows)
  on_screen = screen_after(
    edit app,
    each("", ctrl_g, ctrl_r, "{ctrl_x}No{tab}So{enter}", "{pasted("x".repeat(1200))}{ctrl_l}"),
  )
  digit_runs = on_screen.bytes.split_where(byte => not byte.is_digit())
  expect on_screen.contains(",40") and digit_runs.all(digits => digits.size <= 3)
}

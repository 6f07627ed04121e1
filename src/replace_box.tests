// Uses the box that Ctrl-X opens.
import system { FakeDisk }
import ./app { App }
import ./files { opened, saved }
import ./helpers { Row, rows_of }
import ./keyboard { ctrl_u, ctrl_x, ctrl_y, ctrl_z, enter, escape, tab }
import ./screen { opened_at_bar, screen_after, text_with_bar }

with Fs, Disk, FileInfo, FileControl = FakeDisk.new()

// Returns the status line afterward.
fn replace_by_keys(edit app: App, find: Str, by: Str) -> Text {
  lines =
    screen_after(edit app, "{ctrl_x}{find}{tab}{by}{enter}").lines().map(line => "{line.trim()}")
  expect app.dialog is none
  lines[lines.size - 3]
}

test "a word is replaced everywhere, as one step to undo and redo" {
  rows: List<Row> = [
    (0, 4000, "The title force pulls, and the title bulge follows."),
    (4000, 7000, "It's entitled Title IX."),
    (7000, 9000, "A title wave."),
  ]
  var app = opened(rows)
  expect replace_by_keys(edit app, "title", "tidal") == "Replaced 3 matches in 2 captions."
  replaced = app.editor.track
  expect saved(app) == [
    (0, 4000, "The tidal force pulls,\nand the tidal bulge follows."),
    rows[1],
    (7000, 9000, "A tidal wave."),
  ]

  _ = screen_after(edit app, ctrl_z)
  expect rows_of(app.editor.track) == rows and not app.has_unsaved_changes()
  _ = screen_after(edit app, ctrl_y)
  expect app.editor.track == replaced
}

test "the status line counts the matches in one caption" {
  (text, find, by, expected, count) = each(
    ("i think i'm right, isn't it?", "i", "I", "I think I'm right, isn't it?", "2 matches"),
    ("no no no", "no no", "no", "no no", "1 match"),
    ("the sea", "sea", "open sea", "the open sea", "1 match"),
  )
  var app = opened([(0, 3000, text)])
  expect replace_by_keys(edit app, find, by) == "Replaced {count} in 1 caption."
  expect saved(app) == [(0, 3000, expected)]
}

test "an empty Replace erases, and a caption with nothing left is removed" {
  var app = opened([
    (0, 1900, "So, um, today we look at the tides."),
    (1900, 2500, "um,"),
    (2500, 4000, "Any questions?"),
  ])
  expect screen_after(edit app, "").contains("3 captions, 1 too fast")
  expect replace_by_keys(edit app, "um,", "") == "Replaced 2 matches in 2 captions."
  expect screen_after(edit app, "").contains("2 captions, none too fast")
  expect saved(app)
    == [(0, 1900, "So, today we look at the tides."), (2500, 4000, "Any questions?")]
}

test "a locked caption that outgrows two lines is split, and its parts are locked" {
  var app =
    opened([(0, 8000, "GMT is what the tables use. Add an hour to GMT in the summer months.")])
  app.editor.toggle_lock()
  locked = app.editor.track
  expect replace_by_keys(edit app, "GMT", "Greenwich Mean Time")
    == "Replaced 2 matches in 1 caption."
  expect app.editor.track.captions.all(each => each.is_locked)
  expect saved(app) == [
    (0, 3474, "Greenwich Mean Time is\nwhat the tables use."),
    (3474, 8000, "Add an hour to Greenwich Mean\nTime in the summer months."),
  ]

  _ = screen_after(edit app, ctrl_z)
  expect app.editor.track == locked
}

test "a match may cross a line break, but not from one caption to the next" {
  var app = opened([(0, 3000, "It is, you\nknow, the moon, you"), (3000, 5000, "know, mostly.")])
  expect replace_by_keys(edit app, each("you know,", " you  know, "), "")
    == "Replaced 1 match in 1 caption."
  expect saved(app) == [(0, 3000, "It is, the moon, you"), (3000, 5000, "know, mostly.")]
}

const cafe: List<Row> = [(0, 3000, "The café has 12 tables.")]

test "if nothing changes, nothing is unsaved and there's no step to undo" {
  (find, by, status) = each(
    ("caf", "x", "No match."),
    ("2", "x", "No match."),
    ("the", "x", "No match."),
    ("has", "has", "Replaced 1 match in 1 caption."),
  )
  var app = opened(cafe)
  _ = screen_after(edit app, " Go{ctrl_z}")
  expect replace_by_keys(edit app, find, by) == status and not app.has_unsaved_changes()
  expect screen_after(edit app, ctrl_z).contains("There's nothing to undo.")
  expect screen_after(edit app, ctrl_y).contains("tables. Go")
}

test "Tab switches fields, Escape changes nothing, and the box opens empty again" {
  var app = opened(cafe)
  expect screen_after(edit app, "").contains("^X replace")
  on_screen = screen_after(edit app, "{ctrl_x}ha{tab}ha{tab}s{tab}d")
  expect on_screen.contains("Find     has") and on_screen.contains("Replace  had")
  expect on_screen.contains("tab switch  enter replace  escape close")
  expect not screen_after(edit app, escape).contains("Find")
  expect app.dialog is none and not app.has_unsaved_changes()
  _ = screen_after(edit app, ctrl_x)
  expect app.dialog == :replace("", "")
}

test "Enter does nothing while Find is blank" {
  var app = opened(cafe)
  expect screen_after(edit app, "{ctrl_x}{each("", "  ")}{each("", "{tab}has")}{enter}")
    .contains("Find")
  expect app.dialog is :replace(..) and not app.has_unsaved_changes()
}

test "Enter works in either field, and keys that are typed ahead start in Find" {
  var app = opened(cafe)
  _ = screen_after(
    edit app,
    "{ctrl_x}has{tab}had{enter}{ctrl_x}12{enter}{ctrl_x}had{tab}hid{enter}",
  )
  expect rows_of(app.editor.track) == [(0, 3000, "The café hid tables.")]
}

test "it's refused if no caption would be left" {
  rows: List<Row> = [(0, 1000, "um"), (1000, 2000, "um um")]
  var app = opened(rows)
  expect replace_by_keys(edit app, "um", "") == "Not replaced, since that would leave no captions."
  expect rows_of(app.editor.track) == rows
}

test "a refusal names the caption whose words would turn into a tag" {
  var app = opened([(0, 1000, "He laughs"), (1000, 2000, "<laughs>")])
  expect replace_by_keys(edit app, "laughs", "i")
    == "Not replaced, since words in caption 2 would turn into a tag."
  expect not app.has_unsaved_changes()
}

test "the cursor stays put in a caption that's unchanged, though others come and go" {
  text = each("|<i>Yes, so.</i>", "<i|>Yes, so.</i>", "<i>Yes, s|o.</i>", "<i>Yes, so.</i>|")
  var app = opened_at_bar([(0, 1000, "um"), (1000, 2000, text), (2000, 3000, "Yes, um so.")])
  _ = replace_by_keys(edit app, "um", each("", "on and ".repeat(20)))
  expect text_with_bar(app) == text and app.has_unsaved_changes()
  expect app.editor.track.captions[app.editor.place().at].start == 1000
}

test "the cursor stays close by in a caption that's changed, split or removed" {
  long = "Greenwich Mean Time"
  (text, by, expected) = each(
    ("|GMT is it", long, "|{long} is it"),
    ("GMT is it|", "", "is it|"),
    ("GMT i|s it", "Él", "Él is| it"),
    ("<i>It is GMT</i>|", "UTC", "<i>It is UTC|</i>"),
    (
      "GMT is what the tables use. Add an hour to GMT in the summer months.|",
      long,
      "Add an hour to {long} in the summer months.|",
    ),
    ("G|MT", "", "|Next."),
  )
  var app = opened_at_bar([(0, 1000, "GMT"), (1000, 9000, text), (9000, 9900, "Next.")])
  _ = replace_by_keys(edit app, "GMT", by)
  expect text_with_bar(app) == expected
}

test "if the last caption is removed, the cursor goes to the end of the one before" {
  var app = opened_at_bar([(0, 1000, "So."), (1000, 2000, "|um")])
  _ = replace_by_keys(edit app, "um", "")
  expect text_with_bar(app) == "So.|"
}

test "what's been typed is searched, and is a separate step to undo" {
  var app = opened([(0, 2000, "Go")])
  _ = screen_after(edit app, " um on")
  expect replace_by_keys(edit app, "um", "") == "Replaced 1 match in 1 caption."
  _ = screen_after(edit app, ctrl_z)
  expect rows_of(app.editor.track) == [(0, 2000, "Go um on")]
}

test "typing goes on just where it was, if that caption has no match" {
  var app = opened([(0, 2000, "Go"), (2000, 3000, "um so")])
  _ = screen_after(edit app, " down ")
  _ = replace_by_keys(edit app, each("um", "er"), "")
  expect text_with_bar(app) == "Go down |"
}

test "an erased caption has no matches, and stays erased" {
  var app = opened([(0, 1000, "um no"), (1000, 2000, "um so")])
  _ = screen_after(edit app, ctrl_u)
  expect replace_by_keys(edit app, "um", "") == "Replaced 1 match in 1 caption."
  expect rows_of(app.editor.track) == [(1000, 2000, "so")] and text_with_bar(app) == "|so"
  _ = screen_after(edit app, ctrl_z)
  expect rows_of(app.editor.track) == [(1000, 2000, "um so")]
}

test "replacing again and again may double the matches each time" {
  var app = opened([(0, 900_000, "two,")], width: 4)
  for _ in 0..11 { _ = replace_by_keys(edit app, "two,", "two, two,") }
  expect replace_by_keys(edit app, "two,", "one,") == "Replaced 2,048 matches in 1,024 captions."
}

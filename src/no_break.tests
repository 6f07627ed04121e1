// Opens, edits and saves files that have no-break spaces.
import system { FakeDisk }
import ./app { App }
import ./files { opened, saved }
import ./helpers { Row, jumble, unseen, untagged, with_ordinary_spaces, words_shown }
import ./keyboard { ctrl_l, ctrl_t, ctrl_u, ctrl_x, enter, pasted, recut_keys, retime_keys, tab }
import ./screen { screen_after }
import ./storage

with Fs, Disk, FileInfo, FileControl = FakeDisk.new()

fn one_caption(text: Str) -> App { opened([(0, 3000, unseen(text))]) }

fn saved_text(app: App) -> Text {
  saved(app).map(row => row.2).join(" | ").replace("\u{a0}", "~")
}

fn saved_after(text: Str, keys: Str) -> Text {
  var app = one_caption(text)
  _ = screen_after(edit app, unseen(keys))
  saved_text(app)
}

test "a no-break space at a caption's end doesn't keep it from being recut" {
  var app = opened([(0, 2000, unseen("the moon~")), (2000, 4000, unseen("pulls the sea.~~"))])
  _ = screen_after(edit app, recut_keys)
  expect saved(app) == [(0, 4000, "the moon pulls the sea.")]
}

test "a no-break space at a caption's end isn't counted in its speed" {
  var app = opened([(0, 1000, unseen(each("Seventeen letters~", "<i>Seventeen letters~</i>")))])
  on_screen = screen_after(edit app, "")
  expect on_screen.contains("17.0 cps") and on_screen.contains("none too fast")
}

test "a no-break space at a line's end hides no speaker, and no match" {
  expect saved_text(one_caption("- Yes.~\n- No.")) == "- Yes.\n- No."
  expect saved_after("It is, you~\nknow, the moon.", "{ctrl_x}you know,{enter}")
    == "It is, the moon."
}

test "only a no-break space inside a word is saved, whether it's read, typed or pasted" {
  text = unseen("~It rose 10~m.~")
  (in_file, keys) = each((text, ""), ("Go", "{ctrl_u}{text}"), ("Go", "{ctrl_u}{pasted(text)}"))
  var app = one_caption(in_file)
  _ = screen_after(edit app, keys)
  expect saved_text(app) == "It rose 10~m."
  _ = screen_after(edit app, "{ctrl_x}10{enter}")
  expect saved_text(app) == "It rose m."
}

test "a no-break space stays inside a tag, and one that's loose may complete a tag" {
  expect saved_text(one_caption(`{\a~ b}10<i>~</i>m`)) == `{\a~ b}10<i>~</i>m`
  expect saved_text(one_caption("<font~ size=2>~Go")) == "<font  size=2> Go"
  app = opened([(0, 1000, unseen("<font~ size=2>")), (1000, 2000, "Go")])
  expect app.notice == "On opening: dropped 1 (blank)."
}

const scraps = [
  "~",
  "~",
  "~",
  " ",
  " ",
  "\n",
  "\t",
  "10",
  "mé",
  ".",
  "-",
  "<i>",
  "</i>",
  `{\a~ b}`,
  "<font",
  ">",
  "\u{200b}",
  "\u{301}",
]

type Scraps = List<u8> where it.size <= 20
type SmallWidth = Int where 1 <= it <= 42

type Outcome = refused(Text) | edited(notice: Text, as_opened: List<Row>, recut: List<Row>)

fn outcome(first: Str, second: Str, width: Int) -> Outcome {
  var app = opened([(0, 300, first), (300, 900, second)], width) catch storage.Unreadable(e) {
    return :refused("{e}")
  }

  (notice, as_opened) = (app.notice, saved(app))
  _ = screen_after(edit app, recut_keys)
  :edited(notice, as_opened, saved(app))
}

test "a file opens, is recut and is saved as if it had ordinary spaces outside its words" (
  picks: (Scraps, Scraps),
  width: SmallWidth,
) {
  (first, second) = (jumble(scraps, picks.0), "{jumble(scraps, picks.1)}on")
  expect outcome(first, second, width)
    == outcome(with_ordinary_spaces(first), with_ordinary_spaces(second), width)
}

test "a number with no times after it is refused, with either kind of space" {
  expect outcome(unseen("\n10{each("", " ", "~")}"), "on", 1) is :refused(message)
    and message.starts_with("line 6: expected times")
}

fn typed(text: Str, steps_back: Int, width: Int) -> App {
  var app = opened([(0, 100, "Go"), (9000, 9900, "End")], width)
  app.editor.enter(:key(:char('u'), :ctrl))
  app.editor.enter(:paste(text))
  for _ in 0..steps_back { app.editor.move_left() }
  app
}

test "commands go as they would with ordinary spaces, wherever the cursor is" (
  picks: Scraps,
  cursor: u8,
  width: SmallWidth,
) {
  text = jumble(scraps, picks)
  keys = each(enter, ctrl_l, ctrl_t, retime_keys)
  results = [text, with_ordinary_spaces(text)].map(version => {
    var app = typed(version, Int(cursor) % (text.char_count() + 1), width)
    _ = screen_after(edit app, keys)
    (app.editor.track, app.editor.place(), app.notice)
  })

  expect results[0] == results[1]
}

test "after Ctrl-L, a letter still joins the word beyond a no-break space" {
  pieces = List.filled_by(4, _ => unseen(each("~", " ", "m", "</i>")))
  steps_back = pieces[each(0..=4)..].join("").char_count()
  var app = typed(pieces.join(""), steps_back, 42), locked = copy app
  _ = screen_after(edit app, "x")
  _ = screen_after(edit locked, "{ctrl_l}x")
  expect words_shown(locked.editor.track) == words_shown(app.editor.track)
}

test "a no-break space isn't put back after Ctrl-L where it would join two words" {
  text = unseen("Go \u{2003}~on")
  var app = typed(text, steps_back: 3, width: 42)
  _ = screen_after(edit app, ctrl_l)
  expect app.editor.input().text() == text and app.editor.track.captions[0].is_locked
}

test "Find and Replace count a no-break space as ordinary, unless it's inside a word" {
  gap = each("~ ", " ~", "~ ~~")
  expect saved_after("So you know it", "{ctrl_x}~you{gap}know~{tab}~I{gap}mean~{enter}")
    == "So I mean it"
  expect saved_after("(um)", "{ctrl_x}um{tab}~10~m~{enter}") == "(10~m)"
  expect saved_after("10 m or 10~m", "{ctrl_x}10~m{tab}so{enter}") == "10 m or so"
}

test "a no-break space that a replacement leaves outside a word is an ordinary one" (
  picks: Scraps,
  erases: Bool,
) {
  // With no letter, digit or accent beside it, every full stop is a match.
  var text = jumble(scraps, picks)
  for scrap in ["10", "mé", "<font", "\u{301}"] { text = text.replace(scrap, "#") }
  var app = one_caption("{text} on")
  by = if erases { "" } else { "<b>" }
  expected = untagged(words_shown(app.editor.track).replace(".", ""))
  app.replace_all(".", by)
  expect words_shown(app.editor.track) == expected
  expect saved(app).all(row => row.2 == with_ordinary_spaces(row.2))
}

test "erasing a word's start or end leaves no spare space inside its tags" {
  (text, expected) = each(
    ("um~10~m~up", "10~m~up"),
    ("<i>um~so</i>", "<i>so</i>"),
    ("<i>so~~um</i> on", "<i>so</i> on"),
    ("so~um um~on", "so on"),
    ("so <i>um</i>~on", "so <i></i> on"),
    ("so~um~on (um~on)", "so~~on (~on)"),
  )
  expect saved_after(text, "{ctrl_x}um{enter}") == expected
}

test "a narrow no-break space or a figure space is part of the word that it touches" {
  rows: List<Row> = [(0, 1000, "Seventeen letters{each("\u{202f}", "\u{2007}")}")]
  var app = opened(rows)
  expect screen_after(edit app, "").contains("18.0 too fast")
  expect saved(app) == rows
}

// Opens, edits and saves captions that have more than one speaker.
import system { FakeDisk }
import ./app { App }
import ./breaks
import ./files { opened, saved }
import ./helpers { Row, rows_of, untagged }

with Fs, Disk, FileInfo, FileControl = FakeDisk.new()

test "two speakers keep their two lines, and the break counts as a space" {
  (text, length) = each(("- Is it the moon?\n- Yes.", 24), ("-Ready?\n<i>-Yes.</i>", 13))
  app = opened([(0, 3000, text)])
  expect saved(app) == [(0, 3000, text)]
  expect app.editor.track.captions[0].wording.length == length
}

test "a hyphen in the middle of a sentence isn't a speaker's" {
  rows: List<Row> = [(0, 3000, "It was - I think - Newton.")]
  expect saved(opened(rows)) == rows
}

test "only the listed abbreviations keep the next hyphen from marking a speaker" {
  listed = each("Dr.", "MR.", "Mrs.", "ms.", "Prof.", "e.g.", "i.e.")
  expect saved(opened([(0, 3000, "{listed} - No etc. - Yes")]))
    == [(0, 3000, "{listed} - No etc.\n- Yes")]
}

test "a speaker who's joined on or typed starts a line, and a third one splits the caption" {
  var app = opened([(0, 2000, "- Ready?"), (2000, 3000, "- Yes.")])
  app.editor.delete_right()
  expect saved(app) == [(0, 3000, "- Ready?\n- Yes.")]

  app.editor.enter(:key(:end, :plain))
  for char in " - Go.".chars { app.editor.enter(:key(:char(char), :plain)) }
  expect saved(app) == [(0, 1200, "- Ready?"), (1200, 3000, "- Yes.\n- Go.")]
}

table Word | text: Str         | ends_sentence: Bool | has_hyphen: Bool {
  plain    | "tide"            | false               | false
  dash     | "-"               | false               | true
  stop     | "moon."           | true                | false
  answer   | "-Yes!"           | true                | true
  quoted   | "\"Why?\""        | true                | false
  title    | "Dr."             | false               | false
  clause   | "so,"             | false               | false
  tagged   | "<i>-No.</i>"     | true                | true
  double   | "--"              | false               | true
  en_dash  | "–"               | false               | false
  long     | "gravitationally" | false               | false
}

type Words = List<Word> where 1 <= it.size <= 16
type SmallWidth = Int where 4 <= it <= 42
type Route = opening | typing | joining

fn text_of(words: [Word]) -> Text { words.map(word => word.text).join(" ") }

fn is_speaker(words: [Word], at: Int) -> Bool {
  at > 0 and words[at].has_hyphen and words[at - 1].ends_sentence
}

fn makes_a_line(words: [Word], width: Int) -> Bool {
  untagged(text_of(words)).char_count() <= width
    and not List.filled_by(words.size, at => is_speaker(words, at)).has(true)
}

// Gets the words into one caption, which the editor may then split.
fn brought_in(words: [Word], route: Route, width: Int) -> App {
  if route is :opening or words.size == 1 { return opened([(0, 9000, text_of(words))], width) }
  rest = text_of(words[1..])
  if route is :typing {
    var app = opened([(0, 9000, words[0].text)], width)
    for char in " {rest}".chars { app.editor.enter(:key(:char(char), :plain)) }
    return app
  }

  // With a millisecond, the second caption isn't split before it's joined.
  var app = opened([(0, 8999, words[0].text), (8999, 9000, rest)], width)
  app.editor.delete_right()
  app
}

test "each speaker starts a line, and a caption is broken or split only when it has to be" (
  words: Words,
  route: Route,
  width: SmallWidth,
) {
  rows = saved(brought_in(words, route, width))
  lines = rows.flat_map(row => row.2.lines().map(line => "{line}"))
  expect lines.join(" ") == text_of(words) and rows.all(row => row.2.lines().size <= 2)
  expect rows[0].0 == 0 and rows[rows.size - 1].1 == 9000
  for at in 1..rows.size { expect rows[at].0 == rows[at - 1].1 }

  var from = 0
  for line in lines {
    to = from + line.words().count()
    expect to == from + 1 or makes_a_line(words[from..to], width)
    from = to
  }

  if makes_a_line(words, width) { expect lines.size == 1 }
  for at in 1..words.size {
    if makes_a_line(words[..at], width) and makes_a_line(words[at..], width) {
      expect rows.size == 1
    }
  }
}

test "a speaker who's too long for a line splits the caption, though another break would fit" {
  long = "- It is the moon, and a little of it is the sun."
  expect saved(opened([(0, 5400, "- Why? {long}")])).map(row => row.2)
    == ["- Why?\n- It is the moon,", "and a little of it is the sun."]
}

test "three speakers with no time to share stay whole, and one of them starts the second line" {
  app = opened([(0, 1, "- Ready? - Yes. - Then off we go, all of us.")])
  expect saved(app) == [(0, 1, "- Ready? - Yes.\n- Then off we go, all of us.")]
  expect not breaks.fits(app.editor.track.captions[0].wording, 42)
}

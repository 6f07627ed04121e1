// Opens, edits and saves files that have tags.
import system { FakeDisk }
import ./app { App }
import ./cursor { Place, text_end }
import ./editor { Editor }
import ./files { opened, saved }
import ./helpers {
  Row, is_tag, jumble, rows_of, styles_of, tags_and_characters, tags_in, untagged, words_shown,
}
import ./recut
import ./report
import ./screen { opened_at_bar }
import ./srt { Cue }
import ./storage
import ./wording { Wording }

with Fs, Disk, FileInfo, FileControl = FakeDisk.new()

fn listed(app: App) -> List<Text> { report.lines(app.editor.track, 17)[1..].map(line => line) }

// The first caption's characters, and its characters a second.
fn measured(app: App) -> (Int, Text) {
  first = app.editor.track.captions[0]
  (first.wording.length, first.speed_text())
}

test "font tags aren't counted, or cut in two" {
  top = `<font color="#E5E5E5">so today we are going to</font><font color="#CCCCCC"> look</font>`
  bottom = `<font color="#E5E5E5">at the tides</font>`
  app = opened([(1000, 5000, "{top}\n{bottom}")])
  expect saved(app) == [(1000, 5000, "{top} {bottom}")]
  expect measured(app) == (42, "10.5") and listed(app).is_empty()
}

test "two readable lines in italics are saved as they were" {
  text =
    "<i>The moon pulls on the water nearest it,</i>\n<i>and the sea bulges out on that side.</i>"
  app = opened([(1000, 5500, text)])
  expect saved(app) == [(1000, 5500, text)]
  expect measured(app) == (76, "16.9") and listed(app).is_empty()
}

test "other angle brackets are text, and a caption that has only tags is blank" {
  app = opened([(1000, 2000, "If x < 3 and y > 2 <laughs>"), (3000, 4000, "<i></i>")])
  expect rows_of(app.editor.track) == [(1000, 2000, "If x < 3 and y > 2 <laughs>")]
  expect app.notice == "On opening: dropped 1 (blank)." and measured(app) == (27, "27.0")
  expect listed(app) == ["    1  00:00:01,000  27.0 cps  If x < 3 and y > 2 <laughs>"]
}

table Mark   | text: Str {
  nothing    | ""
  italic     | "<i>"
  upright    | "</i>"
  bold       | "<B>"
  light      | "</b>"
  underlined | "<u>"
  bare       | "</U>"
  colored    | `<font color="red">`
  spaced     | `<FONT  face="Dr. No,  bold" size=é >`
  uncolored  | "</font>"
  top        | `{\an8}`
  moved      | `{\pos(1, 2) <i>}`
  alone      | " <i> "
  closed     | " </i> "
  empty      | " <u>\u{a0}</u> "
}

// A tag can come between a word's start and its end.
table Spoken  | start: Str      | end: Str {
  plain       | "ri"            | "ses"
  article     | "th"            | "e"
  clause      | "tide"          | ","
  sentence    | "moon."         | "\""
  title       | "Dr"            | "."
  conjunction | "a"             | "nd"
  dash        | "-"             | ""
  accented    | "e"             | "\u{301}té"
  long        | "gravitational" | "ly"
  sound       | "<laughs"       | ">"
  half_typed  | "<font"         | ""
}

data Word { before: Mark, spoken: Spoken, inside: Mark, after: Mark, ends_line: Bool }
type Words = List<Word> where 1 <= it.size <= 24

table Stay | ms: Int {
  steady   | 3001
  brief    | 301
  flash    | 3
}

data Draft { words: Words, stay: Stay, starts_together: Bool }
type Drafts = List<Draft> where 1 <= it.size <= 3
type SmallWidth = Int where 4 <= it <= 42

fn written(word: Word, has_tags: Bool) -> Text {
  (start, end) = (word.spoken.start, word.spoken.end)
  if not has_tags { return "{start}{end}" }

  // A mark that has a space around it would make two words of one.
  inside = if word.inside.text.starts_with(" ") { "" } else { word.inside.text }
  "{word.before.text}{start}{inside}{end}{word.after.text}"
}

fn rows_for(drafts: Drafts, has_tags: Bool) -> List<Row> {
  var rows = List<Row>(), start = 0
  for draft in drafts {
    if not draft.starts_together { start += 4000 }
    words = draft.words.map(word => {
      written(word, has_tags) + if word.ends_line { "\n" } else { " " }
    })

    rows.push((start, start + draft.stay.ms, words.join("").trim()))
  }

  rows
}

fn without_tags(rows: [Row]) -> List<Row> {
  rows.map(((start, end, text)) => (start, end, untagged(text)))
}

test "a file with tags gets the times, lines and list that it would without them" (
  drafts: Drafts,
  width: SmallWidth,
) {
  rows = rows_for(drafts, has_tags: true)
  (tagged, plain) = (opened(rows, width), opened(rows_for(drafts, has_tags: false), width))
  result = saved(tagged)
  expect without_tags(result) == saved(plain)
  expect listed(tagged) == listed(plain) and tagged.notice == plain.notice

  // Every tag is still there, as it was written, in order and on one line.
  var missing = rows.flat_map(row => tags_in(row.2))
  for tag in result.flat_map(row => row.2.lines().flat_map(line => tags_in(line))) {
    if missing.first() == tag { missing.remove(0) }
  }

  expect missing.is_empty()
}

const scraps = [
  "<",
  ">",
  "/",
  "i",
  "B",
  "font",
  `{\`,
  `{`,
  `}`,
  " ",
  "\n",
  "\t",
  "\u{a0}",
  "a. ",
  "é",
  "<i>",
  "</i>",
  "<font ",
  "</font>",
  `{\an8}`,
]

type Scraps = List<u8> where it.size <= 40

test "only whole tags go uncounted, whatever is half typed" (picks: Scraps) {
  text = jumble(scraps, picks)
  plain = untagged(text.replace("\n", " "))
  expect (Wording.of(text)?.length else 0) == plain.char_count()
}

test "a join that would turn words into a tag is refused, on opening too" {
  (first, second) = each((`a {\b`, "c} d"), (`{\`, "}"), ("<font", "size=2>d"))
  var app = opened([(0, 1000, first), (1000, 2000, second)])
  expect app.editor.delete_right() fails :join_makes_tag
  expect opened([(0, 1000, first), (0, 2000, second)]) fails storage.Unreadable { .. }
}

test "a line break inside a tag becomes a space, and the tag's other spaces stay" {
  app = opened([(0, 1000, "<font\ncolor=red  face=\"A\tB\">Go</font>")])
  expect saved(app) == [(0, 1000, "<font color=red  face=\"A\tB\">Go</font>")]
}

test "a caption that's edited down to its tags is blank, until a word is typed" {
  var app = opened([(0, 1000, "<i>A"), (1000, 2000, "B")])
  app.editor.delete_left()
  expect rows_of(app.editor.track) == [(1000, 2000, "B")]
  app.editor.enter(:paste("C"))
  expect rows_of(app.editor.track) == [(0, 1000, "<i>C"), (1000, 2000, "B")]
}

test "Enter closes the open tags, and the next part has them and the opening code" {
  var app = opened_at_bar([(1000, 4000, `{\an8}<i><b>Look up.| The moon</b> is full.</i>`)])
  app.editor.split()
  expect saved(app) == [
    (1000, 1960, `{\an8}<i><b>Look up.</b></i>`),
    (1960, 4000, `{\an8}<i><b>The moon</b> is full.</i>`),
  ]
}

test "both parts of a long caption in italics are in italics" {
  text = "<i>The moon pulls on the water that is nearest to it. "
    + "The sea then bulges out on that side of the earth.</i>"
  expect saved(opened([(0, 8000, text)])) == [
    (0, 4000, "<i>The moon pulls on the water\nthat is nearest to it.</i>"),
    (4000, 8000, "<i>The sea then bulges out\non that side of the earth.</i>"),
  ]
}

test "a join closes what the first caption left open" {
  var app = opened([(0, 1000, "<i>Hello"), (1000, 2000, "there.")])
  app.editor.delete_right()
  expect saved(app) == [(0, 2000, "<i>Hello</i> there.")] and measured(app) == (12, "6.0")
  expect app.editor.input().after_cursor == "there."
}

test "Enter at a space inside a tag leaves the tag whole" {
  var app = opened_at_bar([(1000, 4000, "Look <font| color=red>up</font>")])
  expect app.editor.split() fails :inside_tag
}

test "Enter cuts at the space between two words, whichever side of their tags the cursor is" {
  text = each("<i>Look|</i> <b>up</b>", "<i>Look</i>| <b>up</b>", "<i>Look</i> <b>|up</b>")
  var app = opened_at_bar([(1000, 4000, text)])
  app.editor.split()
  expect saved(app) == [(1000, 3000, "<i>Look</i>"), (3000, 4000, "<b>up</b>")]
}

test "every code before the first word starts each part, and a later code stays where it is" {
  var app = opened_at_bar([(1000, 4000, `{\an8}<FONT size=2>{\fs9}Look {\k1}up| at`)])
  app.editor.split()
  expect saved(app).map(row => row.2)
    == [`{\an8}<FONT size=2>{\fs9}Look {\k1}up</FONT>`, `{\an8}{\fs9}<FONT size=2>at`]
}

test "splitting again after a join adds no tags" {
  var app = opened_at_bar([(1000, 4000, `{\an8}<i>Look| up</i>`)])
  app.editor.split()
  once = app.editor.track
  app.editor.delete_left()
  app.editor.split()
  expect app.editor.track == once
}

fn is_cursor_in_tag(editor: Editor) -> Bool {
  input = editor.input()
  tags_in(input.before_cursor) + tags_in(input.after_cursor) != tags_in(input.text())
}

test "after a split as she types and then Ctrl-L, a letter goes just where it would have" {
  text = `{\an8}<i>One <font  size=2>twö three. Four</font> five </i> six seven`
  var app = opened([(0, 9000, "Go")], width: 10)
  app.editor.enter(:key(:char('u'), :ctrl))
  app.editor.enter(:paste(text))
  for _ in 0..each(0..=text.char_count()) { app.editor.move_left() }
  app.editor.enter(:paste(each("", " ")))

  var unlocked = copy app.editor
  is_in_tag = is_cursor_in_tag(unlocked)
  app.editor.toggle_lock()
  app.editor.enter(:paste("x"))
  unlocked.enter(:paste("x"))
  expect words_shown(app.editor.track) == words_shown(unlocked.track)

  // A letter inside a tag spoils it, and what's left is then closed or not by the part it's in.
  if not is_in_tag {
    expect styles_of(rows_of(app.editor.track)) == styles_of(rows_of(unlocked.track))
  }
}

type Step = split(caption: u8, offset: u8) | join(caption: u8) | borrow(caption: u8)
type Steps = List<Step> where it.size <= 8

fn shown_in(text: Str) -> Text {
  tags_and_characters(text).filter(each => not is_tag(each)).join("")
}

// Presses Enter at a place in one editor, and between the same two words in the other.
fn split_both(edit tagged: Editor, edit plain: Editor, place: Place) {
  tagged.go_to(place)
  input = tagged.input()
  (before, after) = (copy input.before_cursor, copy input.after_cursor)
  if is_cursor_in_tag(tagged) {
    expect tagged.split() fails :inside_tag
    return
  }

  if not (shown_in(before).ends_with(" ") or shown_in(after).starts_with(" ")) {
    expect tagged.split() fails :inside_word | :nothing_to_split
    return
  }

  plain.go_to(Place { at: place.at, offset: untagged(before).size })
  count = tagged.track.size()
  tagged.split() catch _ {}
  plain.split() catch _ {}

  if (before + after).starts_with(`{\an8}`) {
    parts = rows_of(tagged.track)[place.at..=place.at + tagged.track.size() - count]
    expect parts.all(part => part.2.starts_with(`{\an8}`))
  }
}

test "splits, joins and borrowing go as they would without tags, and keep every word's style" (
  drafts: Drafts,
  width: SmallWidth,
  steps: Steps,
) {
  rows = rows_for(drafts, has_tags: true)
  var tagged = opened(rows, width), plain = opened(rows_for(drafts, has_tags: false), width)
  styles = styles_of(rows)
  expect styles_of(rows_of(tagged.editor.track)) == styles
  for step in steps {
    (:split(pick, _) | :join(pick) | :borrow(pick)) = step
    at = Int(pick) % tagged.editor.track.size()
    tagged.editor.go_to(Place { at, offset: text_end })
    plain.editor.go_to(Place { at, offset: text_end })
    match step {
      :split(_, offset) => {
        // Half of these are at a space, since few others would split anything.
        text = tagged.editor.input().text()
        near = Int(offset) % text.size
        cursor = if offset % 2 == 0 { near + text.bytes[near..].find_or_end(' ') } else { near }
        split_both(edit tagged.editor, edit plain.editor, Place { at, offset: cursor })
      }
      :join(_) => {
        tagged.editor.delete_right()
        plain.editor.delete_right()
      }
      :borrow(_) => {
        tagged.editor.borrow() catch _ {}
        plain.editor.borrow() catch _ {}
      }
    }

    expect without_tags(rows_of(tagged.editor.track)) == rows_of(plain.editor.track)
    expect styles_of(rows_of(tagged.editor.track)) == styles
  }

  result = saved(tagged)
  expect without_tags(result) == saved(plain) and styles_of(result) == styles
}

test "whatever is half typed, opening keeps every character and its style" (
  picks: Scraps,
  width: SmallWidth,
) {
  rows: List<Row> = [(0, 9000, "Go {jumble(scraps, picks).replace("\n", " ")} on")]
  expect styles_of(saved(opened(rows, width))) == styles_of(rows)
}

test "colons and arrows inside tags don't make a line pass for times" {
  text = each(`<font style="color:red;size:2">Left --> right</font>`, `{\a-->b}From 1:30 to 2:45`)
  var app = opened([(0, 9000, "Go")])
  app.editor.enter(:key(:char('u'), :ctrl))
  app.editor.enter(:paste(text))
  expect saved(app) == [(0, 9000, text)]
}

test "an arrow that has a tag inside it doesn't make a line pass for times" {
  rows: List<Row> = [(0, 9000, `From 1:30 -<i>-> 2:45{\-->}`)]
  expect saved(opened(rows)) == rows
}

const time_scraps = ["-->", "1:2", " ", "--", ">", "<i>", `{\a:b}`, `{\-->}`, "<font a:b -->"]

test "a save changes no tag, and changes arrows only where the words would pass for times" (
  picks: Scraps,
) {
  text = "Go" + jumble(time_scraps, picks.first_items(8))
  result = srt.parse(srt.format([Cue { start: 0, end: 1, text }]))[0].text
  expect tags_in(result) == tags_in(text)
  if shown_in(text).count(":") < 2 or not shown_in(text).contains("-->") { expect result == text }
  expect result.replace("→", "-->") == text
}

type Jumbles = List<Scraps> where 2 <= it.size <= 4

test "whatever is half typed, Recut keeps every character and its style, and is then done" (
  jumbles: Jumbles,
  width: SmallWidth,
  cursor: u8,
) {
  // A code would keep its caption out of the run.
  texts = jumbles.map(
    picks => jumble(scraps, picks.first_items(16)).replace(`{\an8}`, "").replace("\n", " ")
  )
  var app = opened(
    List.filled_by(texts.size, at => (at * 3000, at * 3000 + 2900, "Go {texts[at]} on")),
    width,
  )
  text = app.editor.input().text()
  app.editor.go_to(Place { at: 0, offset: text.first_bytes(Int(cursor) % text.size).size })

  was = app.editor.track
  app.editor.revise(recut.recut(was, width))
  expect recut.recut(app.editor.track, width) == app.editor.track.value
  expect styles_of(saved(app)) == styles_of(rows_of(was))
}

test "whatever is half typed, erasing a word keeps every other character and its style" (
  jumbles: Jumbles,
  width: SmallWidth,
  cursor: u8,
  hides_tags: Bool,
) {
  var text =
    jumbles.map(picks => jumble(scraps, picks.first_items(12)).replace("\n", " ")).join("#")
  if hides_tags { text = text.replace("</", "<#/") }
  var app = opened([(0, 9000, "# Go {text} on")], width)
  first = app.editor.input().text()
  app.editor.go_to(Place { at: 0, offset: first.first_bytes(Int(cursor) % first.size).size })

  was = rows_of(app.editor.track)
  app.replace_all("#", "")
  if app.notice.starts_with("Not replaced") {
    expect was.any(row => untagged(row.2).contains("<") or untagged(row.2).contains("\{"))
    expect rows_of(app.editor.track) == was
  }

  expect styles_of(saved(app)).filter(each => not each.ends_with("#"))
    == styles_of(was).filter(each => not each.ends_with("#"))
}

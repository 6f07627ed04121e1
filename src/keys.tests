// Presses keys at random, and checks the rules in NOTES.md on the whole program's state.
import system { FakeDisk }
import ./advice
import ./editor { Editor }
import ./helpers {
  Row, caption_of, is_tag, rows_of, styles_of, tags_and_characters, untagged, words_shown,
}
import ./keyboard {
  alt_b, backspace, ctrl_a, ctrl_e, ctrl_end, ctrl_home, ctrl_l, ctrl_s, ctrl_t, ctrl_u, ctrl_w,
  ctrl_x, ctrl_y, ctrl_z, delete, down, enter, left, page_down, page_up, pasted, recut_keys,
  retime_keys, right, tab, up,
}
import ./limits { Limits }
import ./offers
import ./report
import ./screen { screen_after }
import ./srt
import ./timecode
import ./track { Track }

with Fs, Disk, FileInfo, FileControl = FakeDisk.new()

table Press  | keys: Str                 | changes_words: Bool {
  word       | "tide, "                  | true
  sentence   | " Et voilà. On we go"     | true
  speaker    | "? - No"                  | true
  no_break   | "\u{a0}10\u{a0}m\u{a0}up" | true
  italics    | "<i>so "                  | true
  upright    | "</i>"                    | true
  font       | ` <font  color="a b">`    | true
  erase      | "{ctrl_e}{ctrl_u}"        | true
  paste      | pasted("sea\r\n\tlevel")  | true
  erase_word | ctrl_w                    | true
  backspace  | backspace                 | true
  delete     | delete                    | true
  drop_go    | "{ctrl_x}Go{enter}"       | true
  swap_two   | "{ctrl_x}two,{tab}<b>two, or more,</b>{enter}" | true
  undo       | ctrl_z                    | true
  redo       | ctrl_y                    | true
  split      | enter                     | false
  join_back  | "{ctrl_a}{backspace}"     | false
  join_next  | "{ctrl_e}{delete}"        | false
  left       | left                      | false
  right      | right                     | false
  word_left  | alt_b                     | false
  up         | up                        | false
  down       | down                      | false
  next_fast  | tab                       | false
  lock       | ctrl_l                    | false
  borrow     | ctrl_t                    | false
  recut      | recut_keys                | false
  retime     | retime_keys               | false
}

// Each key redraws the screen and reflows all that's been typed, so long runs are slow.
type Presses = List<Press> where it.size <= 60

const narrow = Limits { speed: 17, width: 12 }

fn crowded() -> App {
  Fs.write_file(
    "a.srt",
    """
      00:00:00,100 --> 00:00:00,400
      One two, three.
      00:00:00,400 --> 00:00:00,402
      Four five
      00:00:00,402 --> 00:00:02,000
      <u>Six seven
      00:00:02,200 --> 00:00:02,500
      Eight nine ten.
      """,
  )
  App.open("a.srt", narrow)
}

table Silence | ms: Int {
  touching    | 0
  tiny        | 1
  short       | 150
  long        | 3000
}

table Stay | ms: Int {
  instant  | 1
  flash    | 7
  brief    | 301
  steady   | 1000
  slow     | 6007
}

table Phrase | text: Str {
  single     | "Go"
  at_limit   | "seventeen letters"
  two_lines  | "One two, three four."
  too_wide   | "on électromagnétisme"
  number     | "7"
  padded     | "\u{a0}<i>it rose\u{a0} 10\u{a0}m\u{a0}</i>"
  tagged     | `{\an8}<i>The <b>moon pulls </b> on the <font size=2>sea, and</font> it rises.`
  long       | "The moon pulls on the sea, and so it rises. Then it falls, and we go down to the shore again."
}

table Setting | speed: Int | width: Int {
  usual       | 17         | 42
  cramped     | 17         | 12
  patient     | 4          | 20
}

data Draft { silence: Silence, stay: Stay, phrase: Phrase, is_locked: Bool }
type Drafts = List<Draft> where 1 <= it.size <= 6

fn opened_drafts(drafts: Drafts, setting: Setting) -> App {
  var cues = "", locks = "", end = 0
  for draft in drafts {
    start = end + draft.silence.ms
    end = start + draft.stay.ms
    times = "{timecode.format(start)} --> {timecode.format(end)}\n"
    cues.add("{times}{draft.phrase.text}\n")
    if draft.is_locked { locks.add(times) }
  }

  Fs.write_file("a.srt", cues)
  Fs.write_file("a.srt.locks", locks)
  App.open("a.srt", Limits { speed: setting.speed, width: setting.width })
}

fn words_after_a_letter(take editor: Editor) -> Text {
  editor.enter(:key(:char('x'), :plain))
  words_shown(editor.track)
}

// These tests measure for themselves, so no text here has a combining accent.
fn length(row: Row) -> Int { untagged(row.2).char_count() }

fn numbers_too_fast(rows: [Row], limit: Int) -> List<Int> {
  var found = List<Int>()
  for at, row in rows {
    if length(row) * 1000 > limit * (row.1 - row.0) { found.push(at + 1) }
  }

  found
}

fn expect_fair_shares(parts: [Row]) {
  duration = parts[parts.size - 1].1 - parts[0].0
  total = parts.sum(part => length(part))
  for at, part in parts {
    expect ((part.1 - part.0) * total - duration * length(part)).abs() < total
    if at > 0 { expect part.0 == parts[at - 1].1 }
  }
}

// Rule 2, where the captions in from..to have been replaced.
fn expect_shared_time(before: Track, after: Track, from: Int, to: Int) {
  next = to + after.size() - before.size()
  expect after.captions[..from] == before.captions[..from]
  expect after.captions[next..] == before.captions[to..]
  expect after.captions[from].start == before.captions[from].start
  expect after.captions[next - 1].end == before.captions[to - 1].end
  expect_fair_shares(rows_of(after)[from..next])
  for taken in before.captions[from..to] {
    expect after.captions[from..next].all(part => part.is_locked == taken.is_locked)
  }
}

// Rules 3 and 4, and that what happened is what the screen had promised.
fn expect_fair_loan(before: Track, after: Track, at: Int, promised: Str) {
  last = at + after.size() - before.size()
  expect not before.captions[at].is_locked
  expect_fair_shares(rows_of(after)[at..=last])

  var slides = List<Text>()
  for other, was in before.captions {
    if other == at { continue }
    now = after.captions[if other < at { other } else { other + last - at }]
    expect now.wording == was.wording and now.end - now.start == was.end - was.start
    moved = Int(now.start) - was.start
    if moved < 0 {
      slides.push("#{other + 1} earlier by {timecode.in_seconds(-moved)}")
    }

    if moved > 0 {
      slides.push("#{other + 1} later by {timecode.in_seconds(moved)}")
    }
  }

  var gains = List<Text>()
  earlier = before.captions[at].start - after.captions[at].start
  later = after.captions[last].end - before.captions[at].end
  if earlier > 0 { gains.push("{timecode.in_seconds(earlier)} before") }
  if later > 0 { gains.push("{timecode.in_seconds(later)} after") }

  action = if slides.is_empty() {
    "borrows silence, {gains.join(" and ")}"
  } else {
    "moves {slides.join(" and ")}"
  }

  longer =
    caption_of(after.captions[at].start, after.captions[last].end, before.captions[at].wording.text)
  expect promised == "^T {action}: {longer.speed_text()} cps."
}

// How many characters of the whole file come before the cursor, apart from tags and spaces.
fn shown_before_cursor(editor: Editor) -> Int {
  (rows, place) = (rows_of(editor.track), editor.place())
  var count = styles_of(rows[..place.at]).size, offset = 0
  for each in tags_and_characters(rows[place.at].2) {
    offset += each.size
    if offset <= place.offset and not is_tag(each) and not each.is_blank() { count += 1 }
  }

  count
}

// Rules 3 and 10, and that the cursor stays put.
fn expect_offer_kept(was: Editor, now: Editor, pressed: Press) {
  (before, after) = (was.track, now.track)
  expect after.captions.filter(each => each.is_locked)
    == before.captions.filter(each => each.is_locked)
  expect shown_before_cursor(now) == shown_before_cursor(was)

  offer = offers.for_track(before, was.limits)[if pressed is :recut { 0 } else { 1 }]
  if after == before {
    expect offer.outcome == "would change nothing"
  } else {
    count = numbers_too_fast(rows_of(after), was.limits.speed).size
    expect offer.outcome.starts_with("{after.size().with_commas()} caption")
    expect offer.outcome.ends_with(
      if count == 0 { " none too fast" } else { " {count.with_commas()} too fast" }
    )
  }

  if pressed is :recut { expect offers.for_track(after, was.limits)[0].track == after }
}

// Rule 12, and that the cursor stays put if its caption has no match.
fn expect_rest_kept(was: Editor, now: Editor, find: Str, by: Str) {
  (before, after) = (was.track, now.track)
  for at, each in before.captions {
    if untagged(each.wording.text).contains(find) { continue }
    expect after.captions.has(each)
    if was.current() == at {
      expect after.captions[now.place().at] == each and now.place().offset == was.place().offset
    }
  }

  // With spaces and the letters of both fields left out, all the others are there, in order.
  others = [before, after].map(track => {
    words_shown(track).char_list().filter(char => not "{find} \u{a0}{by}".contains("{char}"))
  })

  expect others[0] == others[1]
}

// A cursor among the tags around a word goes to the word's edge, if its caption's text changes.
fn leaves_its_tags(was: Editor, now: Editor) -> Bool {
  (text, cursor) = (rows_of(was.track)[was.place().at].2, was.place().offset)
  if rows_of(now.track)[now.place().at].2 == text { return false }

  var offset = 0
  for each in tags_and_characters(text) {
    if is_tag(each) and offset <= cursor <= offset + each.size { return true }
    offset += each.size
  }

  false
}

fn expect_rules_kept(was: Editor, now: Editor, pressed: Press) {
  (before, after) = (was.track, now.track)
  rows = rows_of(after)
  for at in 1..rows.size { expect rows[at - 1].1 <= rows[at].0 }

  if not pressed.changes_words {
    expect words_shown(after) == words_shown(before)
      and styles_of(rows) == styles_of(rows_of(before))
  }

  // A command is exactly one step to undo.
  if pressed is :split | :lock | :borrow | :recut | :retime | :drop_go | :swap_two
      and after != before {
    var undone = copy now
    undone.undo()
    expect undone.track == before
  }

  // A command about times doesn't change what the next letter does to the words. But Retime may
  // give away an erased caption's time, so it leaves that caption as Up or Down would.
  if pressed is :lock | :borrow
      or (pressed is :retime and was.current() is not none and not leaves_its_tags(was, now)) {
    expect words_after_a_letter(now) == words_after_a_letter(was)
  }

  match pressed {
    :undo | :redo => if after != before {
      var reversed = copy now
      if pressed is :undo { reversed.redo() } else { reversed.undo() }
      expect reversed.track == before
    }
    :left | :right | :word_left | :up | :down | :next_fast => expect after == before
    :lock => expect rows == rows_of(before)
    :borrow => {
      for caption in before.captions {
        if caption.is_locked { expect after.captions.has(caption) }
      }

      promised = advice.about(was)
      expect (after != before) == promised.starts_with("^T")
      if after != before { expect_fair_loan(before, after, was.place().at, promised) }
    }
    :recut | :retime => expect_offer_kept(was, now, pressed)
    :drop_go => expect_rest_kept(was, now, "Go", "")
    :swap_two => expect_rest_kept(was, now, "two,", "two, or more,")
    :split => if after != before {
      (from, to) = was.passage_range()
      expect_shared_time(before, after, from, to)
    }
    :word | :sentence | :paste | :erase | :erase_word | :backspace | :delete | :join_back
        | :join_next | :speaker | :no_break | :italics | :upright | :font => {
      (from, to) = now.passage_range()
      if after != before and was.current() is not none and now.current() is not none {
        expect_shared_time(before, after, from, to + before.size() - after.size())
      }
    }
  }
}

// Rules 5 to 7, going by the file that Ctrl-S writes.
fn expect_faithful_save(edit app: App) {
  limits = app.editor.limits
  var screen = screen_after(edit app, ctrl_s)
  expect App.open("a.srt", limits).editor.track == app.editor.track

  cues = srt.parse(Fs.files["a.srt"].utf8_lossy())
  expect cues.all(cue => cue.text.lines().size <= 2)
  rows: List<Row> = cues.map(cue => (Int(cue.start), Int(cue.end), cue.text.replace("\n", " ")))
  expect rows == rows_of(app.editor.track)

  numbers = numbers_too_fast(rows, limits.speed)
  expect screen.contains("Saved.") and (app.dialog is none) == numbers.is_empty()
  expect screen.contains(report.heading(numbers.size, limits.speed))

  // The list scrolls, so this goes down it.
  var listed = List<Int>()
  for _ in 0..numbers.size {
    for at, row in rows {
      if screen.contains(" {at + 1}  {timecode.format(row.0)} ") { listed.push_unique(at + 1) }
    }

    screen = screen_after(edit app, down)
  }

  expect listed == numbers
}

fn expect_rules_hold(take app: App, presses: Presses) {
  for each in presses {
    was = app.editor
    screen = screen_after(edit app, each.keys)
    expect_rules_kept(was, app.editor, each)

    count = numbers_too_fast(rows_of(app.editor.track), was.limits.speed).size
    expect screen.contains(
      if count == 0 { ", none too fast" } else { ", {count.with_commas()} too fast" }
    )
  }

  expect_faithful_save(edit app)
}

test "the rules hold whatever is pressed" (presses: Presses) {
  expect_rules_hold(crowded(), presses)
}

test "the rules hold whatever is opened" (drafts: Drafts, setting: Setting, presses: Presses) {
  expect_rules_hold(opened_drafts(drafts, setting), presses)
}

test "when Retime splits a caption, a cursor after its last tag goes to the end of the word" {
  draft = Draft { silence: :short, stay: :instant, phrase: :long, is_locked: false }
  var app = opened_drafts([draft], :usual)
  expect_rules_hold(app, [:font, :retime])
  _ = screen_after(edit app, Press.font.keys + Press.retime.keys)
  expect app.editor.input().before_cursor.ends_with("again.")

  locked = Draft { silence: :short, stay: :flash, phrase: :tagged, is_locked: true }
  presses: Presses = [:down, :no_break, :word, :word, :lock, :font, :retime]
  expect_rules_hold(opened_drafts([locked], :patient), presses)
}

test "undo goes all the way back, and redo all the way forward" (presses: Presses) {
  var app = crowded()
  opened = app.editor.track
  for each in presses { _ = screen_after(edit app, each.keys) }
  edited = app.editor.track

  var steps = 0
  loop {
    app.editor.undo() catch _ { break }
    steps += 1
  }

  expect app.editor.track == opened
  for _ in 0..steps { app.editor.redo() }
  expect app.editor.track == edited
}

test "the page keys go ten captions, and Ctrl-Home and Ctrl-End go all the way" {
  cues = List.filled_by(25, at => srt.Cue { start: at * 1000, end: at * 1000 + 900, text: "Go" })
  Fs.write_file("a.srt", srt.format(cues))
  var app = App.open("a.srt", narrow)
  for (keys, at) in [(page_down, 10), (ctrl_end, 24), (page_up, 14), (ctrl_home, 0)] {
    _ = screen_after(edit app, keys)
    expect app.editor.current() == at
  }
}

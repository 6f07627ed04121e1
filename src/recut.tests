import ./cursor { Place }
import ./editor { Editor }
import ./helpers { Row, Sketch, Sketched, drafted, rows_of, styles_of, track_of, untagged, words }
import ./limits { Limits }

// Returns the recut captions, with a slash for each line break.
fn after_recut(rows: [Row], width: Width = 42) -> List<Row> {
  once = recut(track_of(rows), width)
  expect recut(once, width) == once
  once.captions.map(each => {
    lines = breaks.lines(each.wording, width).map(line => line.text)
    (Int(each.start), Int(each.end), lines.join(" / "))
  })
}

fn stays(rows: [Row], width: Width = 42) -> Bool { recut(track_of(rows), width) == track_of(rows) }

test "a run is cut near punctuation, at the time that Enter would give" {
  expect after_recut([
    (1000, 3000, "Today we look at the tides, and at why"),
    (3000, 5400, "there are two a day. Most people will"),
    (5600, 8000, "tell you that it's the moon."),
  ])
    == [
      (1000, 4333, "Today we look at the tides, / and at why there are two a day."),
      (4333, 8000, "Most people will tell you / that it's the moon."),
    ]
}

test "tags change no time, and are closed and opened again at a cut" {
  expect after_recut([
    (1000, 3000, "Today we look at the <i>tides, and at why</i>"),
    (3000, 5400, "<i>there are two a day. Most people</i> will"),
    (5600, 8000, "tell you that it's the moon."),
  ])
    == [
      (1000, 4333, "Today we look at the <i>tides, / and at why</i> <i>there are two a day.</i>"),
      (4333, 8000, "<i>Most people</i> will tell you / that it's the moon."),
    ]
}

test "a cut where there was one keeps its silence" {
  result = after_recut([
    (0, 2000, "the moon pulls on the water"),
    (2000, 3500, "nearest to its own side"),
    (3800, 7000, "while the far side of the sea gets left behind"),
  ])
  expect result.map(((start, end, text)) => (start, end, text.replace(" / ", " "))) == [
    (0, 3500, "the moon pulls on the water nearest to its own side"),
    (3800, 7000, "while the far side of the sea gets left behind"),
  ]
}

test "a pause, a long stay, a lock, punctuation or a code ends a run" {
  first: Row = (0, 1000, "It is the")
  expect after_recut([first, (1499, 3000, "moon.")]) == [(0, 3000, "It is the moon.")]
  expect after_recut([first, (1499, 8499, "moon.")]) == [(0, 8499, "It is the moon.")]
  expect stays([first, (1500, 3000, "moon.")]) and stays([first, (1499, 8500, "moon.")])
  expect stays([first, (1499, 3000, each("- Moon.", "[laughs]", `{\an8}moon.`, `moon{\k1}.`))])
  expect stays([(0, 1000, each("It is,", "<i>It is,</i>", `It {\k1}is`)), (1499, 3000, "moon.")])
  expect stays([(0, 7001, "It is the"), (7001, 8000, "moon.")])

  var locked = track_of([first, (1499, 3000, "moon.")])
  locked.set_locked(each(0, 1), true)
  expect recut(locked, 42) == locked
}

test "letters and digits of any script run on, with their marks" {
  word = each("луна", "月", "है", "cafe\u{301}", "1969", "٣", "CO₂", "〇", `<font a={\b}>x</font>`)
  expect after_recut([(0, 1000, word), (1000, 2000, word)]) == [(0, 2000, "{word} {word}")]
  expect stays([(0, 1000, each("a \u{301}", "a.\u{301}", "a🌙")), (1000, 2000, word)])
}

test "a run stays if a new caption would get no time, and the next is still recut" {
  rest: List<Row> = [(5000, 6000, "It is"), (6000, 7000, "so.")]
  expect after_recut([(0, 1, "One two three. Four five"), (1, 900, "six seven")] + rest, width: 14)
    == [(0, 1, "One two three. / Four five"), (1, 900, "six seven"), (5000, 7000, "It is so.")]
}

test "a run stays if joining it would turn words into a tag" {
  expect stays([(0, 1000, `a {\b`), (1000, 2000, "c"), (2000, 3000, `d} e`)])
}

table Spoken  | text: Str {
  plain       | "rises"
  article     | "the"
  conjunction | "and"
  digit       | "7"
  long        | "gravitationally"
  clause      | "tide,"
  sentence    | "moon."
  speaker     | "so? - No"
  italic      | "<i>up"
  upright     | "down</i>"
  colored     | `<font color="a b">sea</font>`
  loose_tags  | "</i> on <b>"
  coded       | `{\an8}top`
}

table Silence | ms: Int {
  touching    | 0
  tiny        | 1
  short       | 499
  long        | 500
}

table Stay | ms: Int {
  steady   | 2003
  longest  | 7000
  slow     | 7001
  flash    | 2
}

type Phrase = List<Spoken> where 1 <= it.size <= 6
data Draft { silence: Silence, stay: Stay, phrase: Phrase, lock: u8 }
type Drafts = List<Draft> where 1 <= it.size <= 10
type SmallWidth = Int where 1 <= it <= 42

Draft is Sketched {
  fn sketch(self) -> Sketch {
    text = @phrase.map(each => each.text).join(" ")
    Sketch { silence: @silence.ms, duration: @stay.ms, text, is_locked: @lock % 8 == 7 }
  }
}

// README.md's rule for a run, written out for just the words in `Spoken`.
fn is_same_run(first: Caption, second: Caption) -> Bool {
  not untagged(first.wording.text).ends_with(",")
    and not untagged(first.wording.text).ends_with(".")
    and second.start - first.end < 500
    and [first, second].all(each => {
      not each.is_locked and each.end - each.start <= 7000 and not each.wording.text.has('{')
    })
}

// When each word starts and ends, if a cut is made beside it.
fn word_times(caption: Caption) -> List<(Int, Int)> {
  word_list = untagged(caption.wording.text).split(' ').list()
  var cuts: List<Int> = [caption.start]
  for at in 1..word_list.size {
    (left, right) = (word_list[..at].join(" ").size, word_list[at..].join(" ").size)
    cuts.push(caption.start + (caption.end - caption.start) * left / (left + right))
  }

  cuts.push(caption.end)
  List.filled_by(word_list.size, at => (cuts[at], cuts[at + 1]))
}

fn slow_recut(was: Track, width: Width) -> List<Row> {
  var runs = List<List<Caption>>()
  for at, each in was.captions {
    if at == 0 or not is_same_run(was.captions[at - 1], each) { runs.push([]) }
    runs[runs.size - 1].push(each.value)
  }

  runs.flat_map(run => {
    whole = wording.joined(run.map(each => each.wording)) else panic("no tag is half typed")
    times = run.flat_map(each => word_times(each))
    var rows = List<Row>(), first = 0
    for part in breaks.parts(whole, width) {
      next = first + part.word_list().size
      rows.push((times[first].0, times[next - 1].1, part.text))
      first = next
    }

    if run.size > 1 and rows.all(row => row.0 < row.1) { return rows }
    run.map(each => (Int(each.start), Int(each.end), each.wording.text))
  })
}

test "it agrees with a slow model that times each word" (drafts: Drafts, width: SmallWidth) {
  was = drafted(drafts)
  expect rows_of(recut(was, width)) == slow_recut(was, width)
}

test "it keeps words, styles and locks, and a second time changes nothing" (
  drafts: Drafts,
  width: SmallWidth,
) {
  was = drafted(drafts)
  once = recut(was, width)
  expect once.captions.flat_map(each => each.wording.word_list())
    == was.captions.flat_map(each => each.wording.word_list())
  expect styles_of(rows_of(once)) == styles_of(rows_of(was))
  expect once.captions.filter(each => each.is_locked) == was.captions.filter(each => each.is_locked)
  expect recut(once, width) == once
}

test "a cut inside a caption is where Enter puts it" (duration: Time) {
  text = "<i>Twö a day.</i> Most people will"
  end = 100 + duration % 6900
  rows: List<Row> = [(0, end, text), (end, end + 900, "tell you so.")]
  var editor = Editor(track_of(rows), Limits { width: 16 })
  editor.go_to(Place { at: 0, offset: "<i>Twö a day.</i>".size })
  editor.split()
  expect recut(track_of(rows), 16).captions[0] == editor.track.captions[0]
}

import system { FakeDisk }
import ./editor { Editor }
import ./files { opened, saved }
import ./helpers { Row, Sketch, Sketched, drafted, rows_of, track_of, words }

with Fs, Disk, FileInfo, FileControl = FakeDisk.new()

// This has 34 characters, and needs 2.000 s.
const question = "Why are there two tides every day?"

fn times(track: Track) -> List<(Int, Int)> { rows_of(track).map(row => (row.0, row.1)) }

fn with_last_locked(rows: [Row]) -> Track {
  var built = track_of(rows)
  built.set_locked(rows.size - 1, true)
  built
}

test "a caption takes silence at its end and then its start, up to half a second at each" {
  once = retime(track_of([(1000, 2200, question), (5000, 5600, question)]), Limits {})
  expect times(once) == [(700, 2700), (4500, 6100)]
  expect once.too_fast(17) == [1] and once.captions[1].speed_text() == "21.3"

  // A second time counts afresh.
  expect times(retime(once, Limits {})) == [(700, 2700), (4500, 6500)]
}

test "a push goes through several captions, which keep their reserves, and stops at a lock" {
  was = with_last_locked([
    (0, 1600, question),
    (1600, 2700, "Good question."),
    (2700, 3300, "Well."),
    (3500, 6000, "Look up."),
  ])
  now = retime(was, Limits {})
  expect times(now) == [(0, 1900), (1900, 2900), (2900, 3500), (3500, 6000)]
  expect now.too_fast(17) == [0] and now.captions[0].speed_text() == "17.9"
}

test "a caption that's pushed keeps what it has gained" {
  was = with_last_locked([
    (0, 1200, "Hello."),
    (1200, 2900, question),
    (3100, 4800, question),
    (4800, 6000, "Look up."),
  ])
  now = retime(was, Limits {})
  expect times(now) == [(0, 1000), (1000, 3000), (3000, 4800), (4800, 6000)]
  expect now.too_fast(17) == [2]
}

test "times stay within what a file can hold" {
  was = track_of([(100, 200, question), (last_time - 200, last_time - 100, question)])
  expect times(retime(was, Limits {})) == [(0, 700), (last_time - 700, last_time)]
}

// This needs three lines, so it's split if it has the time.
const too_long =
  "The moon pulls on the water that is nearest to it, so it rises. Then it falls again by noon."

test "a caption that was too brief to split is split once it has the time" {
  expect rows_of(retime(opened([(1000, 1001, too_long)]).editor.track, Limits {})) == [
    (500, 1193, "The moon pulls on the water that is nearest to it, so it rises."),
    (1193, 1501, "Then it falls again by noon."),
  ]
}

test "however little it gains, no part is faster, and what's saved is what comes back" {
  (duration, room) = (each(1..=3), each(0..=6))
  text = each(too_long, "Yes. - No. - Well, it may be so.")
  var app = opened([(0, duration, text), (duration + room, 900, "Go")])
  var was = copy app.editor.track.value
  was.set_locked(was.size() - 1, true)
  now = retime(was, Limits {})
  if was.size() == 2 {
    (length, parts) = (text.size, rows_of(now)[..now.size() - 1])
    expect parts.all(part => part.2.size * duration <= length * (part.1 - part.0))
  }

  app.editor = Editor(now, Limits {})
  _ = saved(app)
}

table Silence | ms: Int {
  touching    | 0
  tiny        | 1
  short       | 130
  long        | 700
}

table Stay | ms: Int {
  instant  | 1
  brief    | 301
  second   | 1000
  steady   | 1290
  nearly   | 1850
  slow     | 3007
}

table Phrase | text: Str {
  single     | "Go"
  at_limit   | "seventeen letters"
  two_lines  | "<i>One two,</i> three four."
  asked      | question
}

data Draft { silence: Silence, stay: Stay, phrase: Phrase, lock: u8 }
type Drafts = List<Draft> where 1 <= it.size <= 8
type SomeSpeed = Int where 10 <= it <= 25

Draft is Sketched {
  fn sketch(self) -> Sketch {
    text = @phrase.text
    Sketch { silence: @silence.ms, duration: @stay.ms, text, is_locked: @lock % 8 == 7 }
  }
}

// Puts the captions at the start of a file, or just before the last time that one can hold.
fn placed(drafts: Drafts, ends_file: Bool) -> Track {
  length = drafts.sum(draft => draft.silence.ms + draft.stay.ms)
  drafted(drafts, from: if ends_file { last_time - 40 - length } else { 0 })
}

// The slow model gains a millisecond at a time, and follows each push to its end. `edges` has every
// start and end, in order, and `step` is 1 to move an end later, or -1 to move a start earlier.
fn after_a_step(was: Track, limit: Int, edges: [Int], edge: Int, step: Int) -> List<Int> {
  var moved = copy edges, far = edge
  moved[far] += step
  while 0 <= far + step < moved.size and (moved[far] - moved[far + step]) * step > 0 {
    near = far + step
    far = near + step
    to_read = (was.captions[near / 2].wording.length * 1000 + limit - 1) / limit
    reserve = min(max(to_read, 1000), (edges[far] - edges[near]).abs())
    moved[near] += step
    if (moved[far] - moved[near]).abs() < reserve { moved[far] += step }
  }

  moved
}

fn edges_of(track: Track) -> List<Int> { times(track).flat_map(((start, end)) => [start, end]) }

fn slow_retime(was: Track, limit: Int) -> List<Int> {
  at_first = edges_of(was)
  var edges = copy at_first
  for may_push in [false, true] {
    for at, each in was.captions {
      for (edge, step) in [(2 * at + 1, 1), (2 * at, -1)] {
        while each.wording.length * 1000 > limit * (edges[2 * at + 1] - edges[2 * at]) {
          moved = after_a_step(was, limit, edges, edge, step)
          var is_allowed = true
          for other, time in moved {
            if time == edges[other] { continue }
            if was.captions[other / 2].is_locked
                or not (may_push or other == edge)
                or not (0 <= time <= 359_999_999)
                or (time - at_first[other]).abs() > 500 {
              is_allowed = false
            }
          }

          if not is_allowed { break }
          edges = moved
        }
      }
    }
  }

  edges
}

test "it agrees with a slow model" (drafts: Drafts, ends_file: Bool, limit: SomeSpeed) {
  was = placed(drafts, ends_file)
  expect edges_of(retime(was, Limits { speed: limit })) == slow_retime(was, limit)
}

test "no caption gets too fast, faster if it was, or far from its speech" (
  drafts: Drafts,
  ends_file: Bool,
  limit: SomeSpeed,
) {
  was = placed(drafts, ends_file)
  now = retime(was, Limits { speed: limit })
  expect now.size() == was.size()
  for at, before in was.captions {
    after = now.captions[at]
    expect after.wording == before.wording and after.is_locked == before.is_locked
    expect (after.start - before.start).abs() <= 500 and (after.end - before.end).abs() <= 500
    expect not after.is_too_fast(limit) or after.duration() >= before.duration()
    if before.is_locked { expect after == before }
  }
}

// Joins the captions that were cut mid-phrase, and cuts them again in better places.
import unicode
import ./breaks { Width }
import ./caption { Caption }
import ./tags
import ./timecode { Time }
import ./track { Track }
import ./wording { Wording }

// A silence of this many milliseconds ends a run.
const pause = 500

// The most milliseconds that a caption in a run may last.
const longest_stay = 7000

// Returns the track with each run of two or more captions joined, and cut as any long text is.
pub fn recut(was: Track, width: Width) -> Track {
  var changed = Track.new(), from = 0
  for to in 1..=was.size() {
    if to < was.size() and runs_on(was.captions[to - 1], was.captions[to]) { continue }
    run = was.captions[from..to]
    for each in recut_run(run, width) else run.map(kept => kept.value) { changed.append(each) }
    from = to
  }

  changed
}

// Whether two neighbors are in the same run.
fn runs_on(first: Caption, second: Caption) -> Bool {
  // The last character that a person sees may be a letter with marks after it.
  said = first.wording.plain
  starts_with_letter_or_digit(said[unicode.grapheme_start(said, said.size - 1)..])
    and starts_with_letter_or_digit(second.wording.plain)
    and second.start - first.end < pause
    and may_be_recut(first)
    and may_be_recut(second)
}

fn starts_with_letter_or_digit(text: Str) -> Bool {
  text.chars.first() is some(char)
    and (unicode.is_letter(char)
      or unicode.category(char) is :decimal_number | :letter_number | :other_number)
}

fn may_be_recut(shown: Caption) -> Bool {
  not shown.is_locked and shown.duration() <= longest_stay and not tags.has_code(shown.wording.text)
}

// Returns none if the run is to stay as it was.
fn recut_run(run: [Frozen<Caption>], width: Width) -> List<Caption>? {
  if run.size < 2 { return none }
  whole = try wording.joined(run.map(each => each.wording))
  timed_by_speech(breaks.parts(whole, width), run)
}

// Gives each part the time that its words had in the run. Returns none if one would get no time.
fn timed_by_speech(parts: [Wording], run: [Frozen<Caption>]) -> List<Caption>? {
  // The latest cut comes after the first `said` characters of `run[at]`. The 1s are the spaces
  // between captions, and the first has none before it.
  var pieces = List<Caption>(), start = run[0].start, at = 0, said = -1
  for part in parts {
    said += 1 + part.length
    while said > run[at].wording.length {
      said -= run[at].wording.length + 1
      at += 1
    }

    is_old_cut = said == run[at].wording.length
    end = if is_old_cut { run[at].end } else { time_of_cut(run[at], said) }
    if end <= start { return none }
    pieces.push(Caption { start, end, wording: part })
    start = if is_old_cut and at + 1 < run.size { run[at + 1].start } else { end }
  }

  pieces
}

// Where Enter would cut a caption, at the space after this many characters. The shares leave that
// space out.
fn time_of_cut(whole: Caption, said: Int) -> Time {
  whole.start + whole.duration() * said / (whole.wording.length - 1)
}

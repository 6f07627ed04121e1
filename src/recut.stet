// Joins the captions that were cut mid-phrase, and cuts them again in better places.
import ./breaks { Width }
import ./caption { Caption }
import ./tags
import ./timecode { Time }
import ./track { Track }
import ./wording { Wording, is_in_letter_or_digit, words_of }

// A silence of this many milliseconds ends a run.
const pause = 500

// The most milliseconds that a caption in a run may last.
const longest_stay = 7000

// Returns the track with each run of two or more captions joined, and cut as any long text is.
pub fn recut(was: Track, width: Width) -> Track {
  claim result.words() == was.words() and result.locked() == was.locked()

  var changed = Track.new(), from = 0
  while from < was.size() {
    invariant from <= was.size() and changed.words() == words_of(was.wordings()[..from])
    invariant changed.locked() == was.captions[..from].filter(each => each.is_locked)

    to = end_of_run(was, from)
    run = was.captions[from..to]
    changed.extend(recut_run(run, width) else run)
    from = to
  }

  changed
}

// Returns the position just after the run that starts at `from`.
fn end_of_run(was: Track, from: Size) -> Size {
  require from < was.size()
  claim from < result <= was.size()
  claim result == from + 1 or every each in was.captions[from..result] { not each.is_locked }

  var to = from + 1
  while to < was.size() and runs_on(was.captions[to - 1], was.captions[to]) { to += 1 }
  to
}

// Whether two neighbors are in the same run.
fn runs_on(first: Caption, second: Caption) -> Bool {
  plain = first.wording.plain
  is_in_letter_or_digit(plain, plain.size - 1)
    and is_in_letter_or_digit(second.wording.plain, 0)
    and second.start - first.end < pause
    and may_be_recut(first)
    and may_be_recut(second)
}

fn may_be_recut(caption: Caption) -> Bool {
  not caption.is_locked
    and caption.duration() <= longest_stay
    and not tags.has_code(caption.wording.text)
}

// Returns none if the run is to stay as it was.
fn recut_run(run: [Frozen<Caption>], width: Width) -> List<Frozen<Caption>>? {
  claim if result is some(pieces) {
    run.size >= 2
      and words_of(pieces.map(each => each.wording)) == words_of(run.map(each => each.wording))
      and pieces[0].start == run[0].start
      and pieces[pieces.size - 1].end == run[run.size - 1].end
      and every piece in pieces {
        not piece.is_locked and breaks.fits_unless_a_word_is_too_wide(piece.wording.words(), width)
      }
  }

  if run.size < 2 { return none }
  whole = try wording.joined(run.map(each => each.wording))
  parts = breaks.parts(whole, width)
  proof wording.lengths_add_up(parts)
  proof wording.lengths_add_up(run.map(each => each.wording))
  timed_by_speech(parts, run)
}

// Gives each part the time that its words had in the run. Returns none if one would get no time.
fn timed_by_speech(parts: [Wording], run: [Frozen<Caption>]) -> List<Frozen<Caption>>? {
  proved require parts.size >= 1 and run.size >= 1
  proved require parts.sum(part => part.length + 1) == run.sum(each => each.wording.length + 1)
  claim if result is some(pieces) {
    pieces.map(each => each.wording) == parts
      and pieces[0].start == run[0].start
      and pieces[pieces.size - 1].end == run[run.size - 1].end
      and every piece in pieces { not piece.is_locked }
  }

  // `characters` is how many of `run[at]` come before the latest cut. The 1s are the spaces between
  // captions, and the first has none before it.
  var pieces = List<Frozen<Caption>>(), start = run[0].start, at = 0, characters = -1
  for index, part in parts {
    invariant run[..at].sum(each => each.wording.length + 1) + characters + 1
      == parts[..index].sum(each => each.length + 1)
    invariant (pieces.first()?.start else start) == run[0].start
    invariant index < parts.size or pieces[index - 1].end == run[run.size - 1].end

    characters += 1 + part.length
    while characters > run[at].wording.length {
      invariant at < run.size
        and run[..at].sum(each => each.wording.length + 1) + characters + 1
          == parts[..index + 1].sum(each => each.length + 1)

      characters -= run[at].wording.length + 1
      at += 1
    }

    is_old_cut = characters == run[at].wording.length
    end = if is_old_cut { run[at].end } else { time_of_cut(run[at], characters) }
    if end <= start { return none }
    pieces.push(Frozen.of(Caption { start, end, wording: part }))
    start = if is_old_cut and at + 1 < run.size { run[at + 1].start } else { end }
  }

  pieces
}

// Where Enter would cut a caption, at the space after this many characters. The shares leave that
// space out.
fn time_of_cut(whole: Caption, characters: Int) -> Time {
  whole.start + whole.duration() * characters / (whole.wording.length - 1)
}

// Where the cursor lands once the captions around it have changed.
import ./caption { Caption }
import ./tags
import ./track { Track }
import ./wording { Wording }

// Where the cursor is: a caption's position, and a number of bytes into its text.
pub data Place { at: Size, offset: Size }

// An offset that's at the end of any text.
pub const text_end = Size.largest()

// Where a place in a caption is, once its text has become `parts`.
pub fn among_parts(text: Str, parts: [Wording], whole: Place) -> Place {
  require parts.size >= 1
  claim whole.at <= result.at < whole.at + parts.size

  var bounds: List<Size> = [0]
  for at, part in parts { bounds.push(bounds[at] + part.word_list().size) }

  excerpts = tags.split(text, bounds)
  var index = 0, offset = whole.offset
  while index < parts.size - 1 and offset > excerpts[index].body.size {
    offset -= excerpts[index].body.size + 1
    index += 1
  }

  here = excerpts[index]
  Place { at: whole.at + index, offset: here.opening.size + min(offset, here.body.size) }
}

// Where a place is, once the track has been cut or timed differently but has the same words.
pub fn at_same_word(was: Track, place: Place, now: Track) -> Place {
  text = was.captions[place.at].wording.text
  starts = tags.word_starts(text)
  old_word = starts[1..].count(start => start <= place.offset)
  (at, word) = skip_words(now, 0, word_count(was.captions[..place.at]) + old_word)
  new_text = now.captions[at].wording.text
  if new_text == text and word == old_word { return Place { at, offset: place.offset } }

  // The tags around the word may have changed, so a cursor among those goes to the word's edge.
  (before, after) = (tags.word_span(text, old_word), tags.word_span(new_text, word))
  Place { at, offset: after.from + place.offset.clamp(before.from, before.to) - before.from }
}

// Where a place is once other captions have been reworded, or none if its own has been.
pub fn in_same_caption(was: Track, place: Place, now: Track) -> Place? {
  here = was.captions[place.at]
  (from, to) = starting_during(now, here)
  if now.captions[from..to] == [here] { Place { ..place, at: from } } else { none }
}

// Where a place is, once its caption has been reworded or removed.
pub fn close_by(was: Track, place: Place, now: Track) -> Place {
  here = was.captions[place.at]
  (from, to) = starting_during(now, here)
  if from < to {
    as_far_through(here.wording.text, place.offset, now, from, to)
  } else if from < now.size() {
    Place { at: from, offset: 0 }
  } else {
    Place { at: from - 1, offset: text_end }
  }
}

// The positions of whatever a caption has become, since rewording it keeps that within its time.
fn starting_during(now: Track, was: Caption) -> (Size, Size) {
  from = now.captions.partition_point(each => each.start < was.start)
  to = now.captions.partition_point(each => each.start < was.end)
  (from, to)
}

// The end of the word that's as far through the captions in from..to as the offset is through the
// text. An offset at its start stays at the start.
fn as_far_through(text: Str, offset: Size, now: Track, from: Size, to: Size) -> Place {
  if offset == 0 { return Place { at: from, offset: 0 } }
  starts = tags.word_starts(text)
  begun = starts.count(start => start < offset)
  count = word_count(now.captions[from..to])
  (at, word) = skip_words(now, from, (begun * count).ceil_div(starts.size - 1) - 1)
  Place { at, offset: tags.word_span(now.captions[at].wording.text, word).to }
}

fn word_count(captions: [Frozen<Caption>]) -> Int {
  captions.sum(each => each.wording.word_list().size)
}

// Skips this many words from the start of the caption at `from`. Returns the position of the next
// word's caption, and the word's position in that.
fn skip_words(track: Track, from: Size, skipped: Size) -> (Size, Size) {
  var at = from, word = skipped
  while word >= track.captions[at].wording.word_list().size {
    word -= track.captions[at].wording.word_list().size
    at += 1
  }

  (at, word)
}

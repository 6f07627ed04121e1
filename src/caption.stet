// One caption, and the rules that concern it alone.
import ./breaks { Width }
import ./timecode { Time }
import ./wording { Wording, words_of }

// A reading speed, in characters a second.
pub type Speed = Int where it >= 1

// It's shown from `start` until just before `end`, so the next one may start at `end`.
pub data Caption { start: Time, end: Time, wording: Wording, is_locked: Bool = false }
  where start < end

pub fn Caption.duration(self) -> Time {
  claim @start + result == @end

  @end - @start
}

// The fewest milliseconds in which it can be read at this speed.
pub fn Caption.reading_time(self, limit: Speed) -> Int { (@wording.length * 1000).ceil_div(limit) }

// How many more milliseconds it needs to be read at this speed.
pub fn Caption.shortfall(self, limit: Speed) -> Int {
  claim never panics
  claim result >= 0

  // That much is enough, and a millisecond less isn't.
  claim @wording.length * 1000 <= limit * (@duration() + result)
  claim result == 0 or @wording.length * 1000 > limit * (@duration() + result - 1)

  max(@reading_time(limit) - @duration(), 0)
}

pub fn Caption.is_too_fast(self, limit: Speed) -> Bool {
  claim result == (@wording.length * 1000 > limit * (@end - @start))

  @shortfall(limit) > 0
}

pub fn Caption.is_faster_than(self, other: Caption) -> Bool {
  @wording.length * other.duration() > other.wording.length * @duration()
}

// Its characters a second, as in "17.1". This rounds up, so that a caption that's too fast never
// seems to be just at the limit.
pub fn Caption.speed_text(self) -> Text {
  tenths = (@wording.length * 10_000).ceil_div(@duration())
  "{tenths / 10}.{tenths % 10}"
}

// Whether a caption's time is within a millisecond of its text's share, when `total` characters
// share `duration`.
pub spec fn has_fair_share(part: Caption, duration: Int, total: Int) -> Bool {
  -total < (part.end - part.start) * total - duration * part.wording.length < total
}

// Whether the pieces all have this lock, and share the time from `start` to `end` in proportion to
// their text, with no gaps.
pub spec fn share_span(pieces: [Caption], start: Int, end: Int, is_locked: Bool) -> Bool {
  all_text = pieces.sum(piece => piece.wording.length)
  pieces.size >= 1
    and pieces[0].start == start
    and pieces[pieces.size - 1].end == end
    and (every at in 1..pieces.size { pieces[at].start == pieces[at - 1].end })
    and every piece in pieces {
      piece.is_locked == is_locked and has_fair_share(piece, end - start, all_text)
    }
}

// Returns a caption for each part, sharing this one's time in proportion to their lengths. Returns
// none if a part's share would be less than a millisecond.
pub fn Caption.divide(self, parts: [Wording]) -> List<Caption>? {
  require parts.size >= 1
  spec all_text = parts.sum(part => part.length)
  claim (result is none) == parts.any(part => @duration() * part.length < all_text)
  claim if result is some(pieces) {
    pieces.size == parts.size
      and pieces[0].start == @start
      and pieces[pieces.size - 1].end == @end
      and (every at in 1..pieces.size { pieces[at].start == pieces[at - 1].end })
      and every at in 0..pieces.size {
        pieces[at].wording == parts[at]
          and pieces[at].is_locked == @is_locked
          and has_fair_share(pieces[at], @duration(), all_text)
      }
  }

  claim if result is some(pieces) { share_span(pieces, @start, @end, @is_locked) }

  total = parts.sum(part => part.length)
  duration = Int(@duration())
  if parts.any(part => duration * part.length < total) { return none }

  // Each boundary is worked out from the start, so that rounding doesn't add up.
  var pieces = List<Caption>(), characters = 0, start = @start
  for at, part in parts {
    invariant characters == parts[..at].sum(each => each.length)
    invariant start == @start + duration * characters / total

    characters += part.length
    end = @start + duration * characters / total
    pieces.push(Caption { ..self, start, end, wording: part })
    start = end
  }

  prove pieces.map(piece => piece.wording.length) == parts.map(part => part.length)
  prove pieces.sum(piece => piece.wording.length) == total
  pieces
}

// Returns it in pieces that each fit on two lines, or whole if there's too little time to share.
pub fn Caption.split_to_fit(self, width: Width) -> List<Caption> {
  claim share_span(result, @start, @end, @is_locked)
  claim words_of(result.map(piece => piece.wording)) == @wording.words()
  claim if breaks.can_fit(@wording.words(), width) { result == [self] }
  claim if @duration() >= @wording.length {
    every piece in result {
      breaks.fits_unless_a_word_is_too_wide(piece.wording.words(), width)
    }
  }

  parts = breaks.parts(@wording, width)
  proof wording.time_to_share(parts, @duration())
  @divide(parts) else [self]
}

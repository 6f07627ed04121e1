// One caption, and the rules that concern it alone.
import ./timecode { Time }
import ./wording { Wording }

// A reading speed, in characters a second.
pub type Speed = Int where it >= 1

// It's shown from `start` until just before `end`, so the next one may start at `end`.
pub data Caption { start: Time, end: Time, wording: Wording } where start < end

pub fn Caption.duration(self) -> Time { @end - @start }

// How many more milliseconds it needs to be read at this speed.
pub fn Caption.shortfall(self, limit: Speed) -> Size {
  // That much is enough, and a millisecond less isn't.
  claim @wording.length * 1000 <= limit * (@duration() + result)
  claim result == 0 or @wording.length * 1000 > limit * (@duration() + result - 1)

  max((@wording.length * 1000).ceil_div(limit) - @duration(), 0)
}

pub fn Caption.is_too_fast(self, limit: Speed) -> Bool {
  claim result == (@wording.length * 1000 > limit * (@end - @start))

  @shortfall(limit) > 0
}

// Its characters a second, as in "17.1". This rounds up, so that a caption that's too fast never
// seems to be just at the limit.
pub fn Caption.speed_text(self) -> Text {
  tenths = (@wording.length * 10_000).ceil_div(@duration())
  "{tenths / 10}.{tenths % 10}"
}

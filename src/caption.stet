// One caption, and the rules that concern it alone.
import ./timecode { Time }
import ./wording { Wording }

// It's shown from `start` until just before `end`, so the next one may start at `end`.
pub data Caption { start: Time, end: Time, wording: Wording } where start < end

pub fn Caption.duration(self) -> Time { @end - @start }

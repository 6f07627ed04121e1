// All the captions of a recording. Every change to them goes through this module.
import ./caption { Caption, Speed, has_fair_share }
import ./timecode { Time, last_time }
import ./wording { Wording }

// The captions are Frozen so that copies of a track share them.
pub type Track { pub readonly captions: List<Frozen<Caption>> = [] }
  // The captions are in order, and no two overlap.
  claim every later in 0..@captions.size {
    every earlier in 0..later { @captions[earlier].end <= @captions[later].start }
  }

pub fn Track.new() -> Track { Track {} }

pub fn Track.size(self) -> Size { @captions.size }

pub fn Track.append(edit self, take added: Caption) {
  require @captions.is_empty() or @captions[@captions.size - 1].end <= added.start

  @captions.push(Frozen.of(added))
}

// The silence after the last caption lasts as long as a file can say, since nothing tells us where
// the recording ends.
pub fn Track.silence_after(self, at: Size) -> Time {
  require at < @captions.size

  (if at + 1 < @captions.size { @captions[at + 1].start } else { last_time }) - @captions[at].end
}

// Returns the positions of the captions that are too fast, in order.
pub fn Track.too_fast(self, limit: Speed) -> List<Size> {
  claim every at in 0..@captions.size { result.has(at) == @captions[at].is_too_fast(limit) }
  claim every at in result { at < @captions.size }

  var found = List<Size>()
  for at, each in @captions {
    if each.is_too_fast(limit) { found.push(at) }
  }

  found
}

// Replaces the captions in from..to by one for each part, which share the time that those spanned.
// This is how captions are reworded, split and joined. Returns false, and changes nothing, if a
// part's share would be less than a millisecond.
pub fn Track.rewrite(edit self, from: Size, to: Size, parts: [Wording]) -> Bool {
  require from < to <= @captions.size and parts.size >= 1
  spec start = (old @captions)[from].start
  spec end = (old @captions)[to - 1].end
  spec all_text = parts.sum(part => part.length)
  claim result == parts.all(part => (end - start) * part.length >= all_text)
  claim if not result { @captions == old @captions }
  claim if result {
    @captions.size == (old @captions).size - (to - from) + parts.size
      and @captions[..from] == (old @captions)[..from]
      and @captions[from + parts.size..] == (old @captions)[to..]
  }

  claim if result {
    @captions[from].start == start and @captions[from + parts.size - 1].end == end
  }

  claim if result {
    every at in 0..parts.size {
      @captions[from + at].wording == parts[at]
        and has_fair_share(@captions[from + at], end - start, all_text)
    }
  }

  whole = Caption { ..@captions[from].value, end: @captions[to - 1].end }
  pieces = whole.divide(parts) else return false
  @captions.replace_range(from, to, pieces.map(piece => Frozen.of(piece)))
  true
}

// Removes the captions in from..to, whose time becomes silence.
pub fn Track.remove(edit self, from: Size, to: Size) {
  require from <= to <= @captions.size
  claim @captions == (old @captions)[..from] + (old @captions)[to..]

  @captions.remove_range(from, to)
}

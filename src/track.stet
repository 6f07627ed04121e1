// All the captions of a recording. Every change to them goes through this module.
import ./caption { Caption, Speed }
import ./timecode { Time, last_time }

// The captions are Frozen so that copies of a track share them.
pub type Track { pub readonly captions: List<Frozen<Caption>> = [] }
  // The captions are in order, and no two overlap.
  claim every later in 0..@captions.size {
    every earlier in 0..later { @captions[earlier].end <= @captions[later].start }
  }

pub fn Track.new() -> Track { Track {} }

pub fn Track.size(self) -> Size { @captions.size }

pub fn Track.append(edit self, take added: Caption) {
  require @captions.is_empty() or @captions[@captions.size - 1].end <= added.start

  @captions.push(Frozen.of(added))
}

// The silence after the last caption lasts as long as a file can say, since nothing tells us where
// the recording ends.
pub fn Track.silence_after(self, at: Size) -> Time {
  require at < @captions.size

  (if at + 1 < @captions.size { @captions[at + 1].start } else { last_time }) - @captions[at].end
}

// Returns the positions of the captions that are too fast, in order.
pub fn Track.too_fast(self, limit: Speed) -> List<Size> {
  claim every at in 0..@captions.size { result.has(at) == @captions[at].is_too_fast(limit) }
  claim every at in result { at < @captions.size }

  var found = List<Size>()
  for at, each in @captions {
    if each.is_too_fast(limit) { found.push(at) }
  }

  found
}

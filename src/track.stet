// All the captions of a recording. Every change to them goes through this module.
import ./caption { Caption }

// The captions are Frozen so that copies of a track share them.
pub type Track { pub readonly captions: List<Frozen<Caption>> = [] }
  // The captions are in order, and no two overlap.
  claim every later in 0..@captions.size {
    every earlier in 0..later { @captions[earlier].end <= @captions[later].start }
  }

pub fn Track.new() -> Track { Track {} }

pub fn Track.size(self) -> Size { @captions.size }

pub fn Track.append(edit self, take added: Caption) {
  require @captions.is_empty() or @captions[@captions.size - 1].end <= added.start

  @captions.push(Frozen.of(added))
}

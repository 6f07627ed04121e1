// The changes to the whole file that Ctrl-G offers.
import ./limits { Limits }
import ./recut
import ./report
import ./retime
import ./track { Track }

// An offer holds the track that it describes, so that it's worked out just once, and applying it
// can't do anything else.
pub data Offer { name: Text, outcome: Text, track: Frozen<Track> }

pub fn for_track(was: Track, limits: Limits) -> List<Offer> {
  [
    offer("Recut", was, recut.recut(was, limits.width), limits),
    offer("Retime", was, retime.retime(was, limits), limits),
  ]
}

fn offer(name: Str, was: Track, take changed: Track, limits: Limits) -> Offer {
  outcome = if changed == was {
    "would change nothing"
  } else {
    report.caption_counts(changed, limits.speed)
  }

  Offer { name, outcome, track: Frozen.of(changed) }
}

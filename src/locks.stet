// SubRip has no place for locks, so they're saved beside it, as a line of times for each.
import ./srt
import ./timecode
import ./track { Track }

pub fn format(saved: Track) -> Text {
  var text = ""
  for each in saved.captions {
    if each.is_locked {
      text.add("{timecode.format(each.start)} --> {timecode.format(each.end)}\n")
    }
  }

  text
}

// Locks every caption that's shown during any of the times. They needn't match exactly, so a lock
// lasts even if its caption has been split on opening, or nudged by another program.
pub fn apply(edit opened: Track, text: Str) {
  for index, line in text.lines() {
    if line.is_blank() { continue }
    span = srt.parse_times(line, line_number: index + 1)
    var at = opened.captions.partition_point(each => each.end <= span.start)
    while at < opened.size() and opened.captions[at].start < span.end {
      opened.set_locked(at, true)
      at += 1
    }
  }
}

// Short ways to write captions in tests.
import ./caption { Caption }
import ./track { Track }
import ./wording { Wording }

// A caption's start, end and text.
pub type Row = (Int, Int, Text)

pub fn words(text: Str) -> Wording { Wording.of(text) else panic("the text is blank") }

pub fn caption_of(start: Int, end: Int, text: Str) -> Caption {
  Caption { start, end, wording: words(text) }
}

pub fn track_of(rows: [Row]) -> Track {
  var built = Track.new()
  for (start, end, text) in rows { built.append(caption_of(start, end, text)) }
  built
}

pub fn rows_of(shown: Track) -> List<Row> {
  shown.captions.map(each => (Int(each.start), Int(each.end), each.wording.text))
}

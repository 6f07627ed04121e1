// The list of captions that are still too fast.
import printf
import ./caption { Speed }
import ./timecode
import ./track { Track }

pub fn heading(count: Size, limit: Speed) -> Text {
  if count == 0 { return "No caption is too fast (over {limit} cps)." }
  "{count.with_noun("caption is", "captions are")} still too fast (over {limit} cps):"
}

// How many captions there are, and how many of them are too fast.
pub fn caption_counts(counted: Track, limit: Speed) -> Text {
  too_fast = counted.too_fast(limit).size
  count = if too_fast == 0 { "none" } else { too_fast.with_commas() }
  "{counted.size().with_noun("caption", "captions")}, {count} too fast"
}

// The text came from someone else's file, so it mustn't be able to control the terminal.
pub fn entry(listed: Track, at: Size) -> Text {
  caption = listed.captions[at]
  number = "{at + 1}".pad_start(5)
  text = printf.replace_control_chars(caption.wording.plain)
  "{number}  {timecode.format(caption.start)} {caption.speed_text().pad_start(5)} cps  {text}"
}

pub fn lines(listed: Track, limit: Speed) -> List<Text> {
  found = listed.too_fast(limit)
  [heading(found.size, limit)] + found.map(at => entry(listed, at))
}

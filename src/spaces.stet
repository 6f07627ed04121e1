// A no-break space holds a word together where it has that word's characters on both sides. Any
// other is *loose*, and counts as an ordinary space. A text is *settled* if it has no loose ones.
part proofs/spaces

import unicode
import ./tags { Span }

pub const no_break = "\u{a0}"

spec fn is_no_break_at(text: [u8], at: Int) -> Bool {
  0 <= at <= text.size - 2
    and text[at] == 0xc2
    and text[at + 1] == 0xa0
    and (at + 2 == text.size or text[at + 2] is not 0x80..=0xbf)
}

// A text's characters, with no difference between the two kinds of space.
spec fn as_seen(text: [u8]) -> List<Int> {
  utf8_chars(text).map(char => if char == 0xa0 { 0x20 } else { char })
}

// Returns the text with an ordinary space for each loose one. What's in `skipped` stays as it is,
// and counts for nothing.
fn settled_outside(text: Str, skipped: [Span]) -> Text {
  proved require every span in skipped { span.from < span.to }
  claim never panics
  claim terminates
  claim result.size <= text.size and as_seen(result) == as_seen(text)

  // The latest run of them is `loose[run_start..]`, and is dropped if the word goes on after it.
  var loose = List<Size>(), run_start = 0, is_in_word = false, at = 0, ahead = skipped
  while at < text.size {
    invariant every offset in loose { offset + 2 <= at and is_no_break_at(text, offset) }
    invariant every index in 1..loose.size { loose[index - 1] + 2 <= loose[index] }

    if ahead.first() is some(span) and span.from == at {
      at = span.to
      ahead = ahead[1..]
    } else if text.bytes[at..].starts_with(no_break) {
      loose.push(at)
      at += no_break.size
    } else {
      is_character = not text[at].is_space()
      if is_in_word and is_character { loose.truncate(run_start) }
      (run_start, is_in_word) = (loose.size, is_character)
      at += 1
    }
  }

  var changed = "", copied = 0
  for offset in loose {
    invariant copied <= text.size and as_seen(changed) == as_seen(text.bytes[..copied])

    proof still_alike(changed, text, copied, offset)
    changed.add(text[copied..offset])
    proof spaces_look_alike(changed, text, offset)
    changed.add(" ")
    copied = offset + no_break.size
  }

  proof still_alike(changed, text, copied, text.size)
  changed + text[copied..]
}

// Settles a text in which nothing is a tag.
pub fn settled_plain(plain: Str) -> Text {
  claim as_seen(result) == as_seen(plain)

  if plain.contains(no_break) { settled_outside(plain, []) } else { plain }
}

// Settles a text that may have tags. It can take another pass, since a space after `<font` can
// make a new tag.
pub fn settled(text: Str) -> Text {
  claim never panics
  claim terminates
  claim as_seen(result) == as_seen(text)

  var current: Text = text
  while current.contains(no_break) {
    decreases current.size

    next = settled_outside(current, tags.spans(current))
    if next.size == current.size { break }
    current = next
  }

  current
}

// Settles a text that's in two halves, as around a cursor.
pub fn settled_halves(before: Str, after: Str) -> (Text, Text) {
  claim result.0 + result.1 == settled(before + after)

  whole = settled(before + after)
  var cut = 0
  for char in before.chars {
    cut += if whole[cut] == ' ' { 1 } else { char.utf8_size() }
  }

  (whole[..cut], whole[cut..])
}

// What a viewer reads, with any spare spaces.
pub fn shown(text: Str) -> Text { tags.removed(settled(text)) }

// Whether it's ASCII whitespace or a no-break space.
pub fn is_space(char: Char) -> Bool { char is ' ' | '\t' | '\n' | '\r' | '\x0c' | '\u{a0}' }

// Cuts a text after the spaces and tags that it starts with.
pub fn split_leading(text: Str) -> (Str, Str) {
  cut = unicode.split_prefix_where(tags.blanked(text), char => is_space(char)).0.size
  (text[..cut], text[cut..])
}

// Cuts a text before the spaces and tags that it ends with.
pub fn split_trailing(text: Str) -> (Str, Str) {
  cut = unicode.split_suffix_where(tags.blanked(text), char => is_space(char)).0.size
  (text[..cut], text[cut..])
}

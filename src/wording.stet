// What a caption says, as flowing text with no line breaks.
import unicode

// One or more words with a single space between them. `length` counts the characters that a person
// sees, spaces included.
pub type Wording { pub readonly text: Text, pub readonly length: Size } where length >= 1
  claim @length <= @text.size

// Returns none if the text has no words. A no-break space stays inside its word.
pub fn Wording.of(text: Str) -> Wording? {
  flowing = text.words().filter(word => not word.is_blank()).join(" ")
  length = unicode.grapheme_count(flowing)
  if length >= 1 { Wording { text: flowing, length } } else { none }
}

expect Wording.of("  two\nshort \t lines ")?.text == "two short lines"
expect Wording.of("cafe\u{301} 10\u{a0}km")?.length == 10
expect Wording.of(" \n\u{a0} ") is none

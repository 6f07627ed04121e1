// What a caption says, as flowing text with no line breaks.
part proofs/wording

import unicode

// One or more words with a single space between them. `length` counts the characters that a person
// sees, spaces included.
pub type Wording { pub readonly text: Text, pub readonly length: Size } where length >= 1
  claim @length <= @text.size
  claim are_words(@text.parts(' '))
  claim @length == length_of(@text.parts(' '))

pub spec fn is_blank(text: [u8]) -> Bool {
  every char in utf8_chars(text) { is_blank_char(char) }
}

// What a text says: the pieces between its whitespace that aren't blank, in order.
pub spec fn words_in(text: [u8]) -> List<List<u8>> {
  text.word_list().filter(word => not is_blank(word))
}

pub spec fn are_words(items: [[u8]]) -> Bool {
  every item in items {
    item.size > 0 and not is_blank(item) and every byte in item { not byte.is_space() }
  }
}

// The characters in these words, and one for each space between them.
pub spec fn length_of(words: [[u8]]) -> Int { words.sum(word => characters_in(word) + 1) - 1 }

pub spec fn characters_in(word: [u8]) -> Int {
  claim 0 <= result <= word.size

  if is_utf8(word) and word.size <= 1 << 48 { unicode.grapheme_count(word) } else { 0 }
}

// Counts a word at a time, or else a stray accent would merge with the space before it, and a
// line's length wouldn't be the sum of its words'.
pub fn count_characters(words: [Str]) -> Int {
  claim result == length_of(words)

  words.sum(word => unicode.grapheme_count(word) + 1) - 1
}

pub spec fn Wording.words(self) -> List<List<u8>> { @text.parts(' ') }

pub spec fn words_of(parts: [Wording]) -> List<List<u8>> { parts.flat_map(part => part.words()) }

// Returns none if the text has no words. A no-break space stays inside its word.
pub fn Wording.of(text: Str) -> Wording? {
  claim (result is none) == (words_in(text).size == 0)
  claim if result is some(said) { said.words() == words_in(text) }

  words = text.words().filter(word => not word.is_blank())
  prove words == words_in(text)
  if words.is_empty() { return none }
  flowing = words.join(" ")
  proof joined_words_read_back(words)
  Wording { text: flowing, length: count_characters(words) }
}

expect Wording.of("  two\nshort \t lines ")?.text == "two short lines"
expect Wording.of("cafe\u{301} 10\u{a0}km")?.length == 10
expect Wording.of(" \n\u{a0} ") is none

// What a caption says, as flowing text with no line breaks.
part proofs/wording

import unicode
import ./spaces
import ./tags

// One or more words. `text` has their tags, and is what's edited and saved. `plain` has just the
// words, with a single space between them, and is all that timing and line breaking go by. `length`
// counts the characters that a person sees, spaces included.
pub type Wording { pub readonly text: Text, pub readonly plain: Text, pub readonly length: Size }
  where length >= 1 and not text.has('\n') and spaces.settled(text) == text and says(text, plain)
  claim @length <= @plain.size
  claim are_words(@plain.parts(' '))
  claim @length == length_of(@plain.parts(' '))

// Whether the text has just these words once its tags are taken out. One that's been cut inside a
// tag doesn't.
fn says(text: Str, plain: Str) -> Bool {
  shown = tags.removed(text)
  shown == plain or words_among(shown).join(" ") == plain
}

pub spec fn is_blank(text: [u8]) -> Bool {
  every char in utf8_chars(text) { is_blank_char(char) }
}

// What a text says: the pieces between its whitespace that aren't blank, in order.
pub spec fn words_in(text: [u8]) -> List<List<u8>> {
  text.word_list().filter(word => not is_blank(word))
}

pub spec fn are_words(items: [[u8]]) -> Bool {
  every item in items {
    item.size > 0 and not is_blank(item) and every byte in item { not byte.is_space() }
  }
}

// The characters in these words, and one for each space between them.
pub spec fn length_of(words: [[u8]]) -> Int { words.sum(word => characters_in(word) + 1) - 1 }

// Whether code could be given these bytes as a Str.
pub spec fn is_text(bytes: [u8]) -> Bool { is_utf8(bytes) and bytes.size <= 1 << 48 }

pub spec fn characters_in(word: [u8]) -> Int {
  claim 0 <= result <= word.size

  if is_text(word) { unicode.grapheme_count(word) } else { 0 }
}

// Counts a word at a time, or else a stray accent would merge with the space before it, and a
// line's length wouldn't be the sum of its words'.
fn count_characters(words: [Str]) -> Int {
  claim result == length_of(words)

  words.sum(word => unicode.grapheme_count(word) + 1) - 1
}

// Whether the byte at this offset belongs to a letter or a digit, or to the marks that follow one.
pub fn is_in_letter_or_digit(text: Str, at: Int) -> Bool {
  0 <= at < text.size
    and text[unicode.grapheme_start(text, at)..].chars.first() is some(char)
    and (unicode.is_letter(char)
      or unicode.category(char) is :decimal_number | :letter_number | :other_number)
}

pub spec fn Wording.words(self) -> List<List<u8>> { @plain.parts(' ') }

pub spec fn words_of(parts: [Wording]) -> List<List<u8>> { parts.flat_map(part => part.words()) }

pub fn Wording.word_list(self) -> List<Str> {
  claim result == @words()

  @plain.split(' ').list()
}

// A no-break space stays inside its word, so settle the text first.
pub fn words_among(plain: Str) -> List<Str> {
  claim result == words_in(plain)

  plain.words().filter(word => not word.is_blank())
}

// Returns none if the text has no words, apart from its tags.
pub fn Wording.of(text: Str) -> Wording? {
  claim (result is none) == (words_in(spaces.shown(text)).size == 0)
  claim if result is some(said) { said.words() == words_in(spaces.shown(text)) }

  settled = spaces.settled(text)
  shown = tags.removed(settled)
  words = words_among(shown)
  if words.is_empty() { none } else { written_as(tags.flowing(settled), words) }
}

fn written_as(take text: Text, words: [Str]) -> Wording {
  proved require words.size >= 1 and are_words(words)
  claim result.text == old text and result.words() == words

  proof joined_words_read_back(words)

  // allow(slow-guard): checking the text against its words is what rules out a damaged tag.
  Wording { text, plain: words.join(" "), length: count_characters(words) }
}

// Returns the two lines that it makes if this word starts the second.
pub fn Wording.break_before(self, word: Size) -> List<Wording> {
  proved require 0 < word < @words().size
  claim result.size == 2 and result[0].text + " " + result[1].text == @text
  claim result[0].words() == @words()[..word] and result[1].words() == @words()[word..]

  words = @word_list()
  start = tags.word_starts(@text)[word]
  top = @text[..start].strip_suffix(" ") else panic("a space comes before each word")
  [written_as(top, words[..word]), written_as(@text[start..], words[word..])]
}

// Returns a part for the words from each of the bounds up to the next. Each has the tags
// that keep its words in their style.
pub fn Wording.split(self, bounds: [Size]) -> List<Wording> {
  proved require are_bounds(bounds, @words().size)
  claim result.size == bounds.size - 1 and words_of(result) == @words()
  claim every at, part in result { part.words() == @words()[bounds[at]..bounds[at + 1]] }

  words = @word_list()
  var parts = List<Wording>()
  for at, excerpt in tags.split(@text, bounds) {
    text = excerpt.opening + excerpt.body + excerpt.closing
    parts.push(written_as(text, words[bounds[at]..bounds[at + 1]]))
  }

  parts
}

// Whether the positions rise from the first word to just after the last.
pub spec fn are_bounds(bounds: [Size], count: Int) -> Bool {
  bounds.size >= 2
    and bounds[0] == 0
    and bounds[bounds.size - 1] == count
    and every at in 1..bounds.size { bounds[at - 1] < bounds[at] <= count }
}

// Returns them as one text, in which no tag runs on from one into the next. Returns none if that
// would change their words, as it does if one has half of a tag and a later one has the rest.
pub fn joined(parts: [Wording]) -> Wording? {
  require parts.size >= 1
  claim if result is some(whole) { whole.words() == words_of(parts) }
  claim if every part in parts { tags.lacks_brackets(part.text) } { result is not none }

  if parts is [only] { return only }
  var text = "", words = List<Str>()
  for at, part in parts {
    invariant words == words_of(parts[..at])
    invariant if every each in parts { tags.lacks_brackets(each.text) } {
      tags.lacks_brackets(text) and words_in(text) == words
    }

    proof text_has_its_words(part)
    text.add(" ")
    text.add(if at + 1 < parts.size { tags.closed(part.text) } else { part.text })
    words.append(part.word_list())
  }

  if words_among(tags.removed(text)) != words { return none }
  written_as(tags.flowing(spaces.settled(text)), words)
}

expect Wording.of("  two\nshort \t lines ")?.text == "two short lines"
expect Wording.of("cafe\u{301} 10\u{a0}km")?.length == 10
expect Wording.of(" \n\u{a0} ") is none

// Chooses where a caption's text is broken. It's only ever broken at a space between two words, and
// its tags play no part in the choice.
part proofs/breaks

import unicode
import ./wording { Wording, are_words, characters_in, is_text, length_of, words_of }

// The most characters that a line should have.
pub type Width = Int where it >= 1

// How bad it is to break between two words. A cost is in characters: a break that costs 8 more is
// taken only if it makes the two lines more even by over 8 characters.
table Seam           | cost: Int {
  after_sentence     | 0
  after_clause       | 8
  before_conjunction | 22
  plain              | 32
  inside_phrase      | 50
}

const conjunctions: List<Text> = [
  "and", "because", "but", "if", "or", "so", "that", "when", "where", "which", "while", "who",
]

// These words belong with the one that follows them, so a line is better not broken after them.
const leading_words: List<Text> = [
  "-", "a", "an", "and", "at", "by", "for", "from", "in", "of", "on", "or", "the", "to", "with",
]

// These belong with the next word too, and their full stop doesn't end a sentence.
const abbreviations: List<Text> = ["dr.", "e.g.", "i.e.", "mr.", "mrs.", "ms.", "prof."]

// The last character before any closing quotes.
fn last_unquoted(word: Str) -> Char? {
  (unquoted, _) = unicode.split_suffix_where(word, c => c is '"' | '\'' | '”' | '’' | '»')
  var chars = unquoted.chars
  chars.next_back()
}

fn ends_sentence(word: Str) -> Bool {
  last_unquoted(word) is some('.' | '?' | '!' | '…' | '。' | '？' | '！')
    and not abbreviations.has(word.lower_ascii())
}

fn ends_clause(word: Str) -> Bool {
  word == "--" or last_unquoted(word) is some(',' | ';' | ':' | ')' | ']' | '—' | '–' | '，' | '、')
}

fn seam_between(word: Str, next: Str) -> Seam {
  lower = word.lower_ascii()
  if leading_words.has(lower) or abbreviations.has(lower) { return :inside_phrase }
  if next is "—" | "–" | "--" | "?" | "!" | ":" | ";" { return :inside_phrase }
  if ends_sentence(word) { return :after_sentence }
  if ends_clause(word) { return :after_clause }
  if conjunctions.has(next.lower_ascii()) { :before_conjunction } else { :plain }
}

// Any hyphen will do, though a line wouldn't otherwise be broken before "--".
fn marks_speaker(before: Str, word: Str) -> Bool { word.starts_with("-") and ends_sentence(before) }

pub spec fn is_new_speaker(words: [[u8]], at: Int) -> Bool {
  0 < at < words.size
    and is_text(words[at - 1])
    and is_text(words[at])
    and marks_speaker(words[at - 1], words[at])
}

pub spec fn has_one_speaker(words: [[u8]]) -> Bool {
  every at in 1..words.size { not is_new_speaker(words, at) }
}

pub spec fn has_two_speakers_at_most(words: [[u8]]) -> Bool {
  every later in 1..words.size {
    every earlier in 1..later {
      not (is_new_speaker(words, earlier) and is_new_speaker(words, later))
    }
  }
}

pub spec fn fits_on_a_line(words: [[u8]], width: Int) -> Bool {
  length_of(words) <= width and has_one_speaker(words)
}

fn is_one_line(said: Wording, width: Width) -> Bool {
  claim result == fits_on_a_line(said.words(), width)

  if said.length > width { return false }
  words = said.word_list()
  for at in 1..words.size {
    if marks_speaker(words[at - 1], words[at]) { return false }
  }

  true
}

// A text's words. `offsets[i]` is how many characters come before word i, with one more entry as if
// another word followed the last.
type Words { items: List<Str>, offsets: List<Int> }
  claim @items.size >= 1 and are_words(@items)
  claim @offsets.size == @items.size + 1
  claim every at in 0..@offsets.size { @offsets[at] == length_of(@items[..at]) + 1 }

fn Words.new(said: Wording) -> Words {
  claim result.items == said.words()

  items = said.word_list()
  var offsets: List<Int> = [0]
  for at, word in items {
    invariant offsets.size == at + 1

    offsets.push(offsets[at] + unicode.grapheme_count(word) + 1)
  }

  Words { items, offsets }
}

fn Words.length(self, from: Size, to: Size) -> Int {
  claim if from <= to { result == length_of(@items[from..to]) }

  @offsets[to] - @offsets[from] - 1
}

fn Words.starts_speaker(self, at: Size) -> Bool {
  claim result == is_new_speaker(@items, at)

  marks_speaker(@items[at - 1], @items[at])
}

fn Words.cost_before(self, at: Size) -> Int {
  if @starts_speaker(at) {
    Seam.after_sentence.cost
  } else {
    seam_between(@items[at - 1], @items[at]).cost
  }
}

// Whether the words in from..to can share a line.
fn Words.fit(self, from: Size, to: Size, width: Width) -> Bool {
  require from < to <= @items.size
  claim result == fits_on_a_line(@items[from..to], width)

  for at in from + 1..to {
    if @starts_speaker(at) { return false }
  }

  @length(from, to) <= width
}

// Returns the word that should start the second line, or none if there's only one word.
fn Words.best_break(self, width: Width) -> Size? {
  claim (result is none) == (@items.size == 1)
  claim if result is some(best) {
    0 < best < @items.size and every at in 1..@items.size {
      if fits_on_two_lines(@items, at, width) { fits_on_two_lines(@items, best, width) }
    }
  }

  claim if result is some(best) { is_new_speaker(@items, best) or has_one_speaker(@items) }

  count = @items.size
  candidates = List.filled_by(count - 1, before => before + 1)
  best = try candidates.min_by(at => {
    (top, bottom) = (@length(0, at), @length(at, count))
    overflow = max(top - width, 0) + max(bottom - width, 0)
    (not @starts_speaker(at), overflow, @cost_before(at) + (top - bottom).abs())
  })

  prove every at in 1..count {
    if fits_on_two_lines(@items, at, width) { fits_on_two_lines(@items, best, width) }
  } by {
    prove candidates[at - 1] == at
  }

  prove every at in 1..count {
    if is_new_speaker(@items, at) { is_new_speaker(@items, best) }
  } by {
    prove candidates[at - 1] == at
  }

  best
}

pub spec fn fits_on_two_lines(words: [[u8]], at: Int, width: Int) -> Bool {
  0 < at < words.size and fits_on_a_line(words[..at], width) and fits_on_a_line(words[at..], width)
}

// Whether the words fit on one line, or some break between them makes two lines that fit.
pub spec fn can_fit(words: [[u8]], width: Int) -> Bool {
  fits_on_a_line(words, width) or any at in 1..words.size { fits_on_two_lines(words, at, width) }
}

// Returns the text as one line if that fits, and otherwise as two. The second starts with a new
// speaker if there is one. If no break makes both fit, it takes the one that sticks out least.
pub fn lines(said: Wording, width: Width) -> List<Wording> {
  claim 1 <= result.size <= 2
  claim result.map(line => line.text).join(" ") == said.text
  claim words_of(result) == said.words()
  claim if fits_on_a_line(said.words(), width) { result.size == 1 }
  claim can_fit(said.words(), width) == every line in result { fits_on_a_line(line.words(), width) }

  // Two speakers never share a line, even if one of them is too wide for it.
  claim if has_two_speakers_at_most(said.words()) {
    every line in result { has_one_speaker(line.words()) }
  }

  if is_one_line(said, width) { return [said] }
  best = Words(said).best_break(width) else return [said]
  said.break_before(best)
}

pub fn fits(said: Wording, width: Width) -> Bool {
  claim result == can_fit(said.words(), width)

  if is_one_line(said, width) { return true }
  words = Words(said)
  best = words.best_break(width) else return false
  words.fit(0, best, width) and words.fit(best, words.items.size, width)
}

// Whether the words in from..to fit on a line, or are a single word.
spec fn Words.is_line(self, from: Int, to: Int, width: Int) -> Bool {
  0 <= from < to <= @items.size
    and (to == from + 1 or length_of(@items[from..to]) <= width)
    and every at in from + 1..to { not is_new_speaker(@items, at) }
}

pub spec fn fits_unless_a_word_is_too_wide(words: [[u8]], width: Int) -> Bool {
  has_two_speakers_at_most(words)
    and (can_fit(words, width) or any word in words { characters_in(word) > width })
}

// For each word, the word after the fullest line that starts with it. A new speaker ends a line,
// and a word that's too wide gets one to itself. There's one more entry, for the end of the text.
fn Words.line_ends(self, width: Width) -> List<Size> {
  claim result.size == @items.size + 1 and result[@items.size] == @items.size
  claim every from in 0..@items.size { @is_line(from, result[from], width) }

  count = @items.size
  var ends = List<Size>(), end = 0
  for from in 0..count {
    invariant ends.size == from and every at in 0..from { @is_line(at, ends[at], width) }
    invariant end <= count and (end <= from or @is_line(from, end, width))

    end = max(end, from + 1)
    while end < count and @length(from, end + 1) <= width and not @starts_speaker(end) { end += 1 }

    ends.push(end)
  }

  ends + [count]
}

// Returns the text in parts that each fit on two lines, apart from any word that's too wide. A text
// that fits is one part.
pub fn parts(said: Wording, width: Width) -> List<Wording> {
  claim result.size >= 1
  claim words_of(result) == said.words()
  claim if can_fit(said.words(), width) { result == [said] }
  claim every part in result { fits_unless_a_word_is_too_wide(part.words(), width) }

  if fits(said, width) { return [said] }
  words = Words(said)
  count = words.items.size
  line_ends = words.line_ends(width)
  if line_ends[line_ends[0]] == count {
    proof two_lines_fit(words, 0, line_ends[0], count, count, width)
    return [said]
  }

  // For the words from i on, `costs[i]` is the least cost, counting the cut before them, and
  // `cuts[i]` is where the first part then ends. Squaring the spare room favors few parts, of about
  // the same length.
  var costs = List.filled(count + 1, 0), cuts = List.filled(count + 1, count)
  for from in reverse 0..count {
    invariant every at in from..count { at < cuts[at] <= line_ends[line_ends[at]] }

    (costs[from], cuts[from]) = (Int.max_value(), from + 1)
    for to in from + 1..=line_ends[line_ends[from]] {
      spare = max(2 * width - words.length(from, to), 0)
      cost = spare * spare / width + costs[to]
      if cost < costs[from] { (costs[from], cuts[from]) = (cost, to) }
    }

    if from > 0 { costs[from] += 2 * words.cost_before(from) }
  }

  var bounds: List<Size> = [0], start = 0
  while start < count {
    proof two_lines_fit(
      words,
      start,
      line_ends[start],
      line_ends[line_ends[start]],
      cuts[start],
      width,
    )
    start = cuts[start]
    bounds.push(start)
  }

  said.split(bounds)
}

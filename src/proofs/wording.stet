// Why joining words with spaces, and parting them again, gives the same words.
part of wording

proof fn space_parts_word_lists(left: [u8], right: [u8]) {
  claim (left + " " + right).word_list() == left.word_list() + right.word_list()
  decreases left.size

  whole = left + " " + right
  start = left.word_start(0)
  if start < left.size {
    end = left.word_end(start + 1)
    prove whole.word_start(0) == start
    prove whole.word_end(start + 1) == end
    prove whole[end..] == left[end..] + " " + right
    space_parts_word_lists(left[end..], right)
  } else {
    first = right.word_start(0)
    prove whole.word_start(0) == left.size + 1 + first
    if first < right.size {
      end = right.word_end(first + 1)
      prove whole.word_end(left.size + 1 + first + 1) == left.size + 1 + end
      prove whole[left.size + 1 + end..] == right[end..]
      prove whole[left.size + 1 + first..left.size + 1 + end] == right[first..end]
    }
  }
}

pub proof fn space_parts_words(left: [u8], right: [u8]) {
  claim words_in(left + " " + right) == words_in(left) + words_in(right)

  space_parts_word_lists(left, right)
}

pub proof fn joined_words_read_back(words: [[u8]]) {
  require words.size >= 1 and are_words(words)
  claim words.join(" ").parts(' ') == words
  claim words_in(words.join(" ")) == words
  claim length_of(words) <= words.join(" ").size
  decreases words.size

  last = words[words.size - 1]
  prove last.word_start(0) == 0
  prove last.word_end(1) == last.size
  prove last.word_list() == [last]
  prove words_in(last) == [last]
  prove not last.has(' ')
  parts_one(last, ' ')
  if words.size > 1 {
    others = words[..words.size - 1]
    joined_words_read_back(others)
    parts_join(others.join(" "), ' ', last)
    space_parts_words(others.join(" "), last)
  }
}

pub proof fn text_has_its_words(said: Wording) {
  claim words_in(said.text) == said.words()
  claim said.words().join(" ") == said.text

  parts_rejoin(said.text, said.words(), " ")
  joined_words_read_back(said.words())
}

pub proof fn join_in_two(words: [[u8]], at: Int) {
  require 0 < at < words.size
  claim words[..at].join(" ") + " " + words[at..].join(" ") == words.join(" ")
  decreases words.size

  if at < words.size - 1 { join_in_two(words[..words.size - 1], at) }
}

pub proof fn space_at_cut_keeps_words(left: [u8], right: [u8]) {
  claim if left.ends_with(" ") or right.starts_with(" ") {
    words_in(left + right) == words_in(left) + words_in(right)
  }

  if left.ends_with(" ") {
    prove left == left[..left.size - 1] + " " + ""
    space_parts_words(left[..left.size - 1], right)
    space_parts_words(left[..left.size - 1], "")
  } else if right.starts_with(" ") {
    prove right == "" + " " + right[1..]
    space_parts_words(left, right[1..])
    space_parts_words("", right[1..])
  }
}

pub proof fn words_add_up(left: [Wording], right: [Wording]) {
  claim words_of(left + right) == words_of(left) + words_of(right)
}

// A millisecond for each character is enough to give every part one.
pub proof fn time_to_share(parts: [Wording], duration: Int) {
  claim if duration >= length_of(words_of(parts)) {
    every part in parts { duration * part.length >= parts.sum(each => each.length) }
  }

  lengths_add_up(parts)
}

proof fn lengths_add_up(parts: [Wording]) {
  claim parts.sum(part => part.length) + parts.size == length_of(words_of(parts)) + 1
  decreases parts.size

  if parts.size > 0 { lengths_add_up(parts[..parts.size - 1]) }
}

pub proof fn has_no_line_break(line: [u8]) {
  require are_words(line.parts(' '))
  claim not line.has('\n')
  decreases line.size

  end = line.find_or_end(' ')
  prove line.parts(' ')[0] == line[..end]
  if end < line.size {
    prove line.parts(' ')[1..] == line[end + 1..].parts(' ')
    has_no_line_break(line[end + 1..])
  }
}

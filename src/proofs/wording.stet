// Why joining words with spaces, and parting them again, gives the same words.
part of wording

pub proof fn space_parts_words(left: [u8], right: [u8]) {
  claim words_in(left + " " + right) == words_in(left) + words_in(right)
}

pub proof fn joined_words_read_back(words: [[u8]]) {
  require words.size >= 1 and are_words(words)
  claim words.join(" ").parts(' ') == words
  claim words_in(words.join(" ")) == words
  claim length_of(words) <= words.join(" ").size
  decreases words.size

  last = words[words.size - 1]
  prove words_in(last) == [last]
  prove not last.has(' ')
  if words.size > 1 {
    others = words[..words.size - 1]
    joined_words_read_back(others)
    space_parts_words(others.join(" "), last)
  }
}

pub proof fn text_has_its_words(said: Wording) {
  claim words_in(tags.removed(said.text)) == said.words()

  joined_words_read_back(said.words())
  spec found = words_in(tags.removed(said.text))
  if found.size > 0 { joined_words_read_back(found) }
}

pub proof fn words_add_up(left: [Wording], right: [Wording]) {
  claim words_of(left + right) == words_of(left) + words_of(right)
}

// A millisecond for each character is enough to give every part one.
pub proof fn time_to_share(parts: [Wording], duration: Int) {
  claim if duration >= length_of(words_of(parts)) {
    every part in parts { duration * part.length >= parts.sum(each => each.length) }
  }

  lengths_add_up(parts)
}

pub proof fn lengths_add_up(parts: [Wording]) {
  claim parts.sum(part => part.length) + parts.size == length_of(words_of(parts)) + 1
  decreases parts.size

  if parts.size > 0 { lengths_add_up(parts[..parts.size - 1]) }
}

pub proof fn same_words_in_place(all: [Wording], from: Int, to: Int, parts: [Wording]) {
  require 0 <= from <= to <= all.size
  claim if words_of(parts) == words_of(all[from..to]) {
    words_of(all[..from] + parts + all[to..]) == words_of(all)
  }

  prove all == all[..from] + all[from..to] + all[to..]
}

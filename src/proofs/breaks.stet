part of breaks

// The words in from..to fit, if they stop within the two lines that end at `middle` and `end`.
proof fn two_lines_fit(words: Words, from: Int, middle: Int, end: Int, to: Int, width: Int) {
  require words.is_line(from, middle, width) and from < to <= end
  require end == middle or words.is_line(middle, end, width)
  claim fits_unless_a_word_is_too_wide(words.items[from..to], width)

  part = words.items[from..to]
  if every word in part { characters_in(word) <= width } {
    // The first line fits, and whatever is left is the start of the second.
    start_of_line_fits(words, from, min(to, middle), middle, width)
  }
}

proof fn start_of_line_fits(words: Words, from: Int, to: Int, end: Int, width: Int) {
  require words.is_line(from, end, width) and from < to <= end
  require characters_in(words.items[from]) <= width
  claim length_of(words.items[from..to]) <= width
}

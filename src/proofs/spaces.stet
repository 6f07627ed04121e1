part of spaces

proof fn seen_in_turn(left: [u8], right: [u8]) {
  require is_utf8(left)
  claim as_seen(left + right) == as_seen(left) + as_seen(right)

  utf8_chars_join(left, right)
}

// A text that looks like the start of another still does after more of that is copied to it.
proof fn still_alike(changed: [u8], text: [u8], from: Int, to: Int) {
  require is_utf8(changed) and is_utf8(text) and 0 <= from <= to <= text.size
  require text.is_boundary(from) and as_seen(changed) == as_seen(text[..from])
  claim as_seen(changed + text[from..to]) == as_seen(text[..to])

  utf8_chars_cut(text, from)
  seen_in_turn(changed, text[from..to])
  seen_in_turn(text[..from], text[from..to])
}

proof fn spaces_look_alike(changed: [u8], text: [u8], at: Int) {
  require is_utf8(changed) and is_utf8(text) and is_no_break_at(text, at)
  require as_seen(changed) == as_seen(text[..at])
  claim as_seen(changed + " ") == as_seen(text[..at + 2])

  utf8_chars_cut(text, at)
  seen_in_turn(changed, " ")
  seen_in_turn(text[..at], no_break)
  prove as_seen(no_break) == as_seen(" ")
}

// Formatting in a caption's text: <i>, <b>, <u>, <font …>, their closing forms, and codes such as
// {\an8}. Anything else is text, including a tag that's only half typed.
import unicode

const angle_brackets = ascii_set("<>")
const before_name = ascii_set("</")
const after_name = ascii_set("> \t\x0c")
const tag_starts = ascii_set(`<{`)

// Returns the size of the tag that the text starts with, or none if it doesn't start with one.
// `may_have_brace` is cleared once there's no `}` left, so that a scan doesn't look for one again.
fn tag_size(text: [u8], edit may_have_brace: Bool) -> Size? {
  claim if result is some(size) { 0 < size <= text.size and text[size - 1] is '>' | '}' }

  if text.starts_with(`{\`) {
    if may_have_brace and text.find('}') is some(brace) { return brace + 1 }
    may_have_brace = false
    return none
  }

  // Stopping at a `<` keeps a half-typed tag from swallowing the words up to the next whole one.
  rest = try text.strip_prefix("<")
  end = try rest.find_in(angle_brackets)
  inside = rest[..end].lower_ascii()
  has_attributes = inside.starts_with("font") and inside.size > 4 and inside[4].is_space()
  is_known = has_attributes or (inside.strip_prefix("/") else inside) is "i" | "b" | "u" | "font"
  if is_known and rest[end] == '>' { end + 2 } else { none }
}

// The bytes that a tag or a word takes up in a text.
pub data Span { from: Size, to: Size }

// Whether it has neither of the characters that start a tag.
pub spec fn lacks_brackets(text: [u8]) -> Bool { not text.has('<') and not text.has('{') }

pub fn spans(text: [u8]) -> List<Span> {
  claim if lacks_brackets(text) { result.is_empty() }
  claim every tag in result {
    tag.from < tag.to <= text.size and text[tag.from] < 128 and text[tag.to - 1] < 128
  }

  claim every at in 1..result.size { result[at - 1].to <= result[at].from }

  var found = List<Span>(), at = 0, may_have_brace = true
  while text[at..].find_in(tag_starts) is some(skipped) {
    at += skipped
    if tag_size(text[at..], edit may_have_brace) is some(size) {
      found.push(Span { from: at, to: at + size })
      at += size
    } else {
      at += 1
    }
  }

  found
}

// Returns the text with its tags taken out.
pub fn removed(text: Str) -> Text {
  claim never panics
  claim terminates
  claim if lacks_brackets(text) { result == text }

  var shown = "", at = 0
  for tag in spans(text) {
    shown.add(text[at..tag.from])
    at = tag.to
  }

  shown + text[at..]
}

// Returns the text's tags, and nothing else.
pub fn only(text: Str) -> Text { spans(text).map(tag => text[tag.from..tag.to]).join("") }

// Where each byte of the plain words is in a flowing text, with one more entry as if a space
// followed the last.
pub fn plain_offsets(text: Str) -> List<Size> {
  var outside_tags = List<Size>(), at = 0
  for tag in spans(text) {
    for offset in at..tag.from { outside_tags.push(offset) }
    at = tag.to
  }

  for offset in at..=text.size { outside_tags.push(offset) }

  // Tags can leave spare spaces, or blanks that aren't words.
  var offsets = List<Size>(), start = 0
  for chunk in removed(text).split(' ') {
    if not chunk.is_blank() { offsets.extend(outside_tags[start..=start + chunk.size]) }
    start += chunk.size + 1
  }

  offsets
}

pub fn has_code(text: Str) -> Bool { spans(text).any(tag => text[tag.from] == '{') }

// Like `contains`, but doesn't look inside a tag or across one.
pub fn contains_outside(text: Str, part: Str) -> Bool {
  // Most texts are ruled out without finding their tags.
  if not text.contains(part) { return false }

  var at = 0
  for tag in spans(text) {
    if text[at..tag.from].contains(part) { return true }
    at = tag.to
  }

  text[at..].contains(part)
}

// Like `replace`, but leaves the tags as they are.
pub fn replace_outside(text: Str, part: Str, by: Str) -> Text {
  var changed = "", at = 0
  for tag in spans(text) {
    changed.add(text[at..tag.from].replace(part, by) + text[tag.from..tag.to])
    at = tag.to
  }

  changed + text[at..].replace(part, by)
}

// The pieces between the whitespace that's outside tags, apart from blank ones.
fn chunks(text: Str) -> List<Str> {
  var found = List<Str>(), start = 0, at = 0, may_have_brace = true
  while at < text.size {
    if text[at].is_space() {
      found.push(text[start..at])
      start = at + 1
    }

    at += if tag_starts.has(text[at]) {
      tag_size(text.bytes[at..], edit may_have_brace) else 1
    } else {
      1
    }
  }

  found.push(text[start..])
  found.filter(chunk => not chunk.is_blank())
}

// Returns the text on one line, with no spare spaces. Those inside a tag stay as they were written.
pub fn flowing(text: Str) -> Text { chunks(text).join(" ").replace("\r", " ").replace("\n", " ") }

// Where an offset in the text ends up in its flowing form.
pub fn flowing_offset(text: Str, offset: Size) -> Size {
  end = spans(text).first_where(tag => tag.from < offset < tag.to)?.to else offset
  size = flowing(text[..end]).size
  if size > 0 and text[end - 1] == ' ' { size + 1 } else { size - (end - offset) }
}

// Where each word of a flowing text starts, counting its tags, with one more entry as if another
// word followed the last. A tag that has spaces around it goes with the next word, unless it's a
// closing one or there are no more.
pub fn word_starts(text: Str) -> List<Size> {
  var starts: List<Size> = [0], at = 0, has_word = false
  for chunk in chunks(text) {
    is_word = chunk.bytes.find_in(tag_starts) is none or not removed(chunk).is_blank()
    if has_word and (is_word or not chunk.starts_with("</")) {
      starts.push(at)
      has_word = false
    }

    has_word = has_word or is_word
    at += chunk.size + 1
  }

  if not has_word { _ = starts.pop() }
  starts + [at]
}

// Returns the text with a space for each byte of its tags.
pub fn blanked(text: Str) -> Text {
  var masked = ""
  for tag in spans(text) {
    masked.add(text[masked.size..tag.from] + " ".repeat(tag.to - tag.from))
  }

  masked + text[masked.size..]
}

// Where a word of a flowing text is, without the tags around it.
pub fn word_span(text: Str, word: Size) -> Span {
  masked = blanked(text)
  starts = word_starts(text)
  padded = masked[starts[word]..starts[word + 1] - 1]
  (lead, rest) = unicode.split_prefix_where(padded, char => "{char}".is_blank())
  from = starts[word] + lead.size
  Span { from, to: from + unicode.trim_where(rest, char => "{char}".is_blank()).size }
}

// The "font" of <font size=2> or </font>, in the case that it was written in.
fn name_of(tag: Str) -> Str { tag.trim_start_chars(before_name).cut_in(after_name).0 }

// Brings the tags that are open up to date with this text. A closing tag ends the latest of its
// kind.
fn follow(edit open: List<Text>, text: Str) {
  for span in spans(text) {
    tag = text[span.from..span.to]
    if tag.starts_with("</") {
      initial = tag[2].lower_ascii()  // No two kinds have the same one.
      if open.find_last_where(each => each[1].lower_ascii() == initial) is some(at) {
        open.remove(at)
      }
    } else if tag.starts_with("<") {
      open.push(tag)
    }
  }
}

fn closing_forms(open: [Text]) -> Text { open.reversed().map(tag => "</{name_of(tag)}>").join("") }

// Returns the text with any tags that it leaves open closed, innermost first.
pub fn closed(text: Str) -> Text {
  claim if lacks_brackets(text) { result == text }

  var open = List<Text>()
  follow(edit open, text)
  text + closing_forms(open)
}

// The codes that come before the first word.
fn leading_codes(text: Str) -> Text {
  var codes = "", at = 0
  for tag in spans(text) {
    if not text[at..tag.from].is_blank() { break }
    if text[tag.from] == '{' { codes.add(text[tag.from..tag.to]) }
    at = tag.to
  }

  codes
}

// A stretch of a text, and the tags that go around it so that it looks as it did there.
pub data Excerpt { opening: Text, body: Text, closing: Text }

// Cuts a flowing text into an excerpt for the words from each of the bounds up to the next.
pub fn split(text: Str, bounds: [Size]) -> List<Excerpt> {
  require bounds.size >= 2
  claim result.size == bounds.size - 1

  starts = word_starts(text)
  codes = leading_codes(text)
  var excerpts = List<Excerpt>(), open = List<Text>()
  for at in 0..bounds.size - 1 {
    body = text[starts[bounds[at]]..starts[bounds[at + 1]] - 1]

    // A part that was joined on has its codes already, and they'd pile up with each split.
    has_codes = at == 0 or (open.is_empty() and body.starts_with(codes))
    opening = (if has_codes { "" } else { codes }) + open.join("")

    // The last one ends as the text did.
    if at + 2 < bounds.size { follow(edit open, body) } else { open.clear() }
    excerpts.push(Excerpt { opening, body, closing: closing_forms(open) })
  }

  excerpts
}

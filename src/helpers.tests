// Short ways to write captions in tests.
import ./caption { Caption }
import ./track { Track }
import ./wording { Wording }

// A caption's start, end and text.
pub type Row = (Int, Int, Text)

pub const pair: List<Row> = [(0, 2000, "One two."), (2000, 4000, "Three four.")]

pub fn words(text: Str) -> Wording { Wording.of(text) else panic("the text is blank") }

// Tests write a no-break space as a tilde, so that it can be seen.
pub fn unseen(text: Str) -> Text { text.replace("~", "\u{a0}") }

pub fn caption_of(start: Int, end: Int, text: Str) -> Caption {
  Caption { start, end, wording: words(text) }
}

pub fn track_of(rows: [Row]) -> Track {
  var built = Track.new()
  for (start, end, text) in rows { built.append(caption_of(start, end, text)) }
  built
}

// A caption that starts `silence` milliseconds after the one before it ends.
pub data Sketch { silence: Int, duration: Int, text: Text, is_locked: Bool }

// Each file generates its own kind of draft, with the times and words that matter to it.
pub trait Sketched { sketch(self) -> Sketch }

pub fn drafted<T: Sketched>(drafts: [T], from: Int = 0) -> Track {
  var built = Track.new(), end = from
  for draft in drafts {
    Sketch { silence, duration, text, is_locked } = draft.sketch()
    start = end + silence
    end = start + duration
    built.append(Caption { start, end, wording: words(text), is_locked })
  }

  built
}

pub fn rows_of(track: Track) -> List<Row> {
  track.captions.map(each => (Int(each.start), Int(each.end), each.wording.text))
}

// Makes a text from generated numbers, each of which picks one of the scraps.
pub fn jumble(scraps: [Str], picks: [u8]) -> Text {
  unseen(picks.map(pick => scraps[Int(pick) % scraps.size]).join(""))
}

// The tests' own account of tags, which is slow and shares nothing with the program's.
pub fn is_tag(text: Str) -> Bool {
  if text.starts_with(`{\`) { return text.ends_with("}") and text.count("}") == 1 }
  if not text.ends_with(">") or text.count("<") != 1 or text.count(">") != 1 { return false }
  lower = text.lower_ascii()
  lower.words().first() == "<font" and lower.starts_with("<")
    or ["i", "b", "u", "font"].any(name => lower == "<{name}>" or lower == "</{name}>")
}

// Each tag, and each character outside them.
pub fn tags_and_characters(text: Str) -> List<Text> {
  var found = List<Text>(), rest = text
  while rest.chars.first() is some(first) {
    var size = first.utf8_size()
    if first is '<' | '{' {
      for end in 1..=rest.size {
        if rest[end - 1] is '>' | '}' and is_tag(rest[..end]) { size = end }
      }
    }

    found.push(rest[..size])
    rest = rest[size..]
  }

  found
}

pub fn tags_in(text: Str) -> List<Text> { tags_and_characters(text).filter(each => is_tag(each)) }

// Returns the text with an ordinary space for each no-break one that isn't inside a word.
pub fn with_ordinary_spaces(text: Str) -> Text {
  pieces = tags_and_characters(text)
  var changed = ""
  for at, piece in pieces {
    is_loose = piece == unseen("~")
      and not (starts_in_word(pieces[..at].reversed()) and starts_in_word(pieces[at..]))
    changed.add(if is_loose { " " } else { piece })
  }

  if changed == text { changed } else { with_ordinary_spaces(changed) }
}

fn starts_in_word(pieces: [Text]) -> Bool {
  pieces.first_where(each => each != unseen("~") and not is_tag(each)) is some(next)
    and not next[0].is_space()
}

// What a viewer reads, on the same lines.
pub fn untagged(text: Str) -> Text {
  shown = tags_and_characters(with_ordinary_spaces(text)).filter(each => not is_tag(each)).join("")
  shown.lines().map(line => line.words().filter(word => not word.is_blank()).join(" ")).join("\n")
}

// What a viewer reads in all of the captions.
pub fn words_shown(track: Track) -> Text { rows_of(track).map(row => untagged(row.2)).join(" ") }

// Each character that isn't a space, after the tags that are in force for it, as in "<i><b>x". A
// closing tag ends the latest of its kind, and a caption's end ends them all.
pub fn styles_of(rows: [Row]) -> List<Text> {
  var styled = List<Text>()
  for row in rows {
    var open = List<Text>()
    for each in tags_and_characters(row.2.replace("\n", " ")) {
      if not is_tag(each) {
        if not each.is_blank() { styled.push(open.join("") + each) }
      } else if each.starts_with("</") {
        kind = each[2].lower_ascii()
        if open.find_last_where(tag => tag[1].lower_ascii() == kind) is some(at) { open.remove(at) }
      } else if each.starts_with("<") {
        open.push(each)
      }
    }
  }

  styled
}

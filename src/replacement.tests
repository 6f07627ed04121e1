import ./editor { Editor }
import ./helpers { Sketch, Sketched, drafted, rows_of, styles_of, track_of, untagged, words }
import ./limits { Limits }

fn replacing(find: Str, by: Str) -> Replacement {
  Replacement.of(find, by) else panic("there's nothing to find")
}

// How many matches there are, and what the words become.
fn searched(plain: Str, find: Str, by: Str = "X") -> (Int, Text) {
  (matches, reading) = replacing(find, by).search(plain)
  (matches.size, reading)
}

test "a match has the same case, and no letter or digit beside it" {
  expect searched("i think i'm right, isn't it?", "i", "I") == (2, "I think I'm right, isn't it?")
  expect searched("The café has 12 tables.", each("caf", "2", "the", "é", "tables.!")).0 == 0
  expect searched("um,so (um,) um,", "um,") == (2, "um,so (X) X")
}

test "letters and digits of any script count, with their marks" {
  beside = each("ж", "月", "है", "e\u{301}", "٣", "₂", "〇")
  expect searched("{beside}sea sea{beside} sea", "sea") == (1, "{beside}sea sea{beside} X")
  expect searched("cafe\u{301} है", each("cafe", "ह", "\u{301}")).0 == 0
  expect searched("«sea»\u{a0}sea🌙", "sea") == (2, "«X»\u{a0}X🌙")
}

test "matches go from left to right and don't overlap, and what's put in isn't searched" {
  expect searched("no no no", "no no", "no") == (1, "no no")
  expect searched("the sea", "sea", "open sea") == (1, "the open sea")

  // One that fails may overlap one that doesn't, and two may touch.
  expect searched("piano no no", "no no") == (1, "piano X")
  expect searched("so -----", "--") == (2, "so XX-")
}

test "spare spaces in either field count for nothing" {
  expect replacing(" you  know, ", "  I\t mean ") == replacing("you know,", "I mean")
  expect replacing("um", "  ") == replacing("um", "")
  expect Replacement.of(each("", "  ", " \u{a0}"), "so") is none
}

fn text_after(text: Str, find: Str, by: Str) -> Text {
  (changed, _) = replacing(find, by).apply(track_of([(0, 9000, text)]), 42)
  rows_of(changed).map(row => row.2).join(" | ")
}

test "tags are never searched, and neither make a word's edge nor hide a match" {
  expect text_after("<i>i think</i>", "i", "I") == "<i>I think</i>"
  expect text_after("a <b>ti</b>tle, <i>en</i>title", "title", "tidal")
    == "a <b>tidal</b>, <i>en</i>title"
  expect text_after("<i>so, you </i> \u{a0}<u> know</u> it", "you know", "see")
    == "<i>so, see</i><u></u> it"

  text = `{\an8}<font color="red">um</font>`
  expect text_after(text, each("an8", "red", "font", "um</font>"), "X") == text
}

test "an erased word leaves its tags, and no spare space inside them" {
  (text, expected) = each(
    ("<i>um so</i>", "<i>so</i>"),
    ("<i>so um um</i> on", "<i>so</i> on"),
    (`{\an8}um so`, `{\an8}so`),
    ("so <i>um</i> on", "so <i></i> on"),
    ("so um, (um on)", "so , ( on)"),
  )
  expect text_after(text, "um", "") == expected
}

test "tags may be put in, and a caption that's left with only tags is removed" {
  expect text_after("the Beagle sailed", "Beagle", "<i>Beagle</i>") == "the <i>Beagle</i> sailed"
  was = track_of([(0, 1000, "<i>um</i>"), (1000, 2000, "So.")])
  expect rows_of(replacing("um", each("", "<b>")).apply(was, 42).0) == [(1000, 2000, "So.")]
}

test "replacing words with themselves counts them, and moves no tag" {
  was = track_of([(0, 1000, "you <i>know</i>")])
  expect replacing("you know", "you know").apply(was, 42)
    == (was, MatchCount { matches: 1, captions: 1 })
}

test "it's refused if words would turn into a tag" {
  (text, find, by) = each(
    ("<laughs>", "laughs", "i"),
    ("<um/b>", "um", ""),
    (`so {\a on um`, "um", "}"),
    (`um so {\k1}on`, "um", `{\a`),
  )
  was = track_of([(0, 1000, "Go um"), (1000, 2000, text)])
  expect replacing(find, by).apply(was, 42) fails :makes_tag(1)
}

table Spoken | text: Str {
  filler     | "um"
  comma      | "um,"
  capital    | "Um"
  longer     | "hum"
  accented   | "umé"
  hyphened   | "um-um"
  letter     | "i"
  digit      | "2um"
  sentence   | "moon."
  speaker    | "- No"
  italic     | "<i>um"
  upright    | "um</i>"
  half_bold  | "u<b>m"
  colored    | `<font color="um i">i</font>`
  loose_tags | "</b> um <u>"
  coded      | `{\i1}um`
}

const finds = ["um", "um,", "um um", "i", "um i", "-", "moon. -"]
const bys = ["", "um", "um um", "I", "so? - Yes", "Greenwich Mean Time"]

table Stay | ms: Int {
  steady   | 2003
  flash    | 2
}

type Phrase = List<Spoken> where 1 <= it.size <= 6
data Draft { silence: u8, stay: Stay, phrase: Phrase, is_locked: Bool }
type Drafts = List<Draft> where 1 <= it.size <= 5
type SmallWidth = Int where 1 <= it <= 42

Draft is Sketched {
  fn sketch(self) -> Sketch {
    text = @phrase.map(each => each.text).join(" ")
    Sketch { silence: @silence, duration: @stay.ms, text, is_locked: @is_locked }
  }
}

// README.md's rule for a match, written out for just the words in `Spoken`. It gives the position
// of each match among the characters.
fn slow_matches(chars: [Char], find: [Char]) -> List<Int> {
  var found = List<Int>()
  for at in 0..=chars.size - find.size {
    beside = chars[..at].last_items(1) + chars[at + find.size..].first_items(1)
    if chars[at..at + find.size] == find
        and not beside.any(char => char is 'a'..='z' | 'A'..='Z' | '0'..='9' | 'é')
        and found.all(earlier => earlier + find.size <= at) {
      found.push(at)
    }
  }

  found
}

// Retypes each caption that has a match in a real editor, without its tags.
fn slow_replace(was: Track, find: Str, by: Str, width: Width) -> (List<Caption>, MatchCount) {
  var captions = List<Caption>(), count = MatchCount {}
  for each in was.captions {
    // The second caption is there so that the first can be erased.
    var pair = Track.new()
    pair.append(Caption { ..each.value, wording: words(untagged(each.wording.text)) })
    pair.extend(track_of([(each.end, each.end + 1, "End")]).captions)
    var editor = Editor(pair, Limits { width })

    var chars = untagged(each.wording.text).char_list()
    found = slow_matches(chars, find.char_list())
    for at in found.reversed() {
      chars.replace_range(at, at + find.char_count(), by.char_list())
    }

    if not found.is_empty() {
      count = MatchCount { matches: count.matches + found.size, captions: count.captions + 1 }
    }

    if not found.is_empty() and by != find {
      editor.enter(:key(:char('u'), :ctrl))
      editor.enter(:paste(chars.map(char => "{char}").join("")))
    }

    captions.append(editor.track.captions[..editor.track.size() - 1].map(part => part.value))
  }

  (captions, count)
}

fn expect_as_if_retyped(was: Track, find: Str, by: Str, width: Width) {
  (expected, expected_count) = slow_replace(was, find, by, width)
  if expected.is_empty() {
    expect replacing(find, by).apply(was, width) fails :nothing_left
    return
  }

  (changed, count) = replacing(find, by).apply(was, width)
  expect count == expected_count
  expect changed.captions.map(each => Caption {
    ..each.value,
    wording: words(untagged(each.wording.text)),
  }) == expected
}

test "it agrees with retyping each caption by hand, whatever tags they have" (
  drafts: Drafts,
  picks: (u8, u8),
  width: SmallWidth,
) {
  expect_as_if_retyped(drafted(drafts), finds[picks.0 % finds.size], bys[picks.1 % bys.size], width)
}

test "it agrees with retyping for every two words" {
  text = "{each(Spoken.all).text} {each(Spoken.all).text}"
  expect_as_if_retyped(track_of([(0, 2003, text)]), each("um", "um um"), each("", "so? - Yes"), 5)
}

test "outside the matches, every character keeps its style and every caption its text" (
  drafts: Drafts,
  pick: u8,
  erases: Bool,
  width: SmallWidth,
) {
  (was, find) = (drafted(drafts), finds[pick % finds.size])
  (changed, _) = replacing(find, if erases { "" } else { "# #" })
      .apply(was, width) catch :nothing_left {
    (Track.new(), MatchCount {})
  }

  var outside = List<Text>()
  for at, row in rows_of(was) {
    chars = untagged(row.2).char_list()
    found = slow_matches(chars, find.char_list())
    if found.is_empty() { expect changed.captions.has(was.captions[at]) }
    positions = List.filled_by(chars.size, each => each).filter(each => chars[each] != ' ')
    for index, styled in styles_of([row]) {
      if not found.any(from => from <= positions[index] < from + find.char_count()) {
        outside.push(styled)
      }
    }
  }

  expect styles_of(rows_of(changed)).filter(styled => not styled.ends_with("#")) == outside
}

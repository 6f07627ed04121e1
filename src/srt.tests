const two_cues = [
  Cue { start: 1000, end: 2500, text: "Good morning,\neveryone." },
  Cue { start: 3000, end: 4000, text: "42" },
]

test "reads a tidy file, with either line ending and a byte-order mark" {
  text = """
    1
    00:00:01,000 --> 00:00:02,500
    Good morning,
    everyone.

    2
    00:00:03,000 --> 00:00:04,000
    42
    """
  expect parse(each("", "\u{feff}") + text.replace("\n", each("\n", "\r\n"))) == two_cues
}

test "reads a file with missing numbers, missing and extra blank lines, and positions" {
  text = """
    0:00:01.000-->0:00:02.500 X1:10 X2:20

    Good morning,
    everyone.
    2
    00:00:03,000 --> 00:00:04,000
    42

    """
  expect parse(text) == two_cues
}

test "damaged times are reported, and never read as text" {
  times = each(
    "00:00:0l,000 --> 00:00:04,000",
    "00:00:03,000 -> 00:00:04,000",
    "00:00:03,000 -->",
    "no times at all",
  )
  expect parse("1\n00:00:01,000 --> 00:00:02,000\nOne\n\n2\n{times}\nTwo\n") fails Malformed {
    line_number: 6,
    problem: :expected_times,
  }
}

expect parse("00:00:02,000 --> 00:00:01,000") fails Malformed {
  line_number: 1,
  problem: :ends_too_early,
}

expect parse("WEBVTT\n") fails Malformed { line_number: 1, problem: :expected_times }

test "any lines are either read or refused" (picks: List<u8>) {
  lines = ["", "1", "text", "00:00:01,000 --> 00:00:02,000", "00:00:01 --> 9", "é:é:-->é"]
  _ = parse(picks.map(pick => lines[Int(pick) % lines.size]).join("\n")) catch e {
    expect 1 <= e.line_number <= picks.size
    return
  }
}

fn texts_in(text: Str) -> List<Text> { parse(text).map(cue => cue.text) }

const first_times = "00:00:01,000 --> 00:00:02,000"
const second_times = "00:00:03,000 --> 00:00:04,000"

test "a number that's spoken is kept, in a file that has no numbers or blank lines" {
  text = "{first_times}\nThe year was\n1984\n{second_times}\nTwo\n"
  expect texts_in(text) == ["The year was\n1984", "Two"]
}

test "a caption's number isn't text, after a byte-order mark or before a blank line" {
  number = each("\u{feff}1", "2\n")
  text = "1\n{first_times}\nOne\n\n{number}\n{second_times}\nTwo\n"
  expect texts_in(text) == ["One", "Two"]
}

table Speech       | text: Str {
  nothing          | ""
  words            | "Good morning,\neveryone."
  only_a_number    | "1984"
  ends_in_number   | "The year was\n1984"
  starts_in_number | "42\nis the answer"
  names_a_time     | "At 00:00:03,000 it starts"
}

// What comes between two captions: before the second one's number, and after it.
table Gap       | before: Str  | after: Str {
  blank_line    | "\n"         | ""
  no_line       | ""           | ""
  extra_lines   | "\n \n\n"    | ""
  around_number | "\n"         | "\n"
  next_file     | "\n\u{feff}" | ""
  tight_file    | "\u{feff}"   | ""
}

data Block { gap: Gap, speech: Speech, skips_a_number: Bool }
type Blocks = List<Block> where 1 <= it.size <= 12

fn cues_of(blocks: Blocks) -> List<Cue> {
  List.filled_by(blocks.size, at => {
    Cue { start: at * 1000, end: at * 1000 + 900, text: blocks[at].speech.text }
  })
}

fn times_of(cue: Cue) -> Text {
  "{timecode.format(cue.start)} --> {timecode.format(cue.end)}"
}

fn rough_file(blocks: Blocks, is_numbered: Bool) -> Text {
  var text = "", number = 0
  for at, cue in cues_of(blocks) {
    block = blocks[at]
    number += if block.skips_a_number { 2 } else { 1 }
    if at > 0 { text.add(block.gap.before) }
    if is_numbered { text.add("{number}\n{block.gap.after}") }
    text.add("{times_of(cue)}\n")
    if not cue.text.is_empty() { text.add("{cue.text}\n") }
  }

  text
}

test "however a file is laid out, each caption has just its own times and words" (
  blocks: Blocks,
  is_numbered: Bool,
) {
  text = rough_file(blocks, is_numbered).replace("\n", each("\n", "\r\n"))
  expect parse(text) == cues_of(blocks)
}

test "times with a broken arrow are refused, even with no number or blank line before them" {
  before = each("\n", "2\n")
  text = "1\n{first_times}\nOne\n{before}00:00:03,000 -> 00:00:04,000\nTwo\n"
  expect parse(text) fails Malformed { line_number: 5, problem: :expected_times }
}

test "words on the line of the times aren't dropped" {
  expect parse("1\n{first_times} Do not\ntouch the wire.\n") fails Malformed { line_number: 2, .. }
}

test "a file that's cut short after a caption's number is refused" {
  expect parse("1\n{first_times}\nOne\n\n2\n") fails Malformed { line_number: 5, .. }
}

table Damage | removes: Size | adds: Str {
  dropped    | 1             | ""
  mistyped   | 1             | "l"
  spaced     | 0             | " "
  run_on     | 0             | " Do not"
}

test "wherever times are damaged, that line is refused or every caption keeps its words" (
  blocks: Blocks,
  is_numbered: Bool,
  pick: u8,
  damage: Damage,
) {
  cues = cues_of(blocks)
  at = Int(pick) % cues.size

  // Without these, the line can be just where a save puts text, and must be read as that.
  follows_blank = at == 0 or blocks[at].gap.before.has('\n')
  if not follows_blank and (cues[at - 1].text.is_empty() or cues[at].text.is_empty()) { return }

  times = times_of(cues[at])
  for column in 0..=times.size - damage.removes {
    damaged = times[..column] + damage.adds + times[column + damage.removes..]
    text = rough_file(blocks, is_numbered).replace(times, damaged)
    texts = texts_in(text) catch e {
      expect text.lines()[e.line_number - 1].ends_with(damaged)
      continue
    }

    expect texts == cues.map(cue => cue.text) and damage is not :run_on
  }
}

test "a file that's cut anywhere in a caption's number or times is refused" {
  heading = "12\n{second_times}"
  expect parse("11\n{first_times}\nOne\n\n{heading[..each(1..heading.size)]}") fails Malformed {
    ..,
  }
}

test "a word with a colon doesn't pass for a position on the screen" {
  extra = each("https://example.org/tides", "Anna:Hello", "X1:40 Anna:Hello")
  expect parse("1\n00:00:01,000 --> 00:00:04,000 {extra}\nhas the slides\n") fails Malformed {
    line_number: 2,
    problem: :text_on_times,
  }
}

test "positions on the screen may follow the times" {
  extra = each("X1:40 X2:600 Y1:20 Y2:50", "align:start position:10%")
  expect texts_in("1\n00:00:01,000 --> 00:00:04,000 {extra}\nhas the slides\n")
    == ["has the slides"]
}

test "a word after the times is refused unless it's a position's name, a colon and a value" {
  name = each("X1", "X2", "Y1", "Y2", "align", "line", "position", "region", "size", "vertical")
  written = each(
    name.lower_ascii(),
    name.upper_ascii(),
    "{name}s",
    "a{name}",
    "{name[1..]}",
    "{name[..name.size - 1]}",
    "{name[..1]}3",
  )
  ending = each("", ":", ":1", ":-10%,end", "=1")
  text = "{first_times}{each(" ", " X1:40\t")}{written}{ending}{each("", " size:5")}\nOne\n"
  if written.equals_no_case_ascii(name) and ending is ":1" | ":-10%,end" {
    expect texts_in(text) == ["One"]
  } else {
    expect parse(text) fails Malformed { line_number: 1, problem: :text_on_times }
  }
}

test "damaged times don't become words, in a file with no blank lines or no numbers" {
  times = "00:00:01,000 --> 00:00:04,000"
  (text, expected) = each(
    ("1\n{times}\nHi\n2\n00:00:05 -> 00:00:08\nHo", 5),
    ("1\n{times}\nHi\n2\n00:00:0", 5),
    ("{times}\nHi\n\n00:00:05 -> 00:00:08\nHo", 4),
  )
  expect refused_line(text + each("", "\n", "\n\n")) == expected
}

fn refused_line(text: Str) -> Int? {
  _ = parse(text) catch e { return e.line_number }
  none
}

test "a time of day is words if a blank line ends its caption, or if it has no seconds" {
  (line, ending) =
    each(("10:30:15 exactly", "\n\n"), ("10:30 tomorrow", "\n\n"), ("10:30 tomorrow", "\n"))
  text = "High tide is at\n{line}"
  expect texts_in("1\n{first_times}\n{text}{ending}") == [text]
}

// What may be left of a line of times after its second colon.
const remains = ["", "0", "05 -> 00:00:08", "05,00", "61,000 00:01:02,000", "é", " and so on"]

test "a line that starts as times do is refused, unless it's where a save puts text" (
  blocks: Blocks,
  is_numbered: Bool,
  picks: (u8, u8),
  clock: (u8, u8),
  is_cut_there: Bool,
) {
  cues = cues_of(blocks)
  times = times_of(cues[Int(picks.0) % cues.size])
  (before, some(whole_rest)) =
    rough_file(blocks, is_numbered).cut_text(times) else panic("no times")
  rest = if is_cut_there { "" } else { whole_rest }
  damaged = "{clock.0}:{clock.1}:{remains[picks.1 % remains.size]}"
  text = "{before}{damaged}{rest}"

  at = before.count("\n")
  if is_where_a_save_puts_text(text.lines(), at) {
    expect texts_in(text).any(each => each.contains(damaged))
  } else {
    expect refused_line(text) == at + 1
  }
}

// The letters stand for times, a blank line and words, and the star for the line in question.
fn is_where_a_save_puts_text(lines: [Str], at: Size) -> Bool {
  var kinds =
    lines.map(line => if line.contains("-->") { "T" } else if line.is_blank() { "B" } else { "W" })
  kinds[at] = "*"
  ["T*B", "T*WB", "TW*B"].any(shape => kinds.join("").contains(shape))
}

test "a no-break space beside a number or times is an ordinary space" (
  blocks: Blocks,
  is_numbered: Bool,
) {
  text = rough_file(blocks, is_numbered).replace(",900", ",900 X1:40")
  (part, by) = each(("\n", "\u{a0}\n"), ("\n", "\n\u{a0}"), (" ", "\u{a0} \u{a0}"))
  padded = text.replace(part, by).replace("\u{a0}\u{feff}", "\u{feff}\u{a0}")
  expect parse(padded).map(cue => Cue { ..cue, text: cue.text.replace("\u{a0}", "") })
    == cues_of(blocks)
}

test "a blank line that ends the next caption doesn't let damaged times pass for words" {
  expect refused_line("{first_times}\n00:00:02 -> 00:00:03\n{second_times}\n\nTwo\n") == 2
}

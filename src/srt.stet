// The SubRip (.srt) format.
import unicode
import ./spaces
import ./tags
import ./timecode { Time }

// A caption as a file gives it. It may be blank, take no time or overlap others.
pub data Cue { start: Time, end: Time, text: Text } where start <= end

pub table Problem | message: LogLine {
  expected_times  | "expected times, as in 00:01:02,500 --> 00:01:04,000"
  ends_too_early  | "the caption ends before it starts"
  text_on_times   | "a caption's text has to start on the line below its times"
  cut_short       | "the file ends after a caption's number"
}

pub data Malformed { line_number: Int, problem: Problem }

// Reads the cues in the order of the file. Their numbers are ignored, and may be missing, as may
// the blank lines between them.
pub fn parse(text: Str) -> List<Cue> {
  lines = text.lines()
  var cues = List<Cue>(), times_at = 0, last_had_number = true
  var number_at: Size? = none
  for at, line in lines {
    if line.is_blank() { continue }
    if number_at is none and is_cue_number(lines, at, cues.size + 1, last_had_number) {
      number_at = at
      continue
    }

    // Damaged times mustn't pass for text, or their caption would vanish into the one before it.
    is_times =
      looks_like_times(line) or (starts_with_time(line) and not is_tidy_text(lines, times_at, at))
    if cues.is_empty() or number_at is not none or is_times {
      cues.push(parse_times(line, line_number: at + 1))
      (times_at, last_had_number) = (at, number_at is not none)
      number_at = none
    } else {
      edit cue = cues[cues.size - 1]
      cue.text.add(if cue.text.is_empty() { "{line}" } else { "\n{line}" })
    }
  }

  if number_at is some(at) { fail Malformed { line_number: at + 1, problem: :cut_short } }
  cues
}

// A line of digits can also be what a caption says, so this goes by the lines around it. Where they
// leave a doubt, it's a number only if the last cue had one, or it's the next cue's position.
fn is_cue_number(lines: [Str], at: Size, position: Int, last_had_number: Bool) -> Bool {
  number = bare(lines[at]).parse_digits(10) else return false
  next = lines.get(at + 1) else ""
  follows_blank = at == 0 or lines[at - 1].is_blank()
  if follows_blank and not next.is_blank() { return true }
  (follows_blank or looks_like_times(next)) and (last_had_number or number == position)
}

// Files that were joined end to end have a byte-order mark where each begins.
fn bare(line: Str) -> Str {
  unicode.trim_where(line.trim_prefix("\u{feff}"), char => spaces.is_space(char))
}

// Whether it has an arrow and two colons outside its tags.
fn looks_like_times(line: Str) -> Bool {
  tags.contains_outside(line, "-->") and spaces.shown(line).count(":") >= 2
}

// Whether it starts with digits, a colon, digits and another colon.
fn starts_with_time(line: Str) -> Bool {
  (hours, some(rest)) = bare(line).cut(':') else return false
  (minutes, some(_)) = rest.cut(':') else return false
  is_digits(hours) and is_digits(minutes)
}

fn is_digits(text: Str) -> Bool {
  not text.is_empty() and text.bytes.all(byte => byte.is_digit())
}

// Whether the line at `at` is one of the one or two lines between a cue's times and a blank line.
// That's where a save writes text, so such a line is text even if it starts with a time.
fn is_tidy_text(lines: [Str], times_at: Size, at: Size) -> Bool {
  below = lines[times_at + 1..].first_items(3)
  count = below.find_where(line => line.is_blank()) else return false
  at <= times_at + count and not below[..count].any(line => looks_like_times(line))
}

// Reads a line of times, as a cue with no text. A position on the screen after them is dropped.
pub fn parse_times(line: Str, line_number: Int) -> Cue {
  unreadable = Malformed { line_number, problem: :expected_times }
  settled = spaces.settled_plain(line)
  (before, some(after)) = settled.cut_text("-->") else fail unreadable
  (second, rest) = after.trim().cut(' ')
  start = timecode.parse(bare(before)) else fail unreadable
  end = timecode.parse(second) else fail unreadable
  if end < start { fail Malformed { line_number, problem: :ends_too_early } }
  if not (rest else "").words().all(word => is_position(word)) {
    fail Malformed { line_number, problem: :text_on_times }
  }

  Cue { start, end, text: "" }
}

const position_names: List<Text> = [
  "x1", "x2", "y1", "y2", "align", "line", "position", "region", "size", "vertical",
]

// As in X1:40 or align:start.
fn is_position(word: Str) -> Bool {
  (name, some(value)) = word.cut(':') else return false
  position_names.has(name.lower_ascii()) and not value.is_empty()
}

// Numbers the cues from 1. No line of their text may be blank.
pub fn format(cues: [Cue]) -> Text {
  var text = ""
  for at, cue in cues {
    text.add("{at + 1}\n{timecode.format(cue.start)} --> {timecode.format(cue.end)}\n")

    // The format has no escapes, and a line that looks like times would start a new cue.
    for line in cue.text.split('\n') {
      text.add(if looks_like_times(line) { "{with_arrows_changed(line)}\n" } else { "{line}\n" })
    }

    text.add("\n")
  }

  text
}

fn with_arrows_changed(line: Str) -> Text { tags.replace_outside(line, "-->", "→") }

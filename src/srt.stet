// The SubRip (.srt) format.
import ./timecode { Time }

// A caption as a file gives it. It may be blank, take no time or overlap others.
pub data Cue { start: Time, end: Time, text: Text } where start <= end

pub table Problem | message: LogLine {
  expected_times  | "expected times, as in 00:01:02,500 --> 00:01:04,000"
  ends_too_early  | "the caption ends before it starts"
}

pub data Malformed { line_number: Int, problem: Problem }

// Reads the cues in the order of the file. Their numbers are ignored, and may be missing, as may
// the blank lines between them.
pub fn parse(text: Str) -> List<Cue> {
  lines = text.lines()
  var cues = List<Cue>(), has_number = false, last_had_number = true
  for at, line in lines {
    if line.is_blank() { continue }
    if not has_number and is_cue_number(lines, at, cues.size + 1, last_had_number) {
      has_number = true
      continue
    }

    // Damaged times mustn't pass for text, or their caption would vanish into the one before it.
    if cues.is_empty() or has_number or looks_like_times(line) {
      cues.push(parse_times(line) catch problem { fail Malformed { line_number: at + 1, problem } })
      (last_had_number, has_number) = (has_number, false)
    } else {
      edit cue = cues[cues.size - 1]
      cue.text.add(if cue.text.is_empty() { "{line}" } else { "\n{line}" })
    }
  }

  cues
}

// A line of digits can also be what a caption says, so this goes by the lines around it. Where they
// leave a doubt, it's a number only if the last cue had one, or it's the next cue's position.
fn is_cue_number(lines: [Str], at: Size, position: Int, last_had_number: Bool) -> Bool {
  number = bare(lines[at]).parse_digits(10) else return false
  next = lines.get(at + 1) else ""
  follows_blank = at == 0 or lines[at - 1].is_blank()
  if follows_blank and not next.is_blank() { return true }
  (follows_blank or looks_like_times(next)) and (last_had_number or number == position)
}

// Files that were joined end to end have a byte-order mark where each begins.
fn bare(line: Str) -> Str { line.trim_prefix("\u{feff}").trim() }

fn looks_like_times(line: Str) -> Bool { line.contains("-->") and line.count(":") >= 2 }

// Anything after the second time, such as a position on the screen, is dropped.
fn parse_times(line: Str) -> Cue {
  (before, some(after)) = line.cut_text("-->") else fail Problem.expected_times
  start = timecode.parse(bare(before)) else fail Problem.expected_times
  end = timecode.parse(after.trim().cut(' ').0) else fail Problem.expected_times
  if end < start { fail Problem.ends_too_early }
  Cue { start, end, text: "" }
}

// Numbers the cues from 1. No line of their text may be blank.
pub fn format(cues: [Cue]) -> Text {
  var text = ""
  for at, cue in cues {
    text.add("{at + 1}\n{timecode.format(cue.start)} --> {timecode.format(cue.end)}\n")

    // The format has no escapes, and a line that looks like times would start a new cue.
    for line in cue.text.split('\n') {
      text.add(if looks_like_times(line) { "{line.replace("-->", "→")}\n" } else { "{line}\n" })
    }

    text.add("\n")
  }

  text
}

const two_cues = [
  Cue { start: 1000, end: 2500, text: "Good morning,\neveryone." },
  Cue { start: 3000, end: 4000, text: "42" },
]

test "reads a tidy file, with either line ending and a byte-order mark" {
  text = """
    1
    00:00:01,000 --> 00:00:02,500
    Good morning,
    everyone.

    2
    00:00:03,000 --> 00:00:04,000
    42
    """
  expect parse(each("", "\u{feff}") + text.replace("\n", each("\n", "\r\n"))) == two_cues
}

test "reads a file with missing numbers, missing and extra blank lines, and positions" {
  text = """
    0:00:01.000-->0:00:02.500 X1:10 X2:20

    Good morning,
    everyone.
    7
    00:00:03,000 --> 00:00:04,000
    42

    """
  expect parse(text) == two_cues
}

test "damaged times are reported, and never read as text" {
  times = each(
    "00:00:0l,000 --> 00:00:04,000",
    "00:00:03,000 -> 00:00:04,000",
    "00:00:03,000 -->",
    "no times at all",
  )
  expect parse("1\n00:00:01,000 --> 00:00:02,000\nOne\n\n2\n{times}\nTwo\n") fails Malformed {
    line_number: 6,
    problem: :expected_times,
  }
}

expect parse("00:00:02,000 --> 00:00:01,000") fails Malformed {
  line_number: 1,
  problem: :ends_too_early,
}

expect parse("WEBVTT\n") fails Malformed { line_number: 1, problem: :expected_times }

test "any lines are either read or refused" (picks: List<u8>) {
  lines = ["", "1", "text", "00:00:01,000 --> 00:00:02,000", "00:00:01 --> 9", "é:é:-->é"]
  _ = parse(picks.map(pick => lines[Int(pick) % lines.size]).join("\n")) catch e {
    expect 1 <= e.line_number <= picks.size
    return
  }
}

fn texts_in(text: Str) -> List<Text> { parse(text).map(cue => cue.text) }

const first_times = "00:00:01,000 --> 00:00:02,000"
const second_times = "00:00:03,000 --> 00:00:04,000"

test "a number that's spoken is kept, in a file that has no numbers or blank lines" {
  text = "{first_times}\nThe year was\n1984\n{second_times}\nTwo\n"
  expect texts_in(text) == ["The year was\n1984", "Two"]
}

test "a caption's number isn't text, after a byte-order mark or before a blank line" {
  number = each("\u{feff}1", "2\n")
  text = "1\n{first_times}\nOne\n\n{number}\n{second_times}\nTwo\n"
  expect texts_in(text) == ["One", "Two"]
}

import ./helpers { Row, rows_of }

fn repaired(rows: [Row]) -> (List<Row>, Repairs) {
  (result, repairs) = to_track(rows.map(((start, end, text)) => Cue { start, end, text }), 42)
  (rows_of(result), repairs)
}

test "captions that are apart or only touch are left alone" {
  rows: List<Row> = [(0, 10, "a"), (10, 20, "b"), (25, 30, "c")]
  expect repaired(rows) == (rows, Repairs {})
  expect Repairs {}.summary() == ""
}

test "captions are sorted, and an overlap shortens the earlier one" {
  (rows, repairs) = repaired([(20, 30, "b"), (0, 25, "a"), (5, 8, " ")])
  expect rows == [(0, 20, "a"), (20, 30, "b")]
  expect repairs.summary()
    == "On opening: sorted (out of order), retimed 1 (overlapping or instant), dropped 1 (blank)."
}

test "captions that start together are joined, in the file's order" {
  (rows, repairs) = repaired([(5, 30, "b"), (5, 10, "a")])
  expect rows == [(5, 30, "b a")] and repairs.retimed == 2
}

test "a caption that takes no time gets a millisecond" {
  (rows, _) = repaired([(5, 5, "a"), (last_time, last_time, "b")])
  expect rows == [(5, 6, "a"), (last_time - 1, last_time, "b")]
}

test "a caption that needs more than two lines is split, if it has the time" {
  first = "The moon pulls on the water all day long."
  second = "It pulls on the rock too, but that moves much less than it."
  (rows, repairs) = repaired([(0, 1000, "{first}\n{second}"), (1000, 1001, "{first} {second}")])
  expect rows == [(0, 410, first), (410, 1000, second), (1000, 1001, "{first} {second}")]
  expect repairs == Repairs { split: 1 } and repairs.summary() == "On opening: split 1 (too long)."
}

test "no word is lost, however the cues are timed" (times: List<(u8, u8)>, offset: Time) {
  var cues = List<Cue>()
  for at, (from, length) in times {
    start = min(offset + Int(from % 8), last_time)
    cues.push(Cue { start, end: min(start + Int(length % 8), last_time), text: "w{at}" })
  }

  all_text = rows_of(to_track(cues, 10).0).map(row => row.2).join(" ")
  expect all_text.words().map(word => "{word}").sorted() == cues.map(cue => cue.text).sorted()
}

test "words come in the order of their times, and a cue that overlaps none keeps its own" (
  times: List<(u8, u8)>,
) {
  var cues = List<Cue>()
  for at, (from, length) in times {
    start = Int(from % 32) * 10
    cues.push(Cue { start, end: start + Int(length % 4) * 10, text: "w{at}" })
  }

  var expected = List<Text>()
  for start in 0..320 by 10 {
    for cue in cues {
      if cue.start == start { expected.push(cue.text) }
    }
  }

  rows = rows_of(to_track(cues, 10).0)
  expect rows.map(row => row.2).join(" ") == expected.join(" ")
  for cue in cues {
    sharing = cues.count(other => cue.start <= other.start < cue.end)
    if sharing == 1 { expect rows.has((Int(cue.start), Int(cue.end), cue.text)) }
  }
}

test "any text is kept or counted as blank" (text: Text) {
  (rows, repairs) = repaired([(0, 1, text)])
  expect rows.size + repairs.blank == 1
}

test "the status line says that captions were sorted, though none overlapped" {
  (_, repairs) = repaired([(0, 10, "a"), (3_600_020, 3_600_030, "b"), (40, 50, "c")])
  expect repairs.summary() == "On opening: sorted (out of order)."
}

test "the status line is empty exactly when opening changed nothing" (picks: List<(u8, u8, u8)>) {
  texts = ["a", "b", "c", " ", "word ".repeat(20) + "end"]
  rows: List<Row> = picks.first_items(3).map(((from, length, text)) => {
    start = Int(from % 8) * 1000
    (start, start + Int(length % 4) * 500, texts[Int(text) % texts.size])
  })

  (result, repairs) = repaired(rows)
  expect repairs.summary().is_empty() == (result == rows)
}

import system { FakeDisk }
import ./helpers { Row, rows_of, track_of }

with Fs, Disk, FileInfo, FileControl = FakeDisk.new()

fn opened_file(width: Width) -> CaptionFile {
  Fs.write_file("a.srt", "00:00:01,000 --> 00:00:02,000\nOld")
  open("a.srt", width).0
}

test "a save numbers the captions and breaks their lines" {
  var file = opened_file(10)
  file.save(track_of([(0, 1, "One, two three"), (61_001, 3_600_000, "Four")]), 10, false)
  expect Fs.files["a.srt"]
    == "1\n00:00:00,000 --> 00:00:00,001\nOne,\ntwo three\n\n"
      + "2\n00:01:01,001 --> 01:00:00,000\nFour\n\n"
}

// Words that could be taken for a part of the format.
const tricky = ["7", "-->", "<i>é", "\u{feff}x", "1:2"]

test "what's saved is what's opened" (captions: List<(u16, u16, u8, u8)>) {
  var rows = List<Row>(), start = 0
  for (silence, length, first, second) in captions {
    start += silence
    end = start + Int(length) + 1
    rows.push(
      (start, end, "{tricky[Int(first) % tricky.size]} {tricky[Int(second) % tricky.size]}")
    )
    start = end
  }

  if rows.is_empty() { return }
  width = each(1, 42)
  var file = opened_file(width)
  file.save(track_of(rows), width, false)
  (_, reopened, repairs) = open("a.srt", width)
  expect rows_of(reopened) == rows and repairs == Repairs {}
}

test "text that looks like times doesn't become a caption" {
  var file = opened_file(42)
  file.save(track_of([(0, 9, "00:00:05,000 --> 00:00:06,000")]), 42, false)
  expect rows_of(open("a.srt", 42).1) == [(0, 9, "00:00:05,000 → 00:00:06,000")]
}

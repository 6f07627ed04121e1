import sim
import system { FakeDisk }
import ./helpers { Row, rows_of, track_of }
import ./wording { Wording }

with Fs, Disk, FileInfo, FileControl = FakeDisk.new()

fn opened_file(width: Width) -> CaptionFile {
  Fs.write_file("a.srt", "00:00:01,000 --> 00:00:02,000\nOld")
  open("a.srt", width).0
}

test "a save numbers the captions and breaks their lines" {
  var file = opened_file(10)
  file.save(track_of([(0, 1, "One, two three"), (61_001, 3_600_000, "Four")]), 10, false)
  expect Fs.files["a.srt"]
    == "1\n00:00:00,000 --> 00:00:00,001\nOne,\ntwo three\n\n"
      + "2\n00:01:01,001 --> 01:00:00,000\nFour\n\n"
}

// Words that could be taken for a part of the format.
const tricky = ["7", "-->", "<i>é", "\u{feff}x", "1:2"]

test "what's saved is what's opened" (captions: List<(u16, u16, u8, u8)>) {
  var rows = List<Row>(), start = 0
  for (silence, length, first, second) in captions {
    start += silence
    end = start + Int(length) + 1
    rows.push(
      (start, end, "{tricky[Int(first) % tricky.size]} {tricky[Int(second) % tricky.size]}")
    )
    start = end
  }

  if rows.is_empty() { return }
  width = each(1, 42)
  var file = opened_file(width)
  file.save(track_of(rows), width, false)
  (_, reopened, repairs) = open("a.srt", width)
  expect rows_of(reopened) == rows and repairs == Repairs {}
}

test "any text is saved and opened as it was, apart from an arrow" (text: Text, width: u8) {
  said = Wording.of(text) else return
  if said.text.contains("-->") { return }

  // With only a millisecond, a long text isn't split on opening.
  saved = track_of([(0, 1, said.text), (1, 2, said.text)])
  var file = opened_file(42)
  file.save(saved, Int(width) + 1, false)
  expect open("a.srt", Int(width) + 1).1 == saved
}

test "text that looks like times doesn't become a caption" {
  var file = opened_file(42)
  file.save(track_of([(0, 9, "00:00:05,000 --> 00:00:06,000")]), 42, false)
  expect rows_of(open("a.srt", 42).1) == [(0, 9, "00:00:05,000 → 00:00:06,000")]
}

test "text that starts with a time is saved and opened as it was" {
  text = each("00:00:05,000 -> 00:00:06,000", "7 00:00:05,000", "00:00:05,000", "7 10:30:15")
  saved = track_of([(0, 9, text), (9, 18, text)])
  var file = opened_file(42)
  file.save(saved, each(1, 42), false)
  expect open("a.srt", 42).1 == saved
}

fn locked(track: Track) -> List<Bool> { track.captions.map(each => each.is_locked) }

fn locked_at(at: Size, rows: [Row]) -> Track {
  var built = track_of(rows)
  built.set_locked(at, true)
  built
}

const touching: List<Row> = [(0, 100, "a"), (100, 200, "b c d"), (200, 300, "e")]

test "locks are saved, and their file goes when the last one does" {
  var file = opened_file(42)
  file.save(locked_at(1, touching), 42, false)
  expect Fs.files["a.srt.locks"] == "00:00:00,100 --> 00:00:00,200\n"
  expect locked(open("a.srt", 42).1) == [false, true, false]
  expect locked(open("a.srt", 1).1) == [false, true, true, false]

  file.save(track_of(touching), 42, false)
  expect not Fs.files.has("a.srt.locks")
}

test "locks that can't be read aren't ignored" {
  _ = opened_file(42)
  Fs.write_file("a.srt.locks", "nonsense")
  expect open("a.srt", 42) fails Unreadable { .. }
}

test "a damaged lock isn't ignored because a good one comes first" {
  _ = opened_file(42)
  Fs.write_file("a.srt.locks", "00:00:00,100 --> 00:00:00,200\n00:00:01,0")
  expect open("a.srt", 42) fails Unreadable { .. }
}

test "wherever the locks are damaged, the file is refused or has them all" {
  var file = opened_file(42), saved = locked_at(0, touching)
  saved.set_locked(2, true)
  file.save(saved, 42, false)

  locks_text = Fs.files["a.srt.locks"].utf8_lossy()
  at = each(0..locks_text.size)
  Fs.write_file("a.srt.locks", locks_text[..at] + each("", " ", "l") + locks_text[at + 1..])
  reopened = open("a.srt", 42).1 catch _ { return }
  expect reopened == saved
}

test "one editor doesn't replace another's locks without asking" {
  var first = opened_file(42)
  first.save(track_of(touching), 42, false)
  var second = open("a.srt", 42).0
  first.save(locked_at(0, touching), 42, false)
  expect second.save(locked_at(2, touching), 42, false) fails io.Error { reason: :changed, .. }
  second.save(locked_at(2, touching), 42, true)
  expect locked(open("a.srt", 42).1) == [false, false, true]
}

test "whatever fails in a save, the file is the old one or the new one, with its locks" {
  later: List<Row> = [(1000, 1100, "f"), (1100, 1200, "g")]
  var first = opened_file(42)
  first.save(locked_at(1, touching), 42, false)

  is_saved = simulate(() => sim.with_crashes(() => {
    var file = open("a.srt", 42).0 catch _ { return false }
    file.save(locked_at(0, later), 42, false) catch _ { return false }
    true
  }))

  Disk.restart(Sim.below(9))

  reopened = open("a.srt", 42).1
  expect reopened == locked_at(0, later) or (not is_saved and reopened == locked_at(1, touching))
}

test "a save that has to ask first leaves the locks alone" {
  var first = opened_file(42), second = open("a.srt", 42).0
  first.save(track_of(touching), 42, false)
  expect second.save(locked_at(0, touching), 42, false) fails io.Error { reason: :changed, .. }
  expect not Fs.files.has("a.srt.locks")
}

test "an editor that has no locks asks before it saves over another's" {
  var first = opened_file(42)
  first.save(track_of(touching), 42, false)
  var second = open("a.srt", 42).0
  first.save(locked_at(0, touching), 42, false)
  expect second.save(track_of([(0, 150, "a")]), 42, false) fails io.Error { reason: :changed, .. }
}

data Turn {
  is_first: Bool,
  is_reworded: Bool,
  locks_first: Bool,
  locks_last: Bool,
  overwrites: Bool,
}

type Turns = List<Turn> where it.size <= 8

fn on_disk() -> List<Text?> {
  ["a.srt", "a.srt.locks"].map(name => Fs.files.get(name).map(bytes => bytes.utf8_lossy()))
}

test "two editors' saves ask just when the files have changed, and write all or nothing" (
  turns: Turns,
) {
  var files = List.filled(2, opened_file(42)), last_seen = List.filled(2, on_disk())
  for turn in turns {
    var saved = track_of(touching + [(300, 400, if turn.is_reworded { "new" } else { "old" })])
    saved.set_locked(0, turn.locks_first)
    saved.set_locked(3, turn.locks_last)

    who = if turn.is_first { 0 } else { 1 }
    before = on_disk()
    must_ask = before != last_seen[who] and not turn.overwrites
    files[who].save(saved, 42, turn.overwrites) catch io.Error { reason: :changed, .. } {
      expect must_ask and on_disk() == before
      continue
    }

    expect not must_ask and open("a.srt", 42).1 == saved
    last_seen[who] = on_disk()
  }
}

// Ten rescues are enough for their number to gain a digit.
test "a file with a name of any length keeps its own locks and its own rescued work" {
  (letter, size) = (each("x", "潮"), each(0..255))
  start = letter.repeat(size / letter.size) + "x".repeat(size % letter.size)
  (name, twin) = ("talks/{start}a", "talks/{start}b")
  for each in [name, twin] { Fs.write_file(each, to_srt(track_of(touching), 42)) }

  var file = open(system.any_setting(name), 42).0
  file.save(locked_at(0, touching), 42, false)
  rescued = List.filled_by(10, at => file.rescue(locked_at(at % 3, touching), 42))

  (reopened, saved, _) = open(system.any_setting(name), 42)
  expect saved == locked_at(0, touching) and reopened.rescued_names() == rescued
  for at, each in rescued {
    expect each.starts_with("talks/")
    expect open(system.any_setting(each), 42).1 == locked_at(at % 3, touching)
  }

  (other, untouched, _) = open(system.any_setting(twin), 42)
  expect untouched == track_of(touching) and other.rescued_names().is_empty()

  // The usual names are used wherever the disk allows them.
  for usual in ["{name}.locks", "{name}.unsaved-1.srt", "{name}.unsaved-10.srt.locks"] {
    expect Fs.files.has(usual) == (usual.size - "talks/".size <= 255)
  }

  file.save(track_of(touching), 42, false)
  expect open(system.any_setting(name), 42).1 == track_of(touching)
}

test "a short name is made as README.md says, and is still found on a disk that doesn't need it" {
  short = "a.srt-442af7e10d15ebe6abd85b786a9e6c4f"
  Fs.write_file("{short}-locks", "00:00:01,000 --> 00:00:02,000\n")
  Fs.write_file("{short}-unsaved-1.srt", "")
  expect opened_file(42).rescued_names() == ["./{short}-unsaved-1.srt"]
  expect locked(open("a.srt", 42).1) == [true]
  expect short_name("talks/Lecture 12: high tide, 潮.srt")
    == "Lecture 12: high tide, -f665c9d35973dafad00d09a1ec98b4e3"
}

// Reading and saving a caption file.
import codec
import file_changes { Snapshot }
import io
import sha256
import system { Setting }
import ./breaks { Width }
import ./caption { Caption }
import ./locks
import ./repair { Repairs }
import ./srt { Cue }
import ./timecode
import ./track { Track }

pub type Unreadable { message: LogLine }

pub Unreadable is Shown {
  fn text(self) -> LogLine { @message }
}

// The snapshots are what the file and its locks held when they were last read or saved.
pub type CaptionFile {
  folder: Path,
  path: Path,
  locks_path: Path,
  contents: Frozen<Snapshot>,
  locks: Frozen<Snapshot>,
}

pub fn CaptionFile.name(self) -> Text { "{@path.display()}" }

fn path_for_locks(folder: Path, path: Path) -> Path {
  usual_or_short("{path}.locks", "{folder}/{short_name(path)}-locks")
}

fn path_for_rescue(folder: Path, path: Path, number: Int) -> Path {
  usual_or_short("{path}.unsaved-{number}.srt", "{folder}/{short_name(path)}-unsaved-{number}.srt")
}

// Disks differ in how long a name may be, so this asks the disk. A short name that's in use stays
// so, since the folder may have come from a disk that allowed less.
fn usual_or_short(usual: Path, short: Path) -> Path {
  has_usual = io.exists(usual) catch io.Error { reason: :invalid, .. } { return short }
  has_short = io.exists(short) catch io.Error { reason: :invalid, .. } { false }
  if has_short and not has_usual { short } else { usual }
}

// The start of the file's name, for a person to know it by, and a hash of all of it. A hyphen
// follows it where a usual name has a dot, so that it never makes another file's usual name.
fn short_name(path: Path) -> Text {
  name = name_of(path)
  "{name.utf8_lossy().first_bytes(24)}-{codec.hex(sha256.sha256(name)[..16])}"
}

fn name_of(path: Path) -> List<u8> { (path.name() else panic("a file has a name")).bytes }

pub fn open(named: Setting, width: Width) -> (CaptionFile, Track, Repairs) {
  folder: Path = "{named.parent_folder()}"
  path: Path = "{named}"
  text = io.read_text(path) catch e { fail Unreadable { message: "{e}" } }
  cues = srt.parse(text) catch e {
    fail Unreadable { message: "line {e.line_number}: {e.problem.message}" }
  }

  (repaired, repairs) = repair.to_track(cues, width) catch e {
    start = timecode.format(e.start)
    fail Unreadable { message: "joining the captions that start at {start} would make a tag" }
  }

  if repaired.size() == 0 { fail Unreadable { message: "the file has no captions" } }

  var opened = repaired
  locks_path = path_for_locks(folder, path) catch e { fail Unreadable { message: "{e}" } }
  saved_locks = Frozen.of(read_locks(locks_path, edit opened))
  contents = Frozen.of(Snapshot { bytes: text.into_bytes() })
  (CaptionFile { folder, path, locks_path, contents, locks: saved_locks }, opened, repairs)
}

fn read_locks(path: Path, edit opened: Track) -> Snapshot {
  found = file_changes.snapshot(path) catch e { fail Unreadable { message: "{e}" } }
  if found.bytes is some(bytes) {
    locks.apply(edit opened, bytes.utf8_lossy()) catch e {
      fail Unreadable { message: "line {e.line_number} of the .locks file: {e.problem.message}" }
    }
  }

  found
}

// Fails with `changed` if something else has written to the file or its locks, unless `overwrites`
// is set.
pub fn CaptionFile.save(edit self, saved: Track, width: Width, overwrites: Bool) {
  // Nothing is written in place, where a failure could leave it half done.
  claim never uses files except [
    file_changes.snapshot,
    Snapshot.replace_if_unchanged,
    Snapshot.remove_if_unchanged,
  ]

  // Both files are checked before either is written. Each write then checks its own file again.
  contents = Frozen.of(file_changes.snapshot(@path))
  locks_found = Frozen.of(file_changes.snapshot(@locks_path))
  if not overwrites {
    if contents != @contents { fail io.error(@path, :changed) }
    if locks_found != @locks { fail io.error(@locks_path, :changed) }
  }

  (@contents, @locks) = (contents, locks_found)

  // The old locks and the new are both kept while the captions are replaced. So wherever this
  // stops, the captions on the disk have their locks.
  new_locks = locks.format(saved)
  @save_locks(concat([new_locks, @locks.bytes else []]))

  bytes = to_srt(saved, width).into_bytes()
  @contents.replace_if_unchanged(@path, bytes)
  @contents = Frozen.of(Snapshot { bytes })

  @save_locks(new_locks.into_bytes())
}

// There's only a file of locks while there are some.
fn CaptionFile.save_locks(edit self, take bytes: List<u8>) {
  if not bytes.is_empty() {
    @locks.replace_if_unchanged(@locks_path, bytes)
    @locks = Frozen.of(Snapshot { bytes })
  } else if @locks.bytes is not none {
    @locks.remove_if_unchanged(@locks_path)
    @locks = Frozen.of(Snapshot { bytes: none })
  }
}

pub fn to_srt(saved: Track, width: Width) -> Text {
  srt.format(saved.captions.map(caption => to_cue(caption, width)))
}

fn to_cue(saved: Caption, width: Width) -> Cue {
  claim result.start == saved.start and result.end == saved.end
  claim result.text.parts('\n').size <= 2
  claim result.text.parts('\n').join(" ") == saved.wording.text

  lines = breaks.lines(saved.wording, width)
  Cue { start: saved.start, end: saved.end, text: lines.map(line => line.text).join("\n") }
}

// Saves work that the user had no chance to save, in a new file beside this one. Returns its name.
pub fn CaptionFile.rescue(self, unsaved: Track, width: Width) -> Text {
  var number = 1
  loop {
    path = path_for_rescue(@folder, @path, number)
    number += 1
    if io.exists(path) { continue }

    locks_path = path_for_locks(@folder, path)
    missing = Frozen.of(Snapshot { bytes: none })
    var spare = CaptionFile { folder: @folder, path, locks_path, contents: missing, locks: missing }
    spare.save(unsaved, width, overwrites: false) catch io.Error { reason: :changed, .. } {
      continue
    }

    return spare.name()
  }
}

// The names of the files that `rescue` has left. Their numbers have gaps once the user has removed
// some.
pub fn CaptionFile.rescued_names(self) -> List<Text> {
  (usual, short) = (concat([name_of(@path), ".unsaved-"]), "{short_name(@path)}-unsaved-")
  numbers = io.list_names(@folder).filter_map(name => {
    ending = try (name.bytes.strip_prefix(usual) else name.bytes.strip_prefix(short))
    (try ending.strip_suffix(".srt")).parse_digits(10)
  })

  numbers.sorted().map(number => path_for_rescue(@folder, @path, number).display())
}

// Reading and saving a caption file.
import file_changes { Snapshot }
import io
import ./breaks { Width }
import ./repair { Repairs }
import ./srt { Cue }
import ./track { Track }

pub type Unreadable { message: LogLine }

pub Unreadable is Shown {
  fn text(self) -> LogLine { @message }
}

// `contents` is what the file held when it was last read or saved.
pub type CaptionFile { path: Path, contents: Frozen<Snapshot> }

pub fn CaptionFile.name(self) -> Text { "{@path.display()}" }

pub fn open(path: Path, width: Width) -> (CaptionFile, Track, Repairs) {
  text = io.read_text(path) catch e { fail Unreadable { message: "{e}" } }
  cues = srt.parse(text) catch e {
    fail Unreadable { message: "line {e.line_number}: {e.problem.message}" }
  }

  (opened, repairs) = repair.to_track(cues, width)
  if opened.size() == 0 { fail Unreadable { message: "the file has no captions" } }
  (
    CaptionFile { path, contents: Frozen.of(Snapshot { bytes: text.into_bytes() }) },
    opened,
    repairs,
  )
}

// Fails with `changed` if something else has written to the file, unless `overwrites` is set.
pub fn CaptionFile.save(edit self, saved: Track, width: Width, overwrites: Bool) {
  bytes = to_srt(saved, width).into_bytes()
  if overwrites { @contents = Frozen.of(file_changes.snapshot(@path)) }
  @contents.replace_if_unchanged(@path, bytes)
  @contents = Frozen.of(Snapshot { bytes })
}

fn to_srt(saved: Track, width: Width) -> Text {
  srt.format(saved.captions.map(caption => Cue {
    start: caption.start,
    end: caption.end,
    text: breaks.lines(caption.wording, width).join("\n"),
  }))
}

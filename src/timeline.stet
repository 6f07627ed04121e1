// Draws the captions around the current one, with the silences between them.
import extra/tui { Frame, Style }
import ./breaks
import ./editor { Editor }
import ./timecode
import ./track { Track }

const time_column = 8
const speed_column = 21
const text_column = 37

const muted = Style { dim: true }
const alarm = Style { color: :red, bold: true }

// Keeps the current caption near the middle, so that both of its neighbors can be seen.
pub fn draw(edit frame: Frame, editor: Editor) {
  track = editor.track.value
  var at = editor.place().at, rows_above = 0
  while at > 0 and rows_above + height(track, at - 1) < frame.rows / 2 {
    at -= 1
    rows_above += height(track, at)
  }

  var row = 0
  while at < track.size() and row < frame.rows {
    draw_caption(edit frame, row, editor, at)
    if has_silence_row(track, at) {
      silence = "{timecode.in_seconds(track.silence_after(at))} of silence"
      frame.put(time_column + 3, row + 2, silence, muted)
    }

    row += height(track, at)
    at += 1
  }
}

fn has_silence_row(track: Track, at: Size) -> Bool {
  at + 1 < track.size() and track.silence_after(at) > 0
}

fn height(track: Track, at: Size) -> Int {
  if has_silence_row(track, at) { 3 } else { 2 }
}

// Warnings are words as well as colors, for a terminal that has none.
fn draw_caption(edit frame: Frame, row: Int, editor: Editor, at: Size) {
  caption = editor.track.captions[at]
  limits = editor.limits
  (from, to) = editor.passage_range()
  var style = Style {}
  if from <= at < to {
    style = Style { color: :cyan, bold: editor.current() == at }
    for down in 0..2 { frame.put(0, row + down, "▌", style) }
  }

  frame.put(1, row, "{at + 1}".pad_start(6), style)
  frame.put(time_column, row, timecode.format(caption.start), style)
  frame.put(time_column, row + 1, timecode.format(caption.end), muted)

  speed = caption.speed_text()
  speed_cell = if speed.size > 5 { " 999+" } else { speed.pad_start(5) }
  if caption.is_too_fast(limits.speed) {
    frame.put(speed_column, row, "{speed_cell} too fast", alarm)
  } else {
    frame.put(speed_column, row, "{speed_cell} cps", Style { color: :green })
  }

  if caption.is_locked {
    frame.put(speed_column, row + 1, "locked", Style { color: :yellow })
  }

  if not breaks.fits(caption.wording, limits.width) {
    frame.put(speed_column + 7, row + 1, "too wide", alarm)
  }

  for down, line in breaks.lines(caption.wording, limits.width) {
    frame.put(text_column, row + down, line.plain, style)
  }
}

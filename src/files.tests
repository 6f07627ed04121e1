// Short ways to open and save a file in tests.
import io
import ./app { App }
import ./helpers { Row }
import ./limits { Limits }
import ./srt { Cue }

pub fn file_of(rows: [Row]) -> Text {
  srt.format(rows.map(((start, end, text)) => Cue { start, end, text }))
}

pub fn opened(rows: [Row], width: Int = 42) -> App {
  io.save("a.srt", file_of(rows))
  App.open("a.srt", Limits { width })
}

// Returns what a save writes, once it has checked that opening and saving that changes nothing.
pub fn saved(take app: App) -> List<Row> {
  app.save(overwrites: true)
  written = io.read_text("a.srt")
  var reopened = App.open("a.srt", app.editor.limits)
  expect reopened.editor.track == app.editor.track
  reopened.save()
  expect io.read_text("a.srt") == written
  srt.parse(written).map(cue => (Int(cue.start), Int(cue.end), cue.text))
}

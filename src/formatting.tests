// Opens, edits and saves files that have tags.
import system { FakeDisk }
import ./app { App }
import ./helpers { Row, rows_of }
import ./limits { Limits }
import ./report
import ./srt { Cue }

with Fs, Disk, FileInfo, FileControl = FakeDisk.new()

fn opened(rows: [Row], width: Int = 42) -> App {
  Fs.write_file("a.srt", srt.format(rows.map(((start, end, text)) => Cue { start, end, text })))
  App.open("a.srt", Limits { width })
}

// Returns what a save writes, once it has checked that opening and saving that changes nothing.
fn saved(take app: App) -> List<Row> {
  app.save(overwrites: true)
  written = Fs.files["a.srt"].utf8_lossy()
  var reopened = App.open("a.srt", app.editor.limits)
  expect reopened.editor.track == app.editor.track
  reopened.save()
  expect Fs.files["a.srt"] == written
  srt.parse(written).map(cue => (Int(cue.start), Int(cue.end), cue.text))
}

fn listed(app: App) -> List<Text> { report.lines(app.editor.track, 17)[1..].map(line => line) }

// The first caption's characters, and its characters a second.
fn measured(app: App) -> (Int, Text) {
  first = app.editor.track.captions[0]
  (first.wording.length, first.speed_text())
}

test "font tags aren't counted, or cut in two" {
  top = `<font color="#E5E5E5">so today we are going to</font><font color="#CCCCCC"> look</font>`
  bottom = `<font color="#E5E5E5">at the tides</font>`
  app = opened([(1000, 5000, "{top}\n{bottom}")])
  expect saved(app) == [(1000, 5000, "{top} {bottom}")]
  expect measured(app) == (42, "10.5") and listed(app).is_empty()
}

test "two readable lines in italics are saved as they were" {
  text =
    "<i>The moon pulls on the water nearest it,</i>\n<i>and the sea bulges out on that side.</i>"
  app = opened([(1000, 5500, text)])
  expect saved(app) == [(1000, 5500, text)]
  expect measured(app) == (76, "16.9") and listed(app).is_empty()
}

test "other angle brackets are text, and a caption that has only tags is blank" {
  app = opened([(1000, 2000, "If x < 3 and y > 2 <laughs>"), (3000, 4000, "<i></i>")])
  expect rows_of(app.editor.track) == [(1000, 2000, "If x < 3 and y > 2 <laughs>")]
  expect app.notice == "On opening: dropped 1 (blank)." and measured(app) == (27, "27.0")
  expect listed(app) == ["    1  00:00:01,000  27.0 cps  If x < 3 and y > 2 <laughs>"]
}

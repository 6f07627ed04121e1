// Opens, edits and saves captions that have more than one speaker.
import system { FakeDisk }
import ./files { opened, saved }
import ./helpers { Row, rows_of, untagged }

with Fs, Disk, FileInfo, FileControl = FakeDisk.new()

test "two speakers keep their two lines, and the break counts as a space" {
  (text, length) = each(("- Is it the moon?\n- Yes.", 24), ("-Ready?\n<i>-Yes.</i>", 13))
  app = opened([(0, 3000, text)])
  expect saved(app) == [(0, 3000, text)]
  expect app.editor.track.captions[0].wording.length == length
}

test "a hyphen in the middle of a sentence isn't a speaker's" {
  rows: List<Row> = [(0, 3000, "It was - I think - Newton.")]
  expect saved(opened(rows)) == rows
}

test "a speaker who's joined on or typed starts a line, and a third one splits the caption" {
  var app = opened([(0, 2000, "- Ready?"), (2000, 3000, "- Yes.")])
  app.editor.delete_right()
  expect saved(app) == [(0, 3000, "- Ready?\n- Yes.")]

  app.editor.enter(:key(:end, :plain))
  for char in " - Go.".chars { app.editor.enter(:key(:char(char), :plain)) }
  expect saved(app) == [(0, 1200, "- Ready?"), (1200, 3000, "- Yes.\n- Go.")]
}

// Opens, edits and saves files that have no-break spaces.
import system { FakeDisk }
import ./app { App }
import ./files { opened, saved }
import ./helpers { unseen }
import ./screen { screen_after }

with Fs, Disk, FileInfo, FileControl = FakeDisk.new()

fn one_caption(text: Str) -> App { opened([(0, 3000, unseen(text))]) }

fn saved_text(app: App) -> Text {
  saved(app).map(row => row.2).join(" | ").replace("\u{a0}", "~")
}

fn saved_after(text: Str, keys: Str) -> Text {
  var app = one_caption(text)
  _ = screen_after(edit app, unseen(keys))
  saved_text(app)
}

test "a no-break space at a caption's end doesn't keep it from being recut" {
  var app = opened([(0, 2000, unseen("the moon~")), (2000, 4000, unseen("pulls the sea.~~"))])
  _ = screen_after(edit app, "\x07\r")
  expect saved(app) == [(0, 4000, "the moon pulls the sea.")]
}

test "a no-break space at a caption's end isn't counted in its speed" {
  var app = opened([(0, 1000, unseen(each("Seventeen letters~", "<i>Seventeen letters~</i>")))])
  shown = screen_after(edit app, "")
  expect shown.contains("17.0 cps") and shown.contains("none too fast")
}

test "a no-break space at a line's end hides no speaker, and no match" {
  expect saved_text(one_caption("- Yes.~\n- No.")) == "- Yes.\n- No."
  expect saved_after("It is, you~\nknow, the moon.", "\x18you know,\r") == "It is, the moon."
}

test "only a no-break space inside a word is saved, whether it's read, typed or pasted" {
  text = unseen("~It rose 10~m.~")
  (in_file, keys) = each((text, ""), ("Go", "\x15{text}"), ("Go", "\x15\x1b[200~{text}\x1b[201~"))
  var app = one_caption(in_file)
  _ = screen_after(edit app, keys)
  expect saved_text(app) == "It rose 10~m."
  _ = screen_after(edit app, "\x1810\r")
  expect saved_text(app) == "It rose m."
}

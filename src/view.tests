// Presses keys, and reads what the screen then shows.
import system { FakeDisk }
import ./files { opened, saved }
import ./helpers { pair, rows_of }
import ./keyboard {
  alt_b, backspace, ctrl_a, ctrl_e, ctrl_h, ctrl_k, ctrl_l, ctrl_n, ctrl_p, ctrl_q, ctrl_r, ctrl_s,
  ctrl_t, ctrl_u, ctrl_underscore, ctrl_y, ctrl_z, down, enter, escape, left, tab,
}
import ./limits { Limits }
import ./screen { screen_after }

with Fs, Disk, FileInfo, FileControl = FakeDisk.new()

fn lecture() -> App {
  Fs.write_file(
    "tides.srt",
    """
      00:00:01,000 --> 00:00:03,000
      Good morning, everyone.
      00:00:03,500 --> 00:00:04,500
      Today we look at the tides, and at why there are two.
      00:00:04,500 --> 00:00:09,000
      Antidisestablishmentarianistically-speaking-of-course
      """,
  )
  App.open("tides.srt", Limits {})
}

test "the screen shows times, lines, speeds and silences" {
  var app = lecture()
  lines = screen_after(edit app, down).lines().map(line => "{line.trim_end()}")
  expect lines[0].ends_with("3 captions, 1 too fast (over 17 cps)")
  expect lines[1..8].join("\n") == """
          1 00:00:01,000  11.5 cps       Good morning, everyone.
            00:00:03,000
               0.500 s of silence
    ▌     2 00:00:03,500  53.0 too fast  Today we look at the tides,
    ▌       00:00:04,500                 and at why there are two.
          3 00:00:04,500  11.8 cps       Antidisestablishmentarianistically-speaking
            00:00:09,000        too wide
    """
}

test "the speed and the split follow each key" {
  var app = lecture()
  expect screen_after(edit app, " It is good to see you.").contains("23.0 too fast")
  on_screen = screen_after(edit app, " Please find a seat, and put your phones away.")
  expect on_screen.contains("Captions 1 to 2, split to fit") and on_screen.contains("4 captions")
}

test "Tab goes to the caption that's too fast" {
  var app = lecture()
  expect screen_after(edit app, tab).contains("Caption 2")
  expect screen_after(edit app, "{ctrl_u}Tides.{tab}").contains("No caption is too fast.")
}

test "Enter splits, Backspace joins, and a refusal is explained" {
  var app = lecture()
  expect screen_after(edit app, enter).contains("put the cursor between")
  expect screen_after(edit app, "{alt_b}{enter}").contains("4 captions")
  expect screen_after(edit app, backspace).contains("Good morning, everyone.")
  expect app.editor.track == lecture().editor.track
}

test "Ctrl-Z undoes, and Ctrl-Y redoes" {
  var app = lecture()
  expect not screen_after(edit app, " Hi.{ctrl_z}").contains("Hi.")
  expect screen_after(edit app, ctrl_y).contains("everyone. Hi.")
}

test "Ctrl-R lists the captions that are too fast, and Enter goes to one" {
  var app = lecture()
  expect screen_after(edit app, " It is good to see you.{ctrl_r}").contains("2 captions are still")
  expect screen_after(edit app, "{down}{enter}").contains("Caption 2") and app.dialog is none
}

test "Enter in the list goes by the caption's number, and not by its row" {
  var app = lecture()
  expect screen_after(edit app, "{ctrl_r}{enter}").contains("Caption 2")
    and app.editor.current() == 1
}

test "Escape leaves a dialog, and changes nothing" {
  var app = lecture()
  Fs.write_file("tides.srt", "Someone else's")
  _ = screen_after(edit app, " Hi.{each(ctrl_q, ctrl_r, ctrl_s)}")
  expect app.dialog is not none
  expect screen_after(edit app, escape).contains("everyone. Hi.")
  expect app.dialog is none and app.has_unsaved_changes() and not app.has_quit
  expect Fs.files["tides.srt"] == "Someone else's"
}

test "a save with nothing too fast just says so" {
  var app = lecture()
  expect screen_after(edit app, "{tab}{ctrl_u}Tides.{ctrl_s}")
    .contains("Saved. No caption is too fast")
  expect app.dialog is none
}

test "the advice says what each loan will do, and Ctrl-T does that" {
  var app = lecture()
  expect screen_after(edit app, "").contains("23 characters in 2.000 s: 11.5 cps.")
  expect screen_after(edit app, tab).contains("^T borrows silence, 0.500 s before: 35.4 cps.")
  expect screen_after(edit app, ctrl_t).contains("^T moves #3 later by 1.618 s: 17.0 cps.")
  on_screen = screen_after(edit app, ctrl_t)
  expect on_screen.contains("none too fast") and on_screen.contains("3 00:00:06,118")
  expect screen_after(edit app, ctrl_t).contains("There's no time to borrow here.")
}

test "Ctrl-L locks a caption, and the loan changes" {
  var app = lecture()
  on_screen = screen_after(edit app, "{tab}{ctrl_t}{down}{ctrl_l}{tab}")
  expect on_screen.contains("00:00:09,000 locked too wide")
  expect on_screen.contains("^T moves #1 earlier by 1.000 s: 21.2 cps.")
  expect screen_after(edit app, ctrl_t).contains("no time to borrow. Cut 11 characters.")
  expect screen_after(edit app, ctrl_l).contains("Too fast, and locked.")
}

test "tags are in the text that's edited, and not in the lines that a viewer would read" {
  var app = lecture()
  on_screen = screen_after(edit app, "{ctrl_a}<i>{ctrl_e}</i>")
  expect on_screen.contains("11.5 cps       Good morning, everyone.")
  expect on_screen.contains("<i>Good morning, everyone.</i>")
    and on_screen.contains("23 characters")
}

test "Ctrl-N and Ctrl-P move, Ctrl-H and Ctrl-K erase, and Ctrl-_ undoes" {
  var app = opened(pair)
  _ = screen_after(edit app, "{ctrl_n}{ctrl_h}{ctrl_p}{left.repeat(5)}{ctrl_k}")
  expect rows_of(app.editor.track) == [(0, 2000, "One"), (2000, 4000, "Three four")]
  _ = screen_after(edit app, ctrl_underscore)
  expect rows_of(app.editor.track) == [(0, 2000, "One two."), (2000, 4000, "Three four")]
}

test "a speed that's too long for its column is 999+, and the list gives all of it" {
  var app = opened([(0, 5, "Hello")])
  expect screen_after(edit app, "").contains("999+ too fast")
  expect screen_after(edit app, ctrl_r).contains("1  00:00:00,000 1000.0 cps  Hello")
}

test "an erased caption can't be locked or borrow, and keeps its times if it's retyped" {
  var app = opened(pair)
  expect screen_after(edit app, ctrl_u)
    .contains("No text: leaving this caption removes it, unless it's the only one")
  for key in [ctrl_l, ctrl_t] {
    expect screen_after(edit app, key).contains("This caption has no text.")
  }

  expect screen_after(edit app, "Go{ctrl_s}").contains("Saved.")
  expect saved(app) == [(0, 2000, "Go"), pair[1]] and not Fs.files.has("a.srt.locks")
}

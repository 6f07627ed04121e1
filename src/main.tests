// These tests run the real main on a simulated machine with a terminal.
import extra/tui
import server/scenarios { HostProcess, becomes_true, run_command, start_command }
import ./files { file_of }
import ./helpers { pair }
import ./keyboard {
  ctrl_c, ctrl_d, ctrl_g, ctrl_l, ctrl_o, ctrl_q, ctrl_r, ctrl_s, ctrl_t, ctrl_u, ctrl_x, ctrl_z,
  down, enter, escape, tab,
}

const talk = """
  1
  00:00:01,000 --> 00:00:03,000
  Good morning, everyone.

  2
  00:00:03,000 --> 00:00:04,000
  Today we look at the tides.

  """

fn with_talk(scene: fn()) {
  scenarios.run(main, autostart: false, files: [("talk.srt", talk)], scene)
}

fn screen(program: HostProcess) -> Text {
  var pane = tui.Pane.new(80, 24, 0)
  _ = pane.push(program.terminal_output().bytes)
  pane.frame(0).text()
}

// Types the keys, and waits for the screen to show the text.
fn press(program: HostProcess, keys: Str, expected: Str) {
  program.type_text(keys)
  expect becomes_true(1s, () => screen(program).contains(expected))
}

fn open(arguments: Str, first_words: Str = "Good morning") -> HostProcess {
  program = start_command(arguments, has_terminal: true)
  press(program, "", first_words)
  program
}

test "it shows the captions until Ctrl-Q" with scenarios {
  with_talk(() => {
    program = open("talk.srt")
    expect screen(program).contains("Today we look at the tides.")
    program.type_text(ctrl_q)
    expect program.wait_for_exit(1s) == 0
  })
}

const tides: [u8] = embed "../examples/tides.srt"

test "the example in README.md runs as shown" with scenarios {
  with_talk(() => {
    scenarios.write_file("tides.srt", tides)
    program = open("tides.srt", "9 captions, 3 too fast (over 17 cps)")
    press(program, "{ctrl_x}um, you know,{enter}", "2 too fast")
    press(program, tab, "^T borrows silence, 0.471 s before and 0.500 s after: 17.0 cps.")
    press(program, "{ctrl_t}{ctrl_s}", "1 caption is still too fast (over 17 cps):")
    program.type_text(ctrl_q)
    expect program.wait_for_exit(1s) == 0
    expect screen(program).contains("1 caption is still too fast (over 17 cps):")
    expect screen(program)
      .contains("    7  00:00:19,000  25.0 cps  So why is there a bulge on the far side?")

    changed = """
      2
      00:00:03,429 --> 00:00:06,900
      Today we look at the tides,
      and at why there are two a day.

      3
      00:00:06,900 --> 00:00:08,200
      So, most people will

      """
    expect scenarios.read_file("tides.srt")?.contains(changed) == true
  })
}

test "Ctrl-S saves, and lists what's still too fast" with scenarios {
  with_talk(() => {
    program = open("talk.srt")
    press(program, " Hi.", "unsaved")
    press(program, ctrl_s, "Saved")
    expect not screen(program).contains("unsaved")
    expect scenarios.read_file("talk.srt") == talk.replace("everyone.", "everyone. Hi.") + "\n"

    entry = "2  00:00:03,000  27.0 cps  Today we look at the tides."
    expect screen(program).contains(entry)
    program.type_text(ctrl_q)
    expect program.wait_for_exit(1s) == 0
    expect screen(program).contains("1 caption is still too fast")
      and screen(program).contains(entry)
  })
}

test "the list that's printed on leaving is about the file, and not about discarded changes"
    with scenarios {
  with_talk(() => {
    program = open("talk.srt")
    press(program, ctrl_s, "Saved")
    press(program, "{enter}{ctrl_u}Tides.", "none too fast")
    press(program, ctrl_q, "Save your changes?")
    program.type_text(ctrl_d)
    expect program.wait_for_exit(1s) == 0
    expect screen(program).contains("2  00:00:03,000  27.0 cps  Today we look at the tides.")
  })
}

test "quitting asks about unsaved changes, and letters don't answer" with scenarios {
  with_talk(() => {
    program = open("talk.srt")
    press(program, " Hi.{each(ctrl_q, ctrl_c)}", "Save your changes?")
    program.type_text("dsyn{enter}")
    expect program.wait_for_exit(1s) is none

    saves = each(true, false)
    program.type_text(if saves { ctrl_s } else { ctrl_d })
    expect program.wait_for_exit(1s) == 0
    expect scenarios.read_file("talk.srt")?.contains("Hi.") == saves
  })
}

test "a save that fails says so, and doesn't quit" with scenarios {
  with_talk(() => {
    program = open("talk.srt")
    scenarios.main_host().edit_disk((edit disk) => disk.free_bytes = 0)
    press(program, " Hi.{ctrl_q}{ctrl_s}", "Not saved")
    expect program.wait_for_exit(1s) is none and scenarios.read_file("talk.srt") == talk
  })
}

test "a kill, a power cut or a bad disk in a save leaves one whole file, with its lock"
    with scenarios {
  with_talk(() => {
    old_lock = "00:00:01,000 --> 00:00:03,000\n"
    new_lock = "00:00:03,000 --> 00:00:04,000\n"
    scenarios.write_file("talk.srt.locks", old_lock)
    program = open("talk.srt")
    press(program, " Hi.{ctrl_l}{down}{ctrl_l}", "Too fast, and locked")

    is_saved = simulate(() => {
      program.type_text(ctrl_s)
      becomes_true(5s, () => screen(program).contains("Saved."))
    })

    scenarios.power_loss()
    locks = scenarios.read_file("talk.srt.locks") else ""
    if scenarios.read_file("talk.srt") == talk {
      expect not is_saved and locks.contains(old_lock)
    } else {
      expect scenarios.read_file("talk.srt") == talk.replace("everyone.", "everyone. Hi.") + "\n"
      expect if is_saved { locks == new_lock } else { locks.contains(new_lock) }
    }
  })
}

test "of two editors that save at once, one has to ask before it overwrites" with scenarios {
  with_talk(() => {
    programs = [open("talk.srt"), open("talk.srt")]
    for at, program in programs { program.type_text(" Editor {at}.{ctrl_s}") }
    expect becomes_true(5s, () => programs.any(each => screen(each).contains("has changed")))
    late = if screen(programs[0]).contains("has changed") { 0 } else { 1 }
    press(programs[1 - late], "", "Saved")
    expect scenarios.read_file("talk.srt")?.contains("Editor {1 - late}.") == true

    press(programs[late], ctrl_o, "Saved")
    expect scenarios.read_file("talk.srt")?.contains("Editor {late}.") == true
  })
}

test "quitting from a box asks to save, and then to overwrite a file that has changed"
    with scenarios {
  with_talk(() => {
    scenarios.write_file("pair.srt", file_of(pair))
    program = open("pair.srt", "One two.")
    press(program, "!", "One two.!")
    scenarios.write_file("pair.srt", "Someone else's")
    press(program, "{ctrl_x}{ctrl_q}", "Save your changes?")
    press(program, ctrl_s, "The file has changed")
    expect scenarios.read_file("pair.srt") == "Someone else's"

    program.type_text(ctrl_o)
    expect program.wait_for_exit(1s) == 0
    expect scenarios.read_file("pair.srt") == file_of([(0, 2000, "One two.!"), pair[1]])
    expect screen(program).contains("No caption is too fast (over 17 cps).")
  })
}

test "unsaved work outlasts a closed terminal or SIGTERM, and replaces nothing" with scenarios {
  with_talk(() => {
    for number in 1..=2 {
      program = open("talk.srt")
      expect screen(program).contains("is in ./talk.srt.unsaved-1.srt") == (number == 2)
      press(program, " Try {number}.{ctrl_l}", "locked")
      program.signal(if number == 1 { :hup } else { :term })
      expect program.wait_for_exit(5s) is not none
    }

    expect scenarios.read_file("talk.srt") == talk
    for number in 1..=2 {
      on_screen = screen(open("talk.srt.unsaved-{number}.srt"))
      expect on_screen.contains("Try {number}.") and on_screen.contains("locked")
    }
  })
}

test "rescued work is mentioned, though an earlier rescue's file has gone" with scenarios {
  with_talk(() => {
    // She moved the first rescue's captions away, and didn't think of their locks.
    scenarios.write_file("talk.srt.unsaved-1.srt.locks", "00:00:01,000 --> 00:00:03,000\n")
    program = open("talk.srt")
    press(program, " Hi.{ctrl_l}", "locked")
    program.signal(:hup)
    expect program.wait_for_exit(5s) is not none
    expect scenarios.read_file("talk.srt.unsaved-2.srt")?.contains("Hi.") == true
    expect screen(open("talk.srt")).contains("talk.srt.unsaved-2.srt")
  })
}

test "whatever earlier rescues left, opening names just the work that's there" with scenarios {
  with_talk(() => {
    for number in [1, 2, 10] {
      left_behind = each("nothing", "srt", "srt.locks")
      if left_behind != "nothing" {
        scenarios.write_file("talk.srt.unsaved-{number}.{left_behind}", talk)
      }
    }

    scenarios.write_file("old talk.srt.unsaved-4.srt", talk)
    program = open("talk.srt")
    press(program, " Hi.", "Hi.")
    program.signal(:hup)
    expect program.wait_for_exit(5s) is not none

    on_screen = screen(open("talk.srt"))
    names = List.filled_by(11, number => "talk.srt.unsaved-{number}.srt")
    expect names.count(name => scenarios.read_file(name)?.contains("Hi.") == true) == 1
    for name in names {
      expect on_screen.contains(name) == (scenarios.read_file(name) is not none)
    }
  })
}

const hello = "1\n00:00:01,000 --> 00:00:04,000\nHello there\n"

fn open_hello(name: Str) -> HostProcess { open(name, "Hello there") }

fn type_and_hang_up(program: HostProcess) {
  press(program, "!", "Hello there!")
  program.signal(:hup)
  expect program.wait_for_exit(5s) is not none
}

fn files_that_have(text: Str) -> List<Text> {
  var names = List<Text>()
  scenarios.main_host().edit_disk((edit disk) => {
    for name, bytes in disk.files {
      if bytes.contains(text) { names.push(name) }
    }
  })

  names
}

// A long name takes several rows.
fn shows_name(program: HostProcess, name: Str) -> Bool {
  screen(program).words().list().join("").contains(name)
}

test "work is rescued, and then named, though the file's name is long" with scenarios {
  with_talk(() => {
    (letter, count) = each(("x", 232), ("x", 245), ("x", 251), ("潮", 78), ("潮", 82))
    name = letter.repeat(count) + ".srt"
    scenarios.write_file(name, hello)
    for times in 1..=2 {
      type_and_hang_up(open_hello(name))
      rescued = files_that_have("Hello there!")
      expect rescued.size == times and scenarios.read_file(name) == hello
      reopened = open_hello(name)
      expect rescued.all(each => shows_name(reopened, each))
    }
  })
}

test "two long names that differ only at the end share no locks or rescued work" with scenarios {
  with_talk(() => {
    (first, second) = ("x".repeat(250) + "a.srt", "x".repeat(250) + "b.srt")
    for name in [first, second] { scenarios.write_file(name, hello) }
    program = open_hello(first)
    press(program, "{ctrl_l}{ctrl_s}", "Saved.")
    type_and_hang_up(program)

    reopened = open_hello(first)
    expect screen(reopened).contains("locked")
    expect files_that_have("Hello there!") is [rescued] and shows_name(reopened, rescued)
    other = screen(open_hello(second))
    expect not other.contains("locked") and not other.contains("Earlier work")
  })
}

test "work that can't be rescued is printed" with scenarios {
  with_talk(() => {
    program = open("talk.srt")
    scenarios.main_host().edit_disk((edit disk) => disk.free_bytes = 0)
    press(program, " Hi.{ctrl_c}", "Save your changes?")
    program.type_text(ctrl_c)
    expect program.wait_for_exit(1s) == 130
    expect screen(program).contains("everyone. Hi.") and screen(program).contains("printed above")
  })
}

test "the limits are options" with scenarios {
  with_talk(() => {
    expect screen(open("talk.srt")).contains("1 too fast")
    on_screen = screen(open("talk.srt --speed 27 --width 16"))
    expect on_screen.contains("none too fast")
      and not on_screen.contains("Today we look at the tides.")
  })
}

test "the options have short names" with scenarios {
  with_talk(() => {
    scenarios.write_file("a.srt", file_of([(0, 1000, "Seventeen letters")]))
    program = open("a.srt -s 16 -w 10", "1 caption, 1 too fast (over 16 cps)")
    press(program, ctrl_s, "Saved")
    expect scenarios.read_file("a.srt") == file_of([(0, 1000, "Seventeen\nletters")])
  })
}

// Expects the program to stop at once, with this exit code and a message that has this text.
fn expect_refusal(arguments: Str, exit_code: Int, message: Str) {
  outcome = run_command(arguments)
  expect outcome.exit_code == exit_code and outcome.stderr.contains(message)
}

test "it says why it can't start" with scenarios {
  with_talk(() => {
    scenarios.write_file("list.txt", "\nmilk\n")
    expect_refusal("list.txt", 1, "line 2: expected times")
    scenarios.write_file("link.srt", hello.replace("04,000", "04,000 https://example.org/tides"))
    expect_refusal("link.srt", 1, "line 2: a caption's text has to start on the line below")
    scenarios.write_file("empty.srt", "")
    expect_refusal("empty.srt", 1, "no captions")
    expect_refusal("talk.srt --speed 0", 2, "--speed")
    expect_refusal("missing.srt", 1, "no such file")
    expect_refusal("talk.srt", 1, "can't use the terminal")
    expect_refusal("", 2, "FILE")
  })
}

test "a file is refused if one of its locks ends before it starts" with scenarios {
  with_talk(() => {
    scenarios.write_file("pair.srt", file_of(pair))
    locks = "00:00:00,000 --> 00:00:02,000\n00:00:04,000 --> 00:00:02,000\n"
    scenarios.write_file("pair.srt.locks", locks)
    message = "captions: line 2 of the .locks file: the caption ends before it starts"
    expect_refusal("pair.srt", 1, message)
  })
}

const leave_full_screen = "\x1b[?1049l"

// Suspending, like quitting, gives the screen back to the shell.
fn has_left_the_screen(program: HostProcess) -> Bool {
  program.terminal_output().contains(leave_full_screen)
}

fn open_too_fast_and_type() -> HostProcess {
  scenarios.write_file("fast.srt", "00:00:00,000 --> 00:00:00,100\ntoo fast here\n")
  program = open("fast.srt", "too fast here")
  press(program, "x", "herex")
  program
}

test "Ctrl-Z does nothing in a box, and undoes once it's closed" with scenarios {
  with_talk(() => {
    (keys, title) = each(
      (ctrl_s, "still too fast"),
      ("{ctrl_x}fast{tab}slow", "Replace  slow"),
      (ctrl_g, "Change the whole file"),
      (ctrl_q, "Save your changes?"),
    )
    program = open_too_fast_and_type()
    press(program, keys, title)
    on_screen = screen(program)
    program.type_text(ctrl_z)
    scenarios.wait(1s)
    expect not has_left_the_screen(program) and screen(program) == on_screen

    program.type_text(escape)
    expect becomes_true(1s, () => not screen(program).contains(title))
    press(program, ctrl_z, "too fast here ")
  })
}

test "no Ctrl key, in any box or in none, leaves the screen unless the program ends"
    with scenarios {
  with_talk(() => {
    program = open_too_fast_and_type()

    // So Ctrl-S opens the box that asks before overwriting.
    scenarios.write_file("fast.srt", "Someone else's")
    program.type_text(each("", ctrl_g, ctrl_q, ctrl_r, ctrl_s, ctrl_x))
    program.type_bytes([u8(each(0..32))])
    has_ended = program.wait_for_exit(1s) is not none
    expect has_left_the_screen(program) == has_ended
  })
}

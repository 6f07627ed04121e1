// captions FILE
//
// Edits the wording and timing of the captions in FILE, on the whole terminal.
import cli
import io
import printf
import screen_io { ScreenIo }
import terminal
import extra/term_ui as ui
import ./app { App }
import ./breaks { Width }
import ./caption { Speed }
import ./limits { Limits }
import ./report
import ./storage
import ./view

// Edits the captions in FILE, which is a SubRip (.srt) file.
data Options {
  file: cli.File,
  speed: Speed = Limits {}.speed,  // the most characters to read in a second
  width: Width = Limits {}.width,  // the most characters on a line
}

Options is cli.Cli { file as "FILE", speed as "-s --speed", width as "-w --width" }

// How long the program has to finish after a signal such as SIGTERM.
const time_to_stop = 5s

// Takes over the terminal, runs the view until it ends, and then puts the terminal back.
fn run_on_screen(edit app: App) -> ui.Ending {
  (ending, received) = terminal.full_screen(time_to_stop, screen => with ScreenIo = screen.io() {
    ui.run(
      edit app,
      ui.Options { uses_mouse: false },
      (edit draft, edit provider) => with ui.View = edit provider { view.show(edit draft) },
    )
  })

  // If a signal stopped the program, it exits by that signal once main has returned.
  if received is some(signal) { Signals.exit_with_signal(signal) }
  ending
}

// The user hasn't said whether to keep her changes, so this neither drops them nor replaces her
// file.
fn rescue_unsaved(app: App) {
  if not app.has_unsaved_changes() { return }
  (unsaved, width) = (app.editor.track, app.editor.limits.width)
  name = app.file.rescue(unsaved, width) catch e {
    for line in storage.to_srt(unsaved, width).lines() {
      Console.print(printf.replace_control_chars(line))
    }

    return Log.line("captions: can't save your changes, so they're printed above: {e}")
  }

  Log.line("captions: your unsaved changes are in {name}")
}

fn main() -> u8 {
  options = cli.read<Options>("captions") catch e { return cli.report(e) }
  limits = Limits { speed: options.speed, width: options.width }
  var app = App.open(options.file.setting(), limits) catch e {
    return io.report(1, "captions: {e}")
  }

  app.mention_rescued()
  ending = run_on_screen(edit app) catch e {
    rescue_unsaved(app)
    return io.report(1, "captions: can't use the terminal: {e}")
  }

  if ending is :interrupted { rescue_unsaved(app) }

  // This stays in the terminal after the screen has gone.
  if app.has_saved {
    for line in report.lines(app.saved, limits.speed) { Console.print(line) }
  }

  match ending {
    :quit => 0
    :interrupted => 130  // as a shell reports Ctrl-C
  }
}

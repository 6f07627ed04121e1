// The state of the interface, and the commands that concern the whole file.
import ./editor { Editor }
import ./limits { Limits }
import ./storage { CaptionFile }
import ./track { Track }

pub type Dialog = confirm_quit | confirm_overwrite(then_quits: Bool)

pub data App {
  editor: Editor,
  file: CaptionFile,
  // The track as it was last opened or saved.
  saved: Frozen<Track>,
  // This is shown until the next key.
  notice: Text,
  dialog: Dialog? = none,
  has_quit: Bool = false,
}

pub fn App.open(path: Path, limits: Limits) -> App {
  (file, opened, repairs) = storage.open(path, limits.width)
  editor = Editor(opened, limits)
  App { saved: editor.track, editor, file, notice: repairs.summary() }
}

pub fn App.has_unsaved_changes(self) -> Bool { @editor.track != @saved }

pub fn App.ask_to_quit(edit self) {
  if @has_unsaved_changes() { @dialog = :confirm_quit } else { @has_quit = true }
}

pub fn App.save(edit self, then_quits: Bool = false, overwrites: Bool = false) {
  @dialog = none
  @file.save(@editor.track, @editor.limits.width, overwrites) catch e {
    @notice = "Not saved: {e}"
    if e.reason is :changed { @dialog = :confirm_overwrite(then_quits) }
    return
  }

  @saved = @editor.track
  @notice = "Saved."
  @has_quit = then_quits
}

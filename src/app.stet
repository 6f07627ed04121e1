// The state of the interface, and the commands that concern the whole file.
import system { Setting }
import ./editor { Editor }
import ./limits { Limits }
import ./offers { Offer }
import ./replacement { Replacement }
import ./report
import ./storage { CaptionFile }
import ./track { Track }

pub type Dialog =
  | confirm_quit
  | confirm_overwrite(then_quits: Bool)
  | too_fast(selected: Size)
  | whole_file(offered: List<Offer>, selected: Size)
  | replace(find: Text, by: Text)

pub data App {
  editor: Editor,
  file: CaptionFile,
  // The track as it was last opened or saved.
  saved: Frozen<Track>,
  // This is shown until the next key.
  notice: Text,
  dialog: Dialog? = none,
  has_saved: Bool = false,
  has_quit: Bool = false,
}

pub fn App.open(named: Setting, limits: Limits) -> App {
  (file, opened, repairs) = storage.open(named, limits.width)
  editor = Editor(opened, limits)
  App { saved: editor.track, editor, file, notice: repairs.summary() }
}

// If the terminal closed, this is the user's only way to learn where her work went.
pub fn App.mention_rescued(edit self) {
  names = @file.rescued_names() catch e {
    @notice = "Can't look for earlier work that wasn't saved: {e}. {@notice}"
    return
  }

  if not names.is_empty() {
    @notice = "Earlier work wasn't saved, and is in {names.join(" and ")}. {@notice}"
  }
}

pub fn App.has_unsaved_changes(self) -> Bool { @editor.track != @saved }

pub fn App.ask_to_quit(edit self) {
  if @has_unsaved_changes() { @dialog = :confirm_quit } else { @has_quit = true }
}

pub fn App.save(edit self, then_quits: Bool = false, overwrites: Bool = false) {
  claim before CaptionFile.save(_, written, _, _) { written == (old @editor).track.value }

  // The work only counts as saved, and the editor only quits, once the file has it.
  claim if CaptionFile.save returned _ {
    @saved == @editor.track and @has_saved
  } else {
    @saved == old @saved and @has_quit == old @has_quit
  }

  // The list then opens if any caption is too fast.
  claim if CaptionFile.save returned _ {
    (@dialog is :too_fast(_))
      == @editor.track.captions.any(each => each.is_too_fast(@editor.limits.speed))
  }

  @dialog = none
  @file.save(@editor.track, @editor.limits.width, overwrites) catch e {
    @notice = "Not saved: {e}"
    if e.reason is :changed { @dialog = :confirm_overwrite(then_quits) }
    return
  }

  @saved = @editor.track
  @has_saved = true
  @has_quit = then_quits
  @list_too_fast()
  @notice = "Saved. {@notice}"
}

pub fn App.show_offers(edit self) {
  @dialog = :whole_file(offers.for_track(@editor.track, @editor.limits), 0)
}

// The box stays open if there's nothing to find.
pub fn App.replace_all(edit self, find: Str, by: Str) {
  wanted = Replacement.of(find, by) else return
  @dialog = none
  @notice = @editor.replace_all(wanted).message() catch refusal { refusal.message() }
}

pub fn App.list_too_fast(edit self) {
  claim if @editor.track.captions.any(each => each.is_too_fast(@editor.limits.speed)) {
    @dialog is :too_fast(_)
  } else {
    @dialog == old @dialog
  }

  limit = @editor.limits.speed
  if @editor.track.too_fast(limit).is_empty() {
    @notice = report.heading(0, limit)
  } else {
    @notice.clear()
    @dialog = :too_fast(0)
  }
}

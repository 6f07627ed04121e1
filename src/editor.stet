// A track that's being edited: typing, moving about, and the steps to undo.
part commands, proofs/editor

import extra/tui
import ./breaks
import ./caption { Caption }
import ./cursor { Place, text_end }
import ./limits { Limits }
import ./passage { Passage, Version, around_cursor }
import ./replacement { MatchCount, Replacement }
import ./spaces
import ./tags
import ./track { Track, shares_fairly }
import ./wording { Wording, length_of, words_among, words_in, words_of }

// Why a command did nothing.
pub table Refusal   | message: Str {
  nothing_to_split  | "To split a caption, put the cursor between two of its words."
  inside_word       | "To split inside a word, type a space there first."
  inside_tag        | "A caption can't be split inside a tag."
  no_time_to_split  | "This caption has too little time to share."
  no_caption        | "This caption has no text."
  locked_join       | "A locked caption can't be joined, since that would change its times."
  join_makes_tag    | "Joining these would turn some of their words into a tag."
  nothing_to_borrow | "There's no time to borrow here."
  nothing_to_undo   | "There's nothing to undo."
  nothing_to_redo   | "There's nothing to redo."
}

// `track` includes whatever has been typed, and is never empty. It's Frozen because the whole state
// is copied for each key.
pub type Editor {
  pub readonly track: Frozen<Track>,
  pub readonly limits: Limits,
  passage: Passage,
  past: List<Version> = [],
  undone: List<Version> = [],
}
  claim @passage.is_applied_in(@track)

  // A command that's refused changes nothing, not even the cursor or what there is to undo.
  claim every method {
    if fails { identical(self, old self) }
  }

pub fn Editor.new(take opened: Track, limits: Limits) -> Editor {
  require opened.size() > 0

  first = Version { track: Frozen.of(opened), place: Place { at: 0, offset: text_end } }
  Editor { track: first.track, limits, passage: Passage(first) }
}

pub fn Editor.input(self) -> read tui.Editor { @passage.input }

// The positions of the captions that the passage has become. There are none if it's blank.
pub fn Editor.passage_range(self) -> (Size, Size) {
  (@passage.from, @passage.from + @passage.parts.size)
}

// If the passage is blank, this is the start of the nearest caption.
pub fn Editor.place(self) -> Place {
  if @passage.parts.is_empty() {
    return Place { at: min(@passage.from, @track.size() - 1), offset: 0 }
  }

  @passage.place()
}

// The caption that has the cursor, or none if its text has been erased.
pub fn Editor.current(self) -> Size? {
  claim (result is none) == @passage.parts.is_empty()
  claim if result is some(at) { @passage.from <= at < @passage.from + @passage.parts.size }

  if @passage.parts.is_empty() { none } else { @place().at }
}

// Ends the passage, whose changes become one step to undo, and begins another.
pub fn Editor.go_to(edit self, place: Place) {
  claim @track == old @track and @passage.original.track == @track
  claim @passage.from == place.at and @passage.to == place.at + 1

  if @has_typed() { @remember(@passage.original) }
  @restore(Version { track: @track, place })
}

// Erasing the only caption counts, though the track keeps its text.
fn Editor.has_typed(self) -> Bool {
  @track != @passage.original.track or @passage.parts.is_empty()
}

// Whether the next undo brings back this track.
spec fn Editor.undoes_to(self, was: Track) -> Bool {
  @track == @passage.original.track
    and not @passage.parts.is_empty()
    and @past.size > 0
    and @past[@past.size - 1].track.value == was
}

fn Editor.remember(edit self, take version: Version) {
  @past.push(version)
  @undone.clear()
}

fn Editor.restore(edit self, take version: Version) {
  @track = version.track
  @passage = Passage(version)
}

// Takes the result of a command as a step of its own to undo.
fn Editor.commit(edit self, take changed: Track, place: Place) {
  claim @track.value == old changed and @passage.from == place.at
  claim @undoes_to(old @track)

  @go_to(@place())
  @remember(@passage.original)
  @restore(Version { track: Frozen.of(changed), place })
}

// Commits a change that leaves the words alone, so that typing can go on as if it hadn't happened.
fn Editor.commit_in_place(edit self, take changed: Track, place: Place) {
  claim @track.value == old changed and @undoes_to(old @track)

  was = @passage.input
  @commit(changed, place)
  @passage.keep_typed_spaces(was)
}

pub fn Editor.undo(edit self) {
  claim if (old @past).last() is some(step) and (old self).undoes_to(step.track) {
    succeeds and @track == step.track
  }

  if @past.is_empty() and not @has_typed() { fail Refusal.nothing_to_undo }
  @go_to(@place())
  version = @past.pop() else panic("any typing is now a step")
  @undone.push(@passage.original)
  @restore(version)
}

pub fn Editor.redo(edit self) {
  if @undone.is_empty() or @has_typed() { fail Refusal.nothing_to_redo }
  @go_to(@place())
  version = @undone.pop() else panic("only typing clears the steps")
  @past.push(@passage.original)
  @restore(version)
}

// Moves to the end of a later or an earlier caption, and stops at the last or the first.
pub fn Editor.move_by(edit self, captions: Int) {
  // An erased caption's position already belongs to the next one.
  here = @current() else (if captions > 0 { @passage.from - 1 } else { @passage.from })
  @go_to(Place { at: (here + captions).clamp(0, @track.size() - 1), offset: text_end })
}

// Moves to the next caption that's too fast, going round at the end. Returns false if there's none.
pub fn Editor.go_to_too_fast(edit self) -> Bool {
  found = @track.too_fast(@limits.speed)
  later = if @current() is some(here) { here + 1 } else { @passage.from }
  at = found.first_where(each => each >= later) else found.first() else return false
  @go_to(Place { at, offset: text_end })
  true
}

// Moves the cursor back by a character, from one caption into another if need be.
pub fn Editor.move_left(edit self) {
  if @passage.input.before_cursor.is_empty() and @passage.from > 0 { return @move_by(-1) }
  @enter(:key(:left, :plain))
}

pub fn Editor.move_right(edit self) {
  (_, next) = @passage_range()
  if @passage.input.after_cursor.is_empty() and next < @track.size() {
    return @go_to(Place { at: next, offset: 0 })
  }

  @enter(:key(:right, :plain))
}

// Applies a letter, a paste or one of a text field's usual keys to the passage.
pub fn Editor.enter(edit self, event: tui.Event) {
  if @passage.handle_event(event) { @track = @passage.reflow(@limits.width) }
}

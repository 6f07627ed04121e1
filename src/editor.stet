// A track that's being edited: moving about in it, typing, commands, and undo.
part proofs/editor

import extra/tui
import ./breaks
import ./caption { Caption }
import ./cursor { Place, text_end }
import ./limits { Limits }
import ./passage { Passage, Version, around_cursor }
import ./replacement { Replacement, Tally }
import ./spaces
import ./tags
import ./track { Track, shares_fairly }
import ./wording { Wording, length_of, words_among, words_in, words_of }

// Why a command did nothing.
pub table Refusal   | message: Str {
  nothing_to_split  | "To split a caption, put the cursor between two of its words."
  inside_word       | "To split inside a word, type a space there first."
  inside_tag        | "A caption can't be split inside a tag."
  no_time_to_split  | "This caption has too little time to share."
  no_caption        | "This caption has no text."
  locked_join       | "A locked caption can't be joined, since that would change its times."
  join_makes_tag    | "Joining these would turn some of their words into a tag."
  nothing_to_borrow | "There's no time to borrow here."
  nothing_to_undo   | "There's nothing to undo."
  nothing_to_redo   | "There's nothing to redo."
}

// `track` includes whatever has been typed, and is never empty. It's Frozen because the whole state
// is copied for each key.
pub type Editor {
  pub readonly track: Frozen<Track>,
  pub readonly limits: Limits,
  passage: Passage,
  past: List<Version> = [],
  undone: List<Version> = [],
}
  claim @passage.is_shown_by(@track)

  // A command that's refused changes nothing, not even the cursor or what there is to undo.
  claim every method {
    if fails { identical(self, old self) }
  }

pub fn Editor.new(take opened: Track, limits: Limits) -> Editor {
  require opened.size() > 0

  first = Version { track: Frozen.of(opened), place: Place { at: 0, offset: text_end } }
  Editor { track: first.track, limits, passage: Passage(first) }
}

pub fn Editor.input(self) -> read tui.Editor { @passage.input }

// The positions of the captions that the passage has become. There are none if it's blank.
pub fn Editor.passage_range(self) -> (Size, Size) {
  (@passage.from, @passage.from + @passage.parts.size)
}

// If the passage is blank, this is the start of the nearest caption.
pub fn Editor.place(self) -> Place {
  if @passage.parts.is_empty() {
    return Place { at: min(@passage.from, @track.size() - 1), offset: 0 }
  }

  @passage.place()
}

// The caption that has the cursor, or none if its text has been erased.
pub fn Editor.current(self) -> Size? {
  claim (result is none) == @passage.parts.is_empty()
  claim if result is some(at) { @passage.from <= at < @passage.from + @passage.parts.size }

  if @passage.parts.is_empty() { none } else { @place().at }
}

// Ends the passage, whose changes become one step to undo, and begins another.
pub fn Editor.go_to(edit self, place: Place) {
  claim @track == old @track and @passage.original.track == @track
  claim @passage.from == place.at and @passage.to == place.at + 1

  if @has_typed() { @remember(@passage.original) }
  @restore(Version { track: @track, place })
}

// Erasing the only caption counts, though the track keeps its text.
fn Editor.has_typed(self) -> Bool {
  @track != @passage.original.track or @passage.parts.is_empty()
}

// Whether the next undo brings back this track.
spec fn Editor.undoes_to(self, was: Track) -> Bool {
  @track == @passage.original.track
    and not @passage.parts.is_empty()
    and @past.size > 0
    and @past[@past.size - 1].track.value == was
}

fn Editor.remember(edit self, take version: Version) {
  @past.push(version)
  @undone.clear()
}

fn Editor.restore(edit self, take version: Version) {
  @track = version.track
  @passage = Passage(version)
}

// Takes the result of a command as a step of its own to undo.
fn Editor.commit(edit self, take changed: Track, place: Place) {
  claim @track.value == old changed and @passage.from == place.at
  claim @undoes_to(old @track)

  @go_to(@place())
  @remember(@passage.original)
  @restore(Version { track: Frozen.of(changed), place })
}

// Commits a change that leaves the words alone, so that typing can go on as if it hadn't happened.
fn Editor.commit_in_place(edit self, take changed: Track, place: Place) {
  claim @track.value == old changed and @undoes_to(old @track)

  was = @passage.input
  @commit(changed, place)
  @passage.keep_typed_spaces(was)
}

pub fn Editor.undo(edit self) {
  claim if (old @past).last() is some(step) and (old self).undoes_to(step.track) {
    succeeds and @track == step.track
  }

  if @past.is_empty() and not @has_typed() { fail Refusal.nothing_to_undo }
  @go_to(@place())
  version = @past.pop() else panic("any typing is now a step")
  @undone.push(@passage.original)
  @restore(version)
}

pub fn Editor.redo(edit self) {
  if @undone.is_empty() or @has_typed() { fail Refusal.nothing_to_redo }
  @go_to(@place())
  version = @undone.pop() else panic("only typing clears the steps")
  @past.push(@passage.original)
  @restore(version)
}

// Moves to the end of a later or an earlier caption, and stops at the last or the first.
pub fn Editor.move_by(edit self, captions: Int) {
  // An erased caption's position already belongs to the next one.
  here = @current() else (if captions > 0 { @passage.from - 1 } else { @passage.from })
  @go_to(Place { at: (here + captions).clamp(0, @track.size() - 1), offset: text_end })
}

// Moves to the next caption that's too fast, going round at the end. Returns false if there's none.
pub fn Editor.go_to_too_fast(edit self) -> Bool {
  found = @track.too_fast(@limits.speed)
  later = if @current() is some(here) { here + 1 } else { @passage.from }
  at = found.first_where(each => each >= later) else found.first() else return false
  @go_to(Place { at, offset: text_end })
  true
}

// Moves the cursor back by a character, from one caption into another if need be.
pub fn Editor.move_left(edit self) {
  if @passage.input.before_cursor.is_empty() and @passage.from > 0 { return @move_by(-1) }
  @enter(:key(:left, :plain))
}

pub fn Editor.move_right(edit self) {
  (_, next) = @passage_range()
  if @passage.input.after_cursor.is_empty() and next < @track.size() {
    return @go_to(Place { at: next, offset: 0 })
  }

  @enter(:key(:right, :plain))
}

// Deletes the character before the cursor, or at the start of a caption joins it to the one before.
pub fn Editor.delete_left(edit self) {
  spec was = old @passage
  claim if succeeds
      and was.input.before_cursor.is_empty()
      and not was.parts.is_empty()
      and was.from > 0 {
    @track.is_rewrite_of(old @track, was.from - 1, was.from + 1)
  }

  if not @passage.input.before_cursor.is_empty() { return @enter(:key(:backspace, :plain)) }
  if @passage.parts.is_empty() { return @move_left() }
  if @passage.from > 0 { @join(@passage.from - 1) }
}

// Deletes the character after the cursor, or at the end of a caption joins the next one to it.
pub fn Editor.delete_right(edit self) {
  spec was = old @passage
  spec last = was.from + was.parts.size - 1
  claim if succeeds
      and was.input.after_cursor.is_empty()
      and not was.parts.is_empty()
      and last + 1 < (old @track).size() {
    @track.is_rewrite_of(old @track, last, last + 2)
  }

  if not @passage.input.after_cursor.is_empty() { return @enter(:key(:delete, :plain)) }
  if @passage.parts.is_empty() { return @move_right() }
  (_, next) = @passage_range()
  if next < @track.size() { @join(next - 1) }
}

// Makes a passage of the caption at `first` and the one after it, with the cursor where they meet.
fn Editor.join(edit self, first: Size) {
  require first + 1 < @track.size()
  spec was = old @track.value
  spec pair = [was.captions[first].wording, was.captions[first + 1].wording]
  spec is_locked = was.captions[first].is_locked or was.captions[first + 1].is_locked
  claim fails :locked_join == is_locked
  claim if not is_locked and every each in pair { tags.lacks_brackets(each.text) } { succeeds }
  claim if fails { @track.value == was } else { @track.is_rewrite_of(was, first, first + 2) }
  claim @track.words() == was.words()

  // If the two texts fit in one caption, that's what they become.
  spec both = was.captions[first].wording.words() + was.captions[first + 1].wording.words()
  claim if succeeds and breaks.can_fit(both, @limits.width) { @track.size() == was.size() - 1 }

  if not @track.may_rewrite(first, first + 2) { fail Refusal.locked_join }
  (earlier, later) = (@track.captions[first].wording, @track.captions[first + 1].wording)
  whole = wording.joined([earlier, later]) else fail Refusal.join_makes_tag

  @go_to(Place { at: first, offset: text_end })
  @passage.take_in_next(whole.text, cursor_at: whole.text.size - later.text.size)
  proof wording.text_has_its_words(whole)
  prove @passage.typed() == both
  @track = @passage.reflow(@limits.width)
  proof words_around(@passage, @track)
  proof words_around_pair(was.wordings(), first)
}

// Starts a new caption at the cursor.
pub fn Editor.split(edit self) {
  spec was = old @passage
  spec shown_before = tags.removed(around_cursor(was.input).0)
  spec shown_after = tags.removed(around_cursor(was.input).1)
  spec left = words_in(shown_before)
  spec right = words_in(shown_after)
  claim fails :inside_tag == (shown_before + shown_after != spaces.shown(was.input.text()))
  claim fails :nothing_to_split == (not (fails :inside_tag) and (left.size == 0 or right.size == 0))
  claim if fails :inside_word {
    not (shown_before.ends_with(" ") or shown_after.starts_with(" "))
  }

  claim if fails :no_time_to_split {
    was.original.track.time_spanned(was.from, was.to) < length_of(left + right)
  }

  claim if fails {
    @track == old @track
  } else {
    @track.is_rewrite_of(was.original.track, was.from, was.to)
  }

  // The cursor's caption starts with the first word that was after it.
  claim if succeeds {
    all = was.original.track.wordings()
    words_of(@track.wordings()[..@passage.from]) == words_of(all[..was.from]) + left
      and words_of(@track.wordings()[@passage.from..]) == right + words_of(all[was.to..])
  }

  claim @track.words() == (old @track).words()

  // The halves of a tag would show as text.
  typed = around_cursor(@passage.input)
  (before, after) = (tags.removed(typed.0), tags.removed(typed.1))
  if before + after != spaces.shown(@passage.input.text()) { fail Refusal.inside_tag }

  words_before = words_among(before).size
  if words_before == 0 or words_among(after).is_empty() { fail Refusal.nothing_to_split }
  if not (before.ends_with(" ") or after.starts_with(" ")) { fail Refusal.inside_word }

  said = Wording.of(@passage.input.text()) else panic("it has words on both sides")
  halves = said.split([0, words_before, said.word_list().size])
  first_parts = breaks.parts(halves[0], @limits.width)
  (from, to) = (@passage.from, @passage.to)
  var changed = copy @passage.original.track.value
  parts = first_parts + breaks.parts(halves[1], @limits.width)
  prove words_of(parts) == left + right
  proof wording.time_to_share(parts, changed.time_spanned(from, to))
  if not changed.rewrite(from, to, parts) { fail Refusal.no_time_to_split }

  spec all = was.original.track.wordings()
  spec cut = from + first_parts.size
  prove changed.wordings()[..cut] == all[..from] + first_parts
  prove changed.wordings()[cut..] == parts[first_parts.size..] + all[to..]
  proof wording.words_add_up(changed.wordings()[..cut], changed.wordings()[cut..])
  prove changed.words() == words_of(all[..from]) + (left + right) + words_of(all[to..])
  prove if was.typed() == left + right { changed.words() == @track.words() } by {
    words_around(was, @track)
  }

  @commit(changed, Place { at: from + first_parts.size, offset: 0 })
}

pub fn Editor.toggle_lock(edit self) {
  spec was = old @track.value
  spec here = (old self).current()
  claim @track.size() == was.size()
  claim every at, before in was.captions {
    @track.captions[at].value
      == Caption { ..before.value, is_locked: before.is_locked != (here == at) }
  }

  at = @current() else fail Refusal.no_caption
  var changed = copy @track.value
  changed.set_locked(at, not changed.captions[at].is_locked)
  @commit_in_place(changed, @place())
}

// Accepts the current caption's offer.
pub fn Editor.borrow(edit self) {
  spec was = old @track.value
  spec here = (old self).current()
  claim succeeds == (here is some(at) and was.offer(at, @limits.speed) is not none)
  claim if fails { @track.value == was }
  claim @track.words() == was.words()

  // The caption, or the parts that it's then split into, share just the time that was offered.
  claim if here is some(at) and was.offer(at, @limits.speed) is some(loan) {
    last = at + @track.size() - was.size()
    at <= last
      and @track.captions[at].start == was.captions[at].start - loan.before
      and @track.captions[last].end == was.captions[at].end + loan.after
      and shares_fairly(@track.captions[at..last + 1])
  }

  // Its neighbors slide by just what the offer showed, if at all.
  claim if here is some(at) and was.offer(at, @limits.speed) is some(loan) {
    (earlier, later) = if loan.moves_neighbors { (loan.before, loan.after) } else { (0, 0) }
    next = at + 1 + @track.size() - was.size()
    (at == 0 or @track.captions[at - 1].start == was.captions[at - 1].start - earlier)
      and (at + 1 == was.size()
        or @track.captions[next].start == was.captions[at + 1].start + later)
  }

  // No locked caption changes at all, and no other caption gets harder to read.
  claim if here is some(at) {
    every other, before in was.captions {
      after = @track.captions[if other <= at { other } else { other + @track.size() - was.size() }]
      (if before.is_locked or other < at - 1 or other > at + 1 { after == before })
        and after.is_locked == before.is_locked
        and (other == at
          or (after.wording == before.wording and after.duration() == before.duration()))
    }
  }

  at = @current() else fail Refusal.no_caption
  if @track.offer(at, @limits.speed) is none { fail Refusal.nothing_to_borrow }
  var changed = copy @track.value
  changed.borrow(at, @limits.speed)

  // A caption that was too brief to split may now have the time.
  prove changed.wordings() == was.wordings()
  said = @track.captions[at].wording
  parts = changed.rewrite_to_fit(at, at + 1, said, @limits.width)
  @commit_in_place(changed, cursor.among_parts(said.text, parts, @place()))
}

// Takes a track that has the same words, as a step of its own to undo unless nothing has changed.
pub fn Editor.revise(edit self, changed: Track) {
  claim @track.value == changed

  if changed != @track.value {
    @commit_in_place(changed, cursor.at_same_word(@track, @place(), changed))
  }
}

// Replaces throughout the file, as a step of its own to undo unless nothing changes.
pub fn Editor.replace_all(edit self, wanted: Replacement) -> Tally {
  spec was = old @track.value
  claim if succeeds {
    @track.words() == was.captions.flat_map(each => wanted.words_for(each.wording))
  }

  claim every each in was.captions {
    wanted.has_match(each.wording.plain) or @track.captions.has(each)
  }

  claim if @track.value == was { identical(self, old self) } else { @undoes_to(was) }

  (changed, tally) = wanted.apply(@track, @limits.width)
  if changed == @track.value { return tally }

  place = @place()
  if cursor.in_same_caption(@track, place, changed) is some(kept) {
    @commit_in_place(changed, kept)
  } else {
    @commit(changed, cursor.close_by(@track, place, changed))
  }

  tally
}

// Applies a letter, a paste or one of a text field's usual keys to the passage.
pub fn Editor.enter(edit self, event: tui.Event) {
  if @passage.handle_event(event) { @track = @passage.reflow(@limits.width) }
}

// The commands that change captions: joining, splitting, locking, borrowing, and those for the
// whole file.
part of editor

// Deletes the character before the cursor, or at the start of a caption joins it to the one before.
pub fn Editor.delete_left(edit self) {
  spec was = old @passage
  claim if succeeds
      and was.input.before_cursor.is_empty()
      and not was.parts.is_empty()
      and was.from > 0 {
    @track.is_rewrite_of(old @track, was.from - 1, was.from + 1)
  }

  if not @passage.input.before_cursor.is_empty() { return @enter(:key(:backspace, :plain)) }
  if @passage.parts.is_empty() { return @move_left() }
  if @passage.from > 0 { @join(@passage.from - 1) }
}

// Deletes the character after the cursor, or at the end of a caption joins the next one to it.
pub fn Editor.delete_right(edit self) {
  spec was = old @passage
  spec last = was.from + was.parts.size - 1
  claim if succeeds
      and was.input.after_cursor.is_empty()
      and not was.parts.is_empty()
      and last + 1 < (old @track).size() {
    @track.is_rewrite_of(old @track, last, last + 2)
  }

  if not @passage.input.after_cursor.is_empty() { return @enter(:key(:delete, :plain)) }
  if @passage.parts.is_empty() { return @move_right() }
  (_, next) = @passage_range()
  if next < @track.size() { @join(next - 1) }
}

// Makes a passage of the caption at `first` and the one after it, with the cursor where they meet.
fn Editor.join(edit self, first: Size) {
  require first + 1 < @track.size()
  spec was = old @track.value
  spec pair = [was.captions[first].wording, was.captions[first + 1].wording]
  spec is_locked = was.captions[first].is_locked or was.captions[first + 1].is_locked
  claim fails :locked_join == is_locked
  claim if not is_locked and every each in pair { tags.lacks_brackets(each.text) } { succeeds }
  claim if fails { @track.value == was } else { @track.is_rewrite_of(was, first, first + 2) }
  claim @track.words() == was.words()

  // If the two texts fit in one caption, that's what they become.
  spec both = was.captions[first].wording.words() + was.captions[first + 1].wording.words()
  claim if succeeds and breaks.can_fit(both, @limits.width) { @track.size() == was.size() - 1 }

  if not @track.may_rewrite(first, first + 2) { fail Refusal.locked_join }
  (earlier, later) = (@track.captions[first].wording, @track.captions[first + 1].wording)
  whole = wording.joined([earlier, later]) else fail Refusal.join_makes_tag

  @go_to(Place { at: first, offset: text_end })
  @passage.take_in_next(whole.text, cursor_at: whole.text.size - later.text.size)
  proof wording.text_has_its_words(whole)
  prove @passage.typed() == both
  @track = @passage.reflow(@limits.width)
  proof words_around(@passage, @track)
  proof words_around_pair(was.wordings(), first)
}

// Starts a new caption at the cursor.
pub fn Editor.split(edit self) {
  spec was = old @passage
  spec shown_before = tags.removed(around_cursor(was.input).0)
  spec shown_after = tags.removed(around_cursor(was.input).1)
  spec left = words_in(shown_before)
  spec right = words_in(shown_after)
  claim fails :inside_tag == (shown_before + shown_after != spaces.shown(was.input.text()))
  claim fails :nothing_to_split == (not (fails :inside_tag) and (left.size == 0 or right.size == 0))
  claim if fails :inside_word {
    not (shown_before.ends_with(" ") or shown_after.starts_with(" "))
  }

  claim if fails :no_time_to_split {
    was.original.track.time_spanned(was.from, was.to) < length_of(left + right)
  }

  claim if fails {
    @track == old @track
  } else {
    @track.is_rewrite_of(was.original.track, was.from, was.to)
  }

  // The cursor's caption starts with the first word that was after it.
  claim if succeeds {
    all = was.original.track.wordings()
    words_of(@track.wordings()[..@passage.from]) == words_of(all[..was.from]) + left
      and words_of(@track.wordings()[@passage.from..]) == right + words_of(all[was.to..])
  }

  claim @track.words() == (old @track).words()

  // The halves of a tag would show as text.
  typed = around_cursor(@passage.input)
  (before, after) = (tags.removed(typed.0), tags.removed(typed.1))
  if before + after != spaces.shown(@passage.input.text()) { fail Refusal.inside_tag }

  words_before = words_among(before).size
  if words_before == 0 or words_among(after).is_empty() { fail Refusal.nothing_to_split }
  if not (before.ends_with(" ") or after.starts_with(" ")) { fail Refusal.inside_word }

  said = Wording.of(@passage.input.text()) else panic("it has words on both sides")
  halves = said.split([0, words_before, said.word_list().size])
  first_parts = breaks.parts(halves[0], @limits.width)
  (from, to) = (@passage.from, @passage.to)
  var changed = copy @passage.original.track.value
  parts = first_parts + breaks.parts(halves[1], @limits.width)
  prove words_of(parts) == left + right
  proof wording.time_to_share(parts, changed.time_spanned(from, to))
  if not changed.rewrite(from, to, parts) { fail Refusal.no_time_to_split }

  spec all = was.original.track.wordings()
  spec cut = from + first_parts.size
  prove changed.wordings()[..cut] == all[..from] + first_parts
  prove changed.wordings()[cut..] == parts[first_parts.size..] + all[to..]
  proof wording.words_add_up(changed.wordings()[..cut], changed.wordings()[cut..])
  prove changed.words() == words_of(all[..from]) + (left + right) + words_of(all[to..])
  prove if was.typed() == left + right { changed.words() == @track.words() } by {
    words_around(was, @track)
  }

  @commit(changed, Place { at: from + first_parts.size, offset: 0 })
}

pub fn Editor.toggle_lock(edit self) {
  spec was = old @track.value
  spec here = (old self).current()
  claim @track.size() == was.size()
  claim every at, before in was.captions {
    @track.captions[at].value
      == Caption { ..before.value, is_locked: before.is_locked != (here == at) }
  }

  at = @current() else fail Refusal.no_caption
  var changed = copy @track.value
  changed.set_locked(at, not changed.captions[at].is_locked)
  @commit_in_place(changed, @place())
}

// Takes the loan that the screen shows for the current caption.
pub fn Editor.borrow(edit self) {
  spec was = old @track.value
  spec here = (old self).current()
  claim succeeds == (here is some(at) and was.loan_for(at, @limits.speed) is not none)
  claim if fails { @track.value == was }
  claim @track.words() == was.words()

  // The caption, or the parts that it's then split into, share just the time in the loan.
  claim if here is some(at) and was.loan_for(at, @limits.speed) is some(loan) {
    last = at + @track.size() - was.size()
    at <= last
      and @track.captions[at].start == was.captions[at].start - loan.before
      and @track.captions[last].end == was.captions[at].end + loan.after
      and shares_fairly(@track.captions[at..last + 1])
  }

  // Its neighbors slide by just what the loan showed, if at all.
  claim if here is some(at) and was.loan_for(at, @limits.speed) is some(loan) {
    (earlier, later) = if loan.moves_neighbors { (loan.before, loan.after) } else { (0, 0) }
    next = at + 1 + @track.size() - was.size()
    (at == 0 or @track.captions[at - 1].start == was.captions[at - 1].start - earlier)
      and (at + 1 == was.size()
        or @track.captions[next].start == was.captions[at + 1].start + later)
  }

  // No locked caption changes at all, and no other caption gets harder to read.
  claim if here is some(at) {
    every other, before in was.captions {
      after = @track.captions[if other <= at { other } else { other + @track.size() - was.size() }]
      (if before.is_locked or other < at - 1 or other > at + 1 { after == before })
        and after.is_locked == before.is_locked
        and (other == at
          or (after.wording == before.wording and after.duration() == before.duration()))
    }
  }

  at = @current() else fail Refusal.no_caption
  if @track.loan_for(at, @limits.speed) is none { fail Refusal.nothing_to_borrow }
  var changed = copy @track.value
  changed.borrow(at, @limits.speed)

  // A caption that was too brief to split may now have the time.
  prove changed.wordings() == was.wordings()
  said = @track.captions[at].wording
  parts = changed.rewrite_to_fit(at, at + 1, said, @limits.width)
  @commit_in_place(changed, cursor.among_parts(said.text, parts, @place()))
}

// Takes a track that has the same words, as a step of its own to undo unless nothing has changed.
pub fn Editor.revise(edit self, changed: Track) {
  claim @track.value == changed

  if changed != @track.value {
    @commit_in_place(changed, cursor.at_same_word(@track, @place(), changed))
  }
}

// Replaces throughout the file, as a step of its own to undo unless nothing changes.
pub fn Editor.replace_all(edit self, wanted: Replacement) -> MatchCount {
  spec was = old @track.value
  claim if succeeds {
    @track.words() == was.captions.flat_map(each => wanted.words_for(each.wording))
  }

  claim every each in was.captions {
    wanted.has_match(each.wording.plain) or @track.captions.has(each)
  }

  claim if @track.value == was { identical(self, old self) } else { @undoes_to(was) }

  (changed, count) = wanted.apply(@track, @limits.width)
  if changed == @track.value { return count }

  place = @place()
  if cursor.in_same_caption(@track, place, changed) is some(kept) {
    @commit_in_place(changed, kept)
  } else {
    @commit(changed, cursor.close_by(@track, place, changed))
  }

  count
}

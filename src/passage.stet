// Editing a track as flowing text.
//
// The text that's being typed is a *passage*, which stands in for one or two captions of the track
// as it was when the cursor arrived. Each key rewrites that track afresh. So a passage splits as it
// grows and joins up again as it shrinks, and rounding never adds up.
import extra/tui
import ./breaks
import ./cursor { Place }
import ./spaces
import ./tags
import ./track { Track }
import ./wording { Wording, length_of, words_in, words_of }

// A track, and where the cursor was in it.
pub data Version { track: Frozen<Track>, place: Place }

// `input` replaces the captions in from..to of `original`, and has become `parts`.
pub type Passage {
  pub readonly original: Version,
  pub readonly from: Size,
  pub readonly to: Size,
  pub readonly input: tui.Editor,
  pub readonly parts: List<Wording>,
}
  claim @from < @to <= @original.track.size() and @original.track.may_rewrite(@from, @to)

pub spec fn Passage.typed(self) -> List<List<u8>> {
  text = @input.before_cursor + @input.after_cursor
  if wording.is_text(text) { words_in(spaces.shown(text)) } else { [] }
}

// Whether `track` is the original track with just what's been typed in place of from..to.
pub spec fn Passage.is_applied_in(self, track: Track) -> Bool {
  was = @original.track.value
  if words_of(@parts) != @typed() { return false }
  if @parts.is_empty() {
    if @to - @from == was.size() { return track == was }
    return track.captions == was.captions[..@from] + was.captions[@to..]
  }

  track.is_rewrite_of(was, @from, @to)
    and track.wordings() == was.wordings()[..@from] + @parts + was.wordings()[@to..]
}

pub fn Passage.new(take original: Version) -> Passage {
  claim result.original == old original and result.is_applied_in(result.original.track)
  claim result.from == result.original.place.at and result.to == result.from + 1

  place = original.place
  said = original.track.captions[place.at].wording
  proof wording.text_has_its_words(said)
  input = field(said.text, min(place.offset, said.text.size))
  Passage { parts: [said], original, from: place.at, to: place.at + 1, input }
}

// Where the cursor is among the parts.
pub fn Passage.place(self) -> Place {
  require not @parts.is_empty()

  (before, after) = around_cursor(@input)
  text = before + after
  offset = tags.flowing_offset(text, before.size)
  cursor.among_parts(tags.flowing(text), @parts, Place { at: @from, offset })
}

// The input keeps a loose no-break space as it was typed, since the next letter may put it inside a
// word. Commands go by this settled text instead.
pub fn around_cursor(input: tui.Editor) -> (Text, Text) {
  spaces.settled_halves(input.before_cursor, input.after_cursor)
}

// Passes an event to the input, and returns whether that changed its text.
pub fn Passage.handle_event(edit self, event: tui.Event) -> Bool {
  before = @input.text()
  _ = match event {
    // The editor chooses the line breaks, so none can be typed.
    :key(:char('j'), :ctrl) | :key(:enter, _) => false
    :paste(text) => @input.handle_event(:paste(on_one_line(text)))
    else => @input.handle_event(event)
  }

  @input.text() != before
}

fn on_one_line(text: Str) -> Text {
  text.replace("\r\n", " ").replace("\r", " ").replace("\n", " ").replace("\t", " ")
}

// Makes it stand in for the next caption too, with `text` for them both.
pub fn Passage.take_in_next(edit self, text: Str, cursor_at: Size) {
  proved require @to < @original.track.size() and @original.track.may_rewrite(@from, @to + 1)

  @to += 1
  @input = field(text, cursor_at)
}

fn field(text: Str, cursor_at: Size) -> tui.Editor {
  var input = tui.Editor.with_text(text, [])
  input.set_cursor(cursor_at)
  input
}

// Brings the parts up to date with the input, and returns the track that shows them.
pub fn Passage.reflow(edit self, width: breaks.Width) -> Frozen<Track> {
  claim @is_applied_in(result)
  claim if breaks.can_fit(@typed(), width) { @parts.size <= 1 }
  claim if @original.track.time_spanned(@from, @to) >= length_of(@typed()) {
    every part in @parts { breaks.fits_unless_a_word_is_too_wide(part.words(), width) }
  }

  var changed = copy @original.track.value
  if Wording.of(@input.text()) is some(said) {
    @parts = changed.rewrite_to_fit(@from, @to, said, width)
  } else {
    @parts = []

    // With no caption left, there would be nowhere to type.
    if @to - @from < changed.size() { changed.remove(@from, @to) }
  }

  Frozen.of(changed)
}

// The text on each side of the cursor.
data Sides { before: Text, after: Text }

// A caption's text has no spare spaces, and its loose no-break spaces have become ordinary. This
// puts back those that `was` had beside the cursor, so that typing goes on as it would have.
pub fn Passage.keep_typed_spaces(edit self, was: tui.Editor) {
  proved require @parts.size == 1

  now = Sides { before: @input.before_cursor, after: @input.after_cursor }
  spaced = now.with_spare_space(was)

  // No word may change, so the no-break spaces stay ordinary if they'd no longer be loose.
  kept = [spaced.with_no_breaks(was), spaced].first_where(each => {
    each == now or Wording.of(each.before + each.after)?.plain == @parts[0].plain
  }) else panic("a spare space changes no word")

  if kept != now { @input = field(kept.before + kept.after, kept.before.size) }
}

fn Sides.with_spare_space(self, was: tui.Editor) -> Sides {
  (was_before, was_after) = around_cursor(was)
  lacks_space_before = was_before.ends_with(" ") and @after.is_empty()
  lacks_space_after = was_after.starts_with(" ")
    and not @after.starts_with(" ")
    and (tags.removed(@before).is_empty() or @before.ends_with(" "))
  if lacks_space_before {
    Sides { ..self, before: "{@before} " }
  } else if lacks_space_after {
    Sides { ..self, after: " {@after}" }
  } else {
    self
  }
}

fn Sides.with_no_breaks(self, was: tui.Editor) -> Sides {
  (start, gap_before) = spaces.split_trailing(@before)
  (gap_after, end) = spaces.split_leading(@after)
  Sides {
    before: start + as_typed(gap_before, spaces.split_trailing(was.before_cursor).1),
    after: as_typed(gap_after, spaces.split_leading(was.after_cursor).0) + end,
  }
}

// A gap is the spaces and tags on one side of the cursor. A split may have changed its tags.
fn as_typed(gap: Str, typed: Str) -> Str {
  is_same_gap = gap.has(' ') and tags.only(gap) == tags.only(typed)
  if is_same_gap and typed.contains(spaces.no_break) { typed } else { gap }
}

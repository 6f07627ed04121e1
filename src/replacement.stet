// Replaces a word or a phrase throughout the file.
import ./breaks { Width }
import ./caption { Caption }
import ./spaces { no_break }
import ./tags { Span }
import ./track { Track, shares_fairly }
import ./wording { Wording, is_in_letter_or_digit, length_of, words_among, words_in, words_of }

// Neither has spare spaces. `find` is only compared with a caption's plain words, while `by` goes
// into its text, and so may have tags.
pub type Replacement { find: Text, by: Text } where find.size > 0

// Returns none if there's nothing to find.
pub fn Replacement.of(find: Str, by: Str) -> Replacement? {
  sought = words_among(spaces.settled_plain(find)).join(" ")
  if sought.is_empty() { return none }
  Replacement { find: sought, by: words_among(spaces.settled(by)).join(" ") }
}

// Whether Find is at this offset, with no letter or digit on either side.
spec fn Replacement.is_match(self, plain: Str, at: Int) -> Bool {
  0 <= at <= plain.size - @find.size
    and plain.bytes[at..at + @find.size] == @find
    and not is_in_letter_or_digit(plain, at - 1)
    and not is_in_letter_or_digit(plain, at + @find.size)
}

pub spec fn Replacement.has_match(self, plain: Str) -> Bool {
  any at in 0..plain.size { @is_match(plain, at) }
}

// What the words from this offset on become, taking the matches from left to right.
spec fn Replacement.reading_from(self, plain: Str, at: Int) -> [u8] {
  decreases plain.size - at

  if not (0 <= at < plain.size) { return [] }
  if @is_match(plain, at) {
    return tags.removed(@by).bytes + @reading_from(plain, at + @find.size)
  }

  [plain[at]] + @reading_from(plain, at + 1)
}

// The words that a caption should end up with.
pub spec fn Replacement.words_for(self, said: Wording) -> List<List<u8>> {
  if @has_match(said.plain) and @by != @find {
    reading = @reading_from(said.plain, 0)
    if wording.is_text(reading) { words_in(spaces.settled_plain(reading)) } else { [] }
  } else {
    said.words()
  }
}

fn Replacement.matches_at(self, plain: Str, at: Size) -> Bool {
  require at < plain.size
  claim result == @is_match(plain, at)

  plain.bytes[at..].starts_with(@find)
    and not is_in_letter_or_digit(plain, at - 1)
    and not is_in_letter_or_digit(plain, at + @find.size)
}

// Returns where the matches are in a caption's plain words, and what a viewer should read instead.
fn Replacement.search(self, plain: Str) -> (List<Span>, Text) {
  claim result.0.is_empty() == not @has_match(plain)
  claim result.1 == @reading_from(plain, 0)

  shown = tags.removed(@by)
  var matches = List<Span>(), reading = "", copied = 0, at = 0
  while at < plain.size {
    invariant reading.bytes + plain.bytes[copied..at] + @reading_from(plain, at)
      == @reading_from(plain, 0)

    if @matches_at(plain, at) {
      matches.push(Span { from: at, to: at + @find.size })
      reading.add(plain[copied..at] + shown)
      at += @find.size
      copied = at
    } else {
      at += 1
    }
  }

  (matches, reading + plain[copied..])
}

// Returns the caption's text with the matches replaced. It keeps every tag, since one that's inside
// a match may style the words outside it.
fn Replacement.put_into(self, said: Wording, matches: [Span]) -> Text {
  (text, offsets) = (said.text, tags.plain_offsets(said.text))
  var changed = "", copied = 0
  for each in matches {
    (from, to) = (offsets[each.from], offsets[each.to - 1] + 1)
    changed.add(text[copied..from] + @by)
    copied = to

    // An erased word takes a space with it, or <i>um so</i> would be left starting with one.
    // The start or end of a word takes the no-break spaces that held it to the rest.
    if @by.is_empty() {
      match (starts_word(said.plain, each), ends_word(said.plain, each)) {
        (true, true) if text[to..].starts_with(" ") => copied += 1
        (true, true) => if changed.ends_with(" ") { _ = changed.pop() }
        (true, false) => while text[copied..].starts_with(no_break) { copied += no_break.size }
        (false, true) => while changed.ends_with(no_break) { _ = changed.pop() }
        (false, false) => {}
      }
    }

    changed.add(tags.only(text[from..to]))
  }

  changed + text[copied..]
}

fn starts_word(plain: Str, span: Span) -> Bool { span.from == 0 or plain[span.from - 1] == ' ' }

fn ends_word(plain: Str, span: Span) -> Bool { span.to == plain.size or plain[span.to] == ' ' }

// Returns what typing this text in a caption's place would make of it.
fn retyped(was: Caption, text: Str, width: Width) -> List<Frozen<Caption>> {
  spec typed = words_in(spaces.shown(text))
  claim words_of(result.map(piece => piece.wording)) == typed
  claim result.is_empty() == (typed.size == 0)
  claim result.is_empty()
    or (result[0].start == was.start
      and result[result.size - 1].end == was.end
      and shares_fairly(result))
  claim every piece in result { piece.is_locked == was.is_locked }
  claim if was.duration() >= length_of(typed) {
    every piece in result {
      breaks.fits_unless_a_word_is_too_wide(piece.wording.words(), width)
    }
  }

  said = Wording.of(text) else return []
  Caption { ..was, wording: said }.split_to_fit(width).map(piece => Frozen.of(piece))
}

// Why nothing was replaced. `makes_tag` has a caption's position.
pub type Refusal = nothing_left | makes_tag(at: Size)

pub fn Refusal.message(self) -> Text {
  match self {
    :nothing_left => "Not replaced, since that would leave no captions."
    :makes_tag(at) => "Not replaced, since words in caption {at + 1} would turn into a tag."
  }
}

// `captions` counts those that had a match, as they were before.
pub data MatchCount { matches: Size = 0, captions: Size = 0 }

pub fn MatchCount.message(self) -> Text {
  if @matches == 0 { return "No match." }
  matches = @matches.with_noun("match", "matches")
  "Replaced {matches} in {@captions.with_noun("caption", "captions")}."
}

// Returns the track with every match replaced.
pub fn Replacement.apply(self, was: Track, width: Width) -> (Track, MatchCount) {
  spec expected = was.captions.flat_map(each => @words_for(each.wording))
  claim if succeeds { result.0.words() == expected and result.0.size() > 0 }
  claim if fails :nothing_left { expected.size == 0 }
  claim if succeeds {
    result.1.captions == was.captions.count(each => @has_match(each.wording.plain))
  }

  // A caption with no match keeps its text, tags, times and lock.
  claim if succeeds {
    every each in was.captions {
      @has_match(each.wording.plain) or result.0.captions.has(each)
    }
  }

  var changed = Track.new(), count = MatchCount {}
  for at, each in was.captions {
    invariant changed.words() == was.captions[..at].flat_map(done => @words_for(done.wording))
    invariant count.captions == was.captions[..at].count(done => @has_match(done.wording.plain))
    invariant every done in was.captions[..at] {
      @has_match(done.wording.plain) or changed.captions.has(done)
    }

    (matches, reading) = @search(each.wording.plain)
    count.matches += matches.size
    if not matches.is_empty() { count.captions += 1 }

    // Putting the same words back could still move the tags among them.
    if matches.is_empty() or @by == @find {
      changed.extend([each])
    } else {
      text = @put_into(each.wording, matches)
      if words_among(spaces.shown(text)) != words_among(spaces.settled_plain(reading)) {
        fail Refusal.makes_tag(at)
      }

      changed.extend(retyped(each, text, width))
    }
  }

  if changed.size() == 0 { fail Refusal.nothing_left }
  (changed, count)
}

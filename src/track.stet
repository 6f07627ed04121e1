// All the captions of a recording. Every change to them goes through this module.
import ./breaks { Width }
import ./caption { Caption, Speed, has_fair_share, share_span }
import ./timecode { Time, last_time }
import ./wording { Wording, words_of }

// The captions are Frozen so that copies of a track share them.
pub type Track { pub readonly captions: List<Frozen<Caption>> = [] }
  // The captions are in order, and no two overlap.
  claim every later in 0..@captions.size {
    every earlier in 0..later { @captions[earlier].end <= @captions[later].start }
  }

pub fn Track.new() -> Track { Track {} }

pub fn Track.size(self) -> Size { @captions.size }

pub spec fn Track.wordings(self) -> List<Wording> { @captions.map(each => each.wording) }

// Every word of every caption, in order.
pub spec fn Track.words(self) -> List<List<u8>> { words_of(@wordings()) }

pub spec fn Track.locked(self) -> List<Frozen<Caption>> { @captions.filter(each => each.is_locked) }

pub fn Track.append(edit self, take added: Caption) {
  require @captions.is_empty() or @captions[@captions.size - 1].end <= added.start
  claim @captions.size == (old @captions).size + 1
  claim @captions[..@captions.size - 1] == old @captions
  claim @captions[@captions.size - 1].value == old added

  @captions.push(Frozen.of(added))
}

pub fn Track.extend(edit self, added: [Frozen<Caption>]) {
  claim @captions == old @captions + added

  for each in added { @append(each.value) }
}

pub fn Track.silence_before(self, at: Size) -> Time {
  require at < @captions.size
  claim if at == 0 {
    result == @captions[at].start
  } else {
    @captions[at - 1].end + result == @captions[at].start
  }

  @captions[at].start - if at > 0 { @captions[at - 1].end } else { 0 }
}

// The silence after the last caption lasts as long as a file can say, since nothing tells us where
// the recording ends.
pub fn Track.silence_after(self, at: Size) -> Time {
  require at < @captions.size
  claim @captions[at].end + result == (@captions.get(at + 1)?.start else last_time)

  (if at + 1 < @captions.size { @captions[at + 1].start } else { last_time }) - @captions[at].end
}

// Returns the positions of the captions that are too fast, in order.
pub fn Track.too_fast(self, limit: Speed) -> List<Size> {
  claim every at in 0..@captions.size { result.has(at) == @captions[at].is_too_fast(limit) }
  claim every at in result { at < @captions.size }
  claim result.is_empty() == not @captions.any(each => each.is_too_fast(limit))

  // None is listed twice, so the list's size is how many there are.
  claim every later in 0..result.size {
    every earlier in 0..later { result[earlier] < result[later] }
  }

  var found = List<Size>()
  for at, each in @captions {
    if each.is_too_fast(limit) { found.push(at) }
  }

  found
}

// A locked caption can't be joined to another, since that would change its times.
pub fn Track.may_rewrite(self, from: Size, to: Size) -> Bool {
  require from < to <= @captions.size

  to - from == 1 or @captions[from..to].all(each => not each.is_locked)
}

pub spec fn Track.time_spanned(self, from: Int, to: Int) -> Int {
  if 0 <= from < to <= @captions.size { @captions[to - 1].end - @captions[from].start } else { 0 }
}

// Whether this is `was` with other captions in place of those in from..to, which share their time.
pub spec fn Track.is_rewrite_of(self, was: Track, from: Int, to: Int) -> Bool {
  next = to + @captions.size - was.captions.size
  0 <= from < to <= was.captions.size
    and from < next
    and @captions[..from] == was.captions[..from]
    and @captions[next..] == was.captions[to..]
    and shares_time_of(@captions[from..next], was.captions[from..to])
}

pub spec fn shares_time_of(parts: [Frozen<Caption>], replaced: [Frozen<Caption>]) -> Bool {
  if parts.size == 0 or replaced.size == 0 { return false }
  (start, end) = (replaced[0].start, replaced[replaced.size - 1].end)

  // No lock is dropped or spread, and a locked caption's parts span just the time that it did.
  keeps_locks = every taken in replaced {
    (every part in parts { part.is_locked == taken.is_locked })
      and (not taken.is_locked or (taken.start == start and taken.end == end))
  }

  parts[0].start == start
    and parts[parts.size - 1].end == end
    and shares_fairly(parts)
    and keeps_locks
}

// Whether the parts have no gaps, and share their time in proportion to their text.
pub spec fn shares_fairly(parts: [Frozen<Caption>]) -> Bool {
  if parts.size == 0 { return false }
  duration = parts[parts.size - 1].end - parts[0].start
  all_text = parts.sum(part => part.wording.length)
  (every at in 1..parts.size { parts[at].start == parts[at - 1].end })
    and every part in parts { has_fair_share(part, duration, all_text) }
}

// Replaces the captions in from..to by one for each part, which share the time that those spanned.
// Returns false, and changes nothing, if a part's share would be less than a millisecond.
pub fn Track.rewrite(edit self, from: Size, to: Size, parts: [Wording]) -> Bool {
  require from < to <= @captions.size and parts.size >= 1
  proved require @may_rewrite(from, to)
  spec was = old self
  spec all_text = parts.sum(part => part.length)
  claim result == parts.all(part => was.time_spanned(from, to) * part.length >= all_text)
  claim if result {
    @is_rewrite_of(was, from, to)
      and @wordings() == was.wordings()[..from] + parts + was.wordings()[to..]
  } else {
    self == was
  }

  pieces = @merged(from, to, @captions[from].wording).divide(parts) else return false
  @put_in_place(from, to, pieces)
  true
}

// Gives the time of the captions in from..to to this text, split to fit. Returns its parts.
pub fn Track.rewrite_to_fit(
  edit self,
  from: Size,
  to: Size,
  said: Wording,
  width: Width,
) -> List<Wording> {
  proved require from < to <= @size() and @may_rewrite(from, to)
  spec was = old self
  claim result.size >= 1 and words_of(result) == said.words()
  claim if breaks.can_fit(said.words(), width) { result.size == 1 }
  claim if was.time_spanned(from, to) >= said.length {
    every part in result { breaks.fits_unless_a_word_is_too_wide(part.words(), width) }
  }

  claim @is_rewrite_of(was, from, to)
  claim @wordings() == was.wordings()[..from] + result + was.wordings()[to..]
  claim if said.words() == words_of(was.wordings()[from..to]) { @words() == was.words() } by {
    wording.same_words_in_place(was.wordings(), from, to, result)
  }

  pieces = @merged(from, to, said).split_to_fit(width)
  parts = pieces.map(piece => piece.wording)
  @put_in_place(from, to, pieces)
  parts
}

// One caption that says this, for all the time that those in from..to span.
fn Track.merged(self, from: Size, to: Size, said: Wording) -> Caption {
  proved require from < to <= @captions.size

  first = @captions[from]
  Caption {
    start: first.start,
    end: @captions[to - 1].end,
    wording: said,
    is_locked: first.is_locked,
  }
}

fn Track.put_in_place(edit self, from: Size, to: Size, pieces: [Caption]) {
  proved require from < to <= @captions.size and @may_rewrite(from, to)
  proved require share_span(
    pieces,
    @captions[from].start,
    @captions[to - 1].end,
    @captions[from].is_locked,
  )
  spec was = old self
  claim @is_rewrite_of(was, from, to)
  claim @wordings()
    == was.wordings()[..from] + pieces.map(piece => piece.wording) + was.wordings()[to..]

  @captions.replace_range(from, to, pieces.map(piece => Frozen.of(piece)))
  spec added = @captions[from..from + pieces.size]
  prove added.map(each => each.wording.length) == pieces.map(piece => piece.wording.length)
  prove shares_time_of(added, was.captions[from..to])
}

// Removes the captions in from..to, whose time becomes silence.
pub fn Track.remove(edit self, from: Size, to: Size) {
  require from <= to <= @captions.size
  claim @captions == (old @captions)[..from] + (old @captions)[to..]

  @captions.remove_range(from, to)
}

pub fn Track.set_locked(edit self, at: Size, is_locked: Bool) {
  require at < @captions.size
  spec was = old @captions
  claim @captions.size == was.size
  claim @captions[at].is_locked == is_locked
  claim @captions[at].start == was[at].start
    and @captions[at].end == was[at].end
    and @captions[at].wording == was[at].wording
  claim every other in 0..was.size { other == at or @captions[other] == was[other] }

  @captions[at] = Frozen.of(Caption { ..@captions[at].value, is_locked })
}

// The milliseconds that a caption can gain at its start and at its end. If `moves_neighbors` is
// set, the caption on that side slides by as much, into the silence beyond it.
pub data Loan { before: Time, after: Time, moves_neighbors: Bool }

// Whether there's a caption at this position, and it isn't locked.
spec fn Track.may_move(self, at: Int) -> Bool {
  0 <= at < @captions.size and not @captions[at].is_locked
}

// Returns the time that `borrow` would take, or none if it would do nothing.
//
// Moving a neighbor takes it away from its speech. So that's a separate loan, which is only made
// once the caption's own silences are used up. Time after comes first, since a caption that lingers
// is less distracting than one that comes early.
pub fn Track.loan_for(self, at: Size, limit: Speed) -> Loan? {
  require at < @captions.size
  claim if result is some(loan) { loan.before + loan.after > 0 }

  if @captions[at].is_locked { return none }
  var room_before = @silence_before(at), room_after = @silence_after(at)
  moves_neighbors = room_before == 0 and room_after == 0
  if moves_neighbors {
    if at > 0 and not @captions[at - 1].is_locked { room_before = @silence_before(at - 1) }
    if at + 1 < @captions.size and not @captions[at + 1].is_locked {
      room_after = @silence_after(at + 1)
    }
  }

  needed = @captions[at].shortfall(limit)
  after = min(needed, room_after)
  before = min(needed - after, room_before)
  if before + after == 0 { none } else { Loan { before, after, moves_neighbors } }
}

// Lengthens a caption that's too fast, as `loan_for` says.
pub fn Track.borrow(edit self, at: Size, limit: Speed) {
  require at < @captions.size
  spec was = old @captions
  claim @captions.size == was.size

  // It does just what the loan showed.
  claim if (old self).loan_for(at, limit) is some(loan) {
    @captions[at].start == was[at].start - loan.before
      and @captions[at].end == was[at].end + loan.after
      and loan.moves_neighbors == (old @silence_before(at) + old @silence_after(at) == 0)
  } else {
    @captions == was
  }

  // A locked caption never moves, and nor does any but this one and its two neighbors.
  claim every other in 0..was.size {
    if was[other].is_locked or other < at - 1 or other > at + 1 { @captions[other] == was[other] }
  }

  // No caption loses time, words or its lock, so none gets harder to read.
  claim every other in 0..was.size {
    @captions[other].wording == was[other].wording
      and @captions[other].is_locked == was[other].is_locked
      and (other == at or @captions[other].duration() == was[other].duration())
  }

  claim @captions[at].start <= was[at].start and was[at].end <= @captions[at].end

  // It takes no more than it needs.
  claim @captions[at].duration() <= was[at].duration() + was[at].shortfall(limit)

  // If it has any silence beside it, it leaves its neighbors alone, and takes enough or all there
  // is.
  claim if not was[at].is_locked and old @silence_before(at) + old @silence_after(at) > 0 {
    (every other in 0..was.size { other == at or @captions[other] == was[other] })
      and (not @captions[at].is_too_fast(limit) or @silence_before(at) + @silence_after(at) == 0)
  }

  // If it has none, each neighbor slides exactly as far as the caption grows on that side. It takes
  // enough, or all the silence beyond the neighbors that may move.
  claim if old @silence_before(at) + old @silence_after(at) == 0 {
    @silence_before(at) + @silence_after(at) == 0
      and (was[at].is_locked
        or not @captions[at].is_too_fast(limit)
        or (not @may_move(at - 1) or @silence_before(at - 1) == 0)
          and (not @may_move(at + 1) or @silence_after(at + 1) == 0))
  }

  // It only starts earlier once the time after it has run out.
  claim if @captions[at].start < was[at].start {
    @silence_after(at) == 0
      and (old @silence_before(at) > 0 or not @may_move(at + 1) or @silence_after(at + 1) == 0)
  }

  loan = @loan_for(at, limit) else return
  if loan.moves_neighbors and loan.before > 0 {
    @captions[at - 1] = moved(@captions[at - 1], -loan.before, -loan.before)
  }

  if loan.moves_neighbors and loan.after > 0 {
    @captions[at + 1] = moved(@captions[at + 1], loan.after, loan.after)
  }

  @captions[at] = moved(@captions[at], -loan.before, loan.after)
}

fn moved(was: Caption, start_by: Int, end_by: Int) -> Frozen<Caption> {
  Frozen.of(Caption { ..was, start: was.start + start_by, end: was.end + end_by })
}

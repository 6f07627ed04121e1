// Gives more time to the captions that are too fast, from silences and from their neighbors.
import ./breaks { Width }
import ./caption { Caption, Speed }
import ./limits { Limits }
import ./timecode { Time, last_time }
import ./track { Track }
import ./wording { words_of }

// The most milliseconds that a start or an end may move.
const longest_move = 500

// A push doesn't shorten a caption to fewer milliseconds than this, however little it says.
const shortest_stay = 1000

// A caption's times as they're worked on. It takes `needed` milliseconds to read.
type Slot { was: Frozen<Caption>, needed: Int, start: Time, end: Time }
  claim @start < @end and @end - @start >= min(@needed, @was.end - @was.start)
  claim (@start - @was.start).abs() <= longest_move and (@end - @was.end).abs() <= longest_move
  claim if @was.is_locked { @start == @was.start and @end == @was.end }

fn Slot.new(was: Frozen<Caption>, limit: Speed) -> Slot {
  Slot { was, needed: was.reading_time(limit), start: was.start, end: was.end }
}

// How far each edge may get from where it was.
fn Slot.leeway(self) -> Int {
  if @was.is_locked { 0 } else { longest_move }
}

fn Slot.shortfall(self) -> Int { max(@needed - (@end - @start), 0) }

// The duration that it keeps when it's pushed. A push never changes this.
fn Slot.reserve(self) -> Int { min(max(@needed, shortest_stay), @end - @start) }

// Gains what it needs, or else all that it can between these times, first at its end.
fn Slot.grow(edit self, earliest: Time, latest: Time) {
  proved require earliest <= @start and @end <= latest

  @end = min(@end + @shortfall(), min(latest, @was.end + @leeway()))
  @start = max(@start - @shortfall(), max(earliest, @was.start - @leeway()))
}

// How far its start can be pushed, if its end can't pass `latest`.
fn Slot.latest_start(self, latest: Time) -> Time {
  min(@was.start + @leeway(), min(latest, @was.end + @leeway()) - @reserve())
}

// How far its end can be pushed, if its start can't pass `earliest`.
fn Slot.earliest_end(self, earliest: Time) -> Time {
  max(@was.end - @leeway(), max(earliest, @was.start - @leeway()) + @reserve())
}

fn Slot.push_start(edit self, to: Time) {
  proved require to <= @latest_start(last_time)

  if to > @start { (@start, @end) = (to, max(@end, to + @reserve())) }
}

fn Slot.push_end(edit self, to: Time) {
  proved require to >= @earliest_end(0)

  if to < @end { (@start, @end) = (min(@start, to - @reserve()), to) }
}

spec fn are_in_order(slots: [Slot]) -> Bool {
  every at in 1..slots.size { slots[at - 1].end <= slots[at].start }
}

spec fn are_same_captions(slots: [Slot], others: [Slot]) -> Bool {
  slots.size == others.size and every at, slot in slots {
    slot.was == others[at].was and slot.needed == others[at].needed
  }
}

// The first pass.
fn take_silences(edit slots: [Slot]) {
  proved require are_in_order(slots)
  claim are_in_order(slots) and are_same_captions(slots, old slots)

  for at in 0..slots.size {
    earliest = if at > 0 { slots[at - 1].end } else { 0 }
    latest = if at + 1 < slots.size { slots[at + 1].start } else { last_time }
    slots[at].grow(earliest, latest)
  }
}

// The second pass. Following each push to its end would take quadratic time. But how far a caption
// can be pushed doesn't depend on how far it has been, so each is pushed just once from each side.
fn push_neighbors(edit slots: [Slot]) {
  proved require are_in_order(slots)
  claim are_in_order(slots) and are_same_captions(slots, old slots)

  var latest_ends = List<Time>.filled(slots.size, last_time)
  for at in reverse 1..slots.size {
    invariant every each in 0..slots.size { slots[each].end <= latest_ends[each] }
    invariant every later in at..slots.size {
      latest_ends[later - 1] == slots[later].latest_start(latest_ends[later])
    }

    latest_ends[at - 1] = slots[at].latest_start(latest_ends[at])
  }

  var earliest_starts: List<Time> = [0]
  for at in 0..slots.size {
    invariant at == 0 or earliest_starts[at] <= slots[at - 1].end <= latest_ends[at - 1]
    invariant earliest_starts[0] == 0 and every done in 0..at {
      earliest_starts[done] <= slots[done].start
        and earliest_starts[done + 1] == slots[done].earliest_end(earliest_starts[done])
    }

    if at > 0 { slots[at].push_start(slots[at - 1].end) }
    slots[at].grow(earliest_starts[at], latest_ends[at])
    earliest_starts.push(slots[at].earliest_end(earliest_starts[at]))
  }

  for at in reverse 1..slots.size {
    invariant every each in 0..slots.size { earliest_starts[each] <= slots[each].start }
    invariant every later in at..slots.size { slots[later - 1].end <= slots[later].start }

    slots[at - 1].push_end(slots[at].start)
  }
}

// Whether only a caption's times have changed, by half a second at most, and not at all if it's
// locked. It's readable, or else has at least the time that it had.
spec fn is_retimed(now: Caption, was: Caption, limit: Int) -> Bool {
  now.wording == was.wording
    and now.is_locked == was.is_locked
    and (not was.is_locked or now == was)
    and (now.start - was.start).abs() <= 500
    and (now.end - was.end).abs() <= 500
    and (now.wording.length * 1000 <= limit * (now.end - now.start)
      or now.end - now.start >= was.end - was.start)
}

// Returns the same captions with new times.
fn with_new_times(was: Track, limit: Speed) -> Track {
  claim result.size() == was.size()
  claim every at, now in result.captions { is_retimed(now, was.captions[at], limit) }

  var slots = was.captions.map(each => Slot(each, limit))
  take_silences(edit slots)
  push_neighbors(edit slots)

  var changed = Track.new()
  for at, slot in slots {
    invariant changed.size() == at
    invariant every done, now in changed.captions {
      now.value
        == Caption { ..slots[done].was.value, start: slots[done].start, end: slots[done].end }
    }

    changed.append(Caption { ..slot.was.value, start: slot.start, end: slot.end })
  }

  changed
}

// Returns the track with more time for the captions that are too fast.
pub fn retime(was: Track, limits: Limits) -> Track {
  claim result.words() == was.words() and result.locked() == was.locked()
  spec all_fit = every each in was.captions { breaks.can_fit(each.wording.words(), limits.width) }
  claim if all_fit {
    result.size() == was.size()
      and every at, now in result.captions { is_retimed(now, was.captions[at], limits.speed) }
  }

  timed = with_new_times(was, limits.speed)
  var changed = Track.new()
  for at, each in timed.captions {
    invariant changed.words() == words_of(was.wordings()[..at])
    invariant if all_fit { changed.captions == timed.captions[..at] }

    pieces = split_if_no_faster(was.captions[at], each, limits.width).map(piece => Frozen.of(piece))
    spec before = changed
    prove words_of(pieces.map(piece => piece.wording)) == was.captions[at].wording.words()
    prove pieces.filter(piece => piece.is_locked)
      == if was.captions[at].is_locked { [was.captions[at]] } else { [] }
    changed.extend(pieces)
    prove changed.wordings() == before.wordings() + pieces.map(piece => piece.wording)
  }

  changed
}

// A caption that was too brief to split may now have the time. Opening the saved file would split
// it, so it's split here, or what's saved wouldn't be what comes back.
fn split_if_no_faster(was: Caption, now: Caption, width: Width) -> List<Caption> {
  proved require now.wording == was.wording and now.is_locked == was.is_locked
  claim result.size >= 1 and words_of(result.map(piece => piece.wording)) == was.wording.words()
  claim every piece in result { piece.is_locked == was.is_locked }
  claim if now == was or breaks.can_fit(was.wording.words(), width) { result == [now] }

  // Whatever it becomes strays no further than its new times did, and no part is faster than it
  // was.
  spec furthest = max((now.start - was.start).abs(), (now.end - was.end).abs())
  claim (result[0].start - was.start).abs() <= furthest
  claim (result[result.size - 1].end - was.end).abs() <= furthest
  claim result == [now] or every piece in result {
    piece.wording.length * (was.end - was.start) <= was.wording.length * (piece.end - piece.start)
  }

  if now.duration() <= was.duration() { return [now] }
  pieces = now.split_to_fit(width)
  if pieces.all(piece => not piece.is_faster_than(was)) { return pieces }

  // It gained so little that rounding would outweigh that, so it gives the time up.
  start = was.start.clamp(now.start, now.end - was.duration())
  [Caption { ..was, start, end: start + was.duration() }]
}

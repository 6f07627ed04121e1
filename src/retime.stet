// Gives more time to the captions that are too fast, from silences and from their neighbors.
import ./breaks { Width }
import ./caption { Caption, Speed }
import ./limits { Limits }
import ./timecode { Time, last_time }
import ./track { Track }

// The most milliseconds that a start or an end may move.
const longest_move = 500

// A push doesn't shorten a caption to fewer milliseconds than this, however little it says.
const shortest_stay = 1000

// A caption's times as they're worked on. It takes `needed` milliseconds to read.
type Slot { was: Frozen<Caption>, needed: Int, start: Time, end: Time }

fn Slot.new(was: Frozen<Caption>, limit: Speed) -> Slot {
  Slot { was, needed: was.reading_time(limit), start: was.start, end: was.end }
}

// How far each edge may get from where it was.
fn Slot.leeway(self) -> Int {
  if @was.is_locked { 0 } else { longest_move }
}

fn Slot.shortfall(self) -> Int { max(@needed - (@end - @start), 0) }

// The duration that it keeps when it's pushed. A push never changes this.
fn Slot.reserve(self) -> Int { min(max(@needed, shortest_stay), @end - @start) }

// Gains what it needs, or else all that it can between these times, first at its end.
fn Slot.grow(edit self, earliest: Time, latest: Time) {
  @end = min(@end + @shortfall(), min(latest, @was.end + @leeway()))
  @start = max(@start - @shortfall(), max(earliest, @was.start - @leeway()))
}

// How far its start can be pushed, if its end can't pass `latest`.
fn Slot.latest_start(self, latest: Time) -> Time {
  min(@was.start + @leeway(), min(latest, @was.end + @leeway()) - @reserve())
}

// How far its end can be pushed, if its start can't pass `earliest`.
fn Slot.earliest_end(self, earliest: Time) -> Time {
  max(@was.end - @leeway(), max(earliest, @was.start - @leeway()) + @reserve())
}

fn Slot.push_start(edit self, to: Time) {
  if to > @start { (@start, @end) = (to, max(@end, to + @reserve())) }
}

fn Slot.push_end(edit self, to: Time) {
  if to < @end { (@start, @end) = (min(@start, to - @reserve()), to) }
}

// The first pass.
fn take_silences(edit slots: [Slot]) {
  for at in 0..slots.size {
    earliest = if at > 0 { slots[at - 1].end } else { 0 }
    latest = if at + 1 < slots.size { slots[at + 1].start } else { last_time }
    slots[at].grow(earliest, latest)
  }
}

// The second pass. Following each push to its end would take quadratic time. But how far a caption
// can be pushed doesn't depend on how far it has been, so each is pushed just once from each side.
fn push_neighbors(edit slots: [Slot]) {
  var latest_ends = List<Time>.filled(slots.size, last_time)
  for at in reverse 1..slots.size {
    latest_ends[at - 1] = slots[at].latest_start(latest_ends[at])
  }

  var earliest: Time = 0
  for at in 0..slots.size {
    if at > 0 { slots[at].push_start(slots[at - 1].end) }
    slots[at].grow(earliest, latest_ends[at])
    earliest = slots[at].earliest_end(earliest)
  }

  for at in reverse 1..slots.size { slots[at - 1].push_end(slots[at].start) }
}

// Returns the same captions with new times.
fn with_new_times(was: Track, limit: Speed) -> Track {
  var slots = was.captions.map(each => Slot(each, limit))
  take_silences(edit slots)
  push_neighbors(edit slots)

  var changed = Track.new()
  for slot in slots {
    changed.append(Caption { ..slot.was.value, start: slot.start, end: slot.end })
  }

  changed
}

// Returns the track with more time for the captions that are too fast.
pub fn retime(was: Track, limits: Limits) -> Track {
  var changed = Track.new()
  for at, each in with_new_times(was, limits.speed).captions {
    for piece in split_to_fit(was.captions[at], each, limits.width) { changed.append(piece) }
  }

  changed
}

// A caption that was too brief to split may now have the time. Opening the saved file would split
// it, so it's split here, or what's saved wouldn't be what comes back.
fn split_to_fit(was: Caption, now: Caption, width: Width) -> List<Caption> {
  if now.duration() <= was.duration() { return [now] }
  pieces = now.divide(breaks.parts(now.wording, width)) else return [now]
  if pieces.all(piece => not piece.is_faster_than(was)) { return pieces }

  // It gained so little that rounding would outweigh that, so it gives the time up.
  start = was.start.clamp(now.start, now.end - was.duration())
  [Caption { ..was, start, end: start + was.duration() }]
}

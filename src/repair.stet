// Turns the cues of a rough file into a track.
import ./breaks { Width }
import ./caption { Caption }
import ./spaces
import ./srt { Cue }
import ./timecode { Time, last_time }
import ./track { Track }
import ./wording { Wording }

// What had to be changed, and in how many cues, so that the user can be told.
pub data Repairs { is_reordered: Bool = false, blank: Size = 0, retimed: Size = 0, split: Size = 0 }

// The cues that start at this time can't be joined, since some of their words would become a tag.
pub data Unjoinable { start: Time }

// Drops the blank cues, sorts the rest, joins those that start together, and ends each no later
// than the next one starts. One that takes no time gets a millisecond, and so shows as too fast.
// One that needs more than two lines is split.
pub fn to_track(cues: [Cue], width: Width) -> (Track, Repairs) {
  as_given = cues.filter(cue => not spaces.shown(cue.text).is_blank())
  spoken = as_given.sorted_by(cue => start_of(cue))
  var repairs = Repairs { is_reordered: spoken != as_given, blank: cues.size - spoken.size }
  var repaired = Track.new()
  groups = spoken.chunks_by(cue => start_of(cue)).list()
  for at, group in groups {
    start = start_of(group[0])
    next_start = if groups.get(at + 1) is some(next) { start_of(next[0]) } else { last_time }
    var end = start + 1
    for cue in group { end = max(end, min(cue.end, next_start)) }

    texts = group.map(cue => Wording.of(cue.text) else panic("it isn't blank"))
    whole = Caption { start, end, wording: wording.joined(texts) else fail Unjoinable { start } }
    pieces = whole.split_to_fit(width)
    for piece in pieces { repaired.append(piece) }

    if pieces.size > 1 { repairs.split += 1 }
    is_unchanged = group is [only] and only.start == start and only.end == end
    if not is_unchanged { repairs.retimed += group.size }
  }

  (repaired, repairs)
}

// A caption needs a millisecond, so it can't start at the very last one.
fn start_of(cue: Cue) -> Time { min(cue.start, last_time - 1) }

// Returns "" if nothing was repaired.
pub fn Repairs.summary(self) -> Text {
  var done = List<Text>()
  if @is_reordered { done.push("sorted (out of order)") }
  if @retimed > 0 {
    done.push("retimed {@retimed.with_commas()} (overlapping or instant)")
  }

  if @split > 0 { done.push("split {@split.with_commas()} (too long)") }
  if @blank > 0 { done.push("dropped {@blank.with_commas()} (blank)") }
  if done.is_empty() { "" } else { "On opening: {done.join(", ")}." }
}

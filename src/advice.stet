// Says how the current caption reads, and what borrowing would do before the user asks for it.
import ./caption { Caption }
import ./editor { Editor }
import ./timecode { in_seconds }
import ./track { Loan }

pub fn about(editor: Editor) -> Text {
  at = editor.current() else return ""
  shown = editor.track.captions[at]
  limit = editor.limits.speed
  if not shown.is_too_fast(limit) {
    length = shown.wording.length.with_noun("character", "characters")
    return "{length} in {in_seconds(shown.duration())}: {shown.speed_text()} cps."
  }

  if editor.track.offer(at, limit) is some(loan) {
    longer = Caption {
      ..shown.value,
      start: shown.start - loan.before,
      end: shown.end + loan.after,
    }

    return "^T {action(loan, at + 1)}: {longer.speed_text()} cps."
  }

  excess = shown.wording.length - limit * shown.duration() / 1000
  reason = if shown.is_locked { "locked" } else { "no time to borrow" }
  "Too fast, and {reason}. Cut {excess.with_noun("character", "characters")}."
}

fn action(loan: Loan, number: Int) -> Text {
  (before, after) = (in_seconds(loan.before), in_seconds(loan.after))
  var sides = List<Text>()
  if loan.moves_neighbors {
    if loan.before > 0 { sides.push("#{number - 1} earlier by {before}") }
    if loan.after > 0 { sides.push("#{number + 1} later by {after}") }
    "moves {sides.join(" and ")}"
  } else {
    if loan.before > 0 { sides.push("{before} before") }
    if loan.after > 0 { sides.push("{after} after") }
    "borrows silence, {sides.join(" and ")}"
  }
}

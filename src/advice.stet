// Says how the current caption reads, and what borrowing would do before the user asks for it.
import ./caption { Caption }
import ./editor { Editor }
import ./timecode { in_seconds }
import ./track { Loan }

pub fn about(editor: Editor) -> Text {
  at = editor.current() else return ""
  caption = editor.track.captions[at]
  limit = editor.limits.speed
  if not caption.is_too_fast(limit) {
    length = caption.wording.length.with_noun("character", "characters")
    return "{length} in {in_seconds(caption.duration())}: {caption.speed_text()} cps."
  }

  if editor.track.loan_for(at, limit) is some(loan) {
    longer = Caption {
      ..caption.value,
      start: caption.start - loan.before,
      end: caption.end + loan.after,
    }

    return "^T {action(loan, at + 1)}: {longer.speed_text()} cps."
  }

  excess = caption.wording.length - limit * caption.duration() / 1000
  reason = if caption.is_locked { "locked" } else { "no time to borrow" }
  "Too fast, and {reason}. Cut {excess.with_noun("character", "characters")}."
}

fn action(loan: Loan, number: Int) -> Text {
  (before, after) = (in_seconds(loan.before), in_seconds(loan.after))
  var sides = List<Text>()
  if loan.moves_neighbors {
    if loan.before > 0 { sides.push("#{number - 1} earlier by {before}") }
    if loan.after > 0 { sides.push("#{number + 1} later by {after}") }
    "moves {sides.join(" and ")}"
  } else {
    if loan.before > 0 { sides.push("{before} before") }
    if loan.after > 0 { sides.push("{after} after") }
    "borrows silence, {sides.join(" and ")}"
  }
}

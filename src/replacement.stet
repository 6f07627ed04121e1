// Replaces a word or a phrase throughout the file.
import ./tags { Span }
import ./wording { is_in_letter_or_digit, words_among }

// Neither has spare spaces. `find` is only compared with a caption's plain words, while `by` goes
// into its text, and so may have tags.
pub type Replacement { find: Text, by: Text } where find.size > 0

// Returns none if there's nothing to find.
pub fn Replacement.of(find: Str, by: Str) -> Replacement? {
  sought = words_among(find).join(" ")
  if sought.is_empty() { return none }
  Replacement { find: sought, by: words_among(by).join(" ") }
}

fn Replacement.matches_at(self, plain: Str, at: Size) -> Bool {
  plain.bytes[at..].starts_with(@find)
    and not is_in_letter_or_digit(plain, at - 1)
    and not is_in_letter_or_digit(plain, at + @find.size)
}

// Returns where the matches are in a caption's plain words, and what a viewer should read instead.
fn Replacement.search(self, plain: Str) -> (List<Span>, Text) {
  shown = tags.removed(@by)
  var matches = List<Span>(), reading = "", copied = 0, at = 0
  while at < plain.size {
    if @matches_at(plain, at) {
      matches.push(Span { from: at, to: at + @find.size })
      reading.add(plain[copied..at] + shown)
      at += @find.size
      copied = at
    } else {
      at += 1
    }
  }

  (matches, reading + plain[copied..])
}

import ./helpers { words }

fn texts_of_lines(said: Wording, width: Width) -> List<Text> {
  lines(said, width).map(line => line.text)
}

fn broken(text: Str, width: Width = 42) -> Text { texts_of_lines(words(text), width).join(" / ") }

test "a text that fits stays on one line" {
  expect broken("One, two.", 9) == "One, two."
  expect broken("One, two.", 8) == "One, / two."
  expect broken("e\u{301}te\u{301} ici", 7) == "e\u{301}te\u{301} ici"
}

test "punctuation wins over even lines" {
  expect broken("That is all. Now we can turn to the second law")
    == "That is all. / Now we can turn to the second law"
  expect broken("When the moon rises over the bay, the tide turns")
    == "When the moon rises over the bay, / the tide turns"
  expect broken("He said \"stop.\" Then everyone left the big room")
    == "He said \"stop.\" / Then everyone left the big room"
}

test "punctuation that's far from the middle doesn't" {
  expect broken("So, every single planet moves around its star")
    == "So, every single planet / moves around its star"
}

test "a line starts with a conjunction, and doesn't end in an article or a title" {
  expect broken("The water rises very slowly because gravity pulls")
    == "The water rises very slowly / because gravity pulls"
  expect broken("Everyone there saw the enormous waves coming")
    == "Everyone there saw / the enormous waves coming"
  expect broken("Please now welcome Dr. Okafor back here again")
    == "Please now welcome / Dr. Okafor back here again"
}

test "each speaker's dash starts a line" {
  expect broken("- Is that really always true? - Yes, nearly always.")
    == "- Is that really always true? / - Yes, nearly always."
}

test "a word that's wider than a line is kept whole, and doesn't fit" {
  expect broken("electromagnetism", 10) == "electromagnetism"
  expect broken("on electromagnetism", 10) == "on / electromagnetism"
  expect not fits(words("on electromagnetism"), 10)
}

test "an accent with no letter under it is counted the same wherever the line breaks" {
  stray = words("ab. \u{301}c def")
  expect fits(stray, 5) == (words("ab. \u{301}c").length <= 5)
  expect stray.length == 10 and fits(stray, 6)
}

type SmallWidth = Int where 1 <= it <= 30

const vocabulary = ["a", "the", "tide,", "moon.", "and", "gravitational", "I", "—", "rises"]

fn sentence(first: u8, rest: [u8]) -> Text {
  ([first] + rest).map(pick => vocabulary[Int(pick) % vocabulary.size]).join(" ")
}

// Tries every space.
fn can_fit(text: Str, width: Int) -> Bool {
  chars = text.char_list()
  if chars.size <= width { return true }
  for at, char in chars {
    if char == ' ' and at <= width and chars.size - at - 1 <= width { return true }
  }

  false
}

test "the lines have every word, and fit whenever some break would" (
  first: u8,
  rest: List<u8>,
  width: SmallWidth,
) {
  text = sentence(first, rest)
  chosen = texts_of_lines(words(text), width)
  expect chosen.join(" ") == text
  expect chosen.all(line => line.char_count() <= width) == can_fit(text, width)
  expect fits(words(text), width) == can_fit(text, width)
}

fn split(text: Str, width: Width = 42) -> List<Text> {
  parts(words(text), width).map(part => part.text)
}

test "a long text is split at the end of a sentence" {
  first = "The moon pulls on the water."
  second = "It pulls on the rock too, but the rock moves a great deal less."
  expect split("{first} {second}") == [first, second]
}

test "a word or two isn't left in a caption alone" {
  expect split(
    "Yes. The moon pulls on all the water there is, and it pulls on all the rock there is too"
  )
    == [
      "Yes. The moon pulls on all the water there is,",
      "and it pulls on all the rock there is too",
    ]
}

test "a word that's too wide gets a line to itself" {
  expect split("on electromagnetism", 10) == ["on electromagnetism"]
  expect split("First, electromagnetism again", 10) == ["First,", "electromagnetism again"]
}

test "the parts have every word, and each fits and wouldn't be split again" (
  first: u8,
  rest: List<u8>,
  width: SmallWidth,
) {
  text = sentence(first, rest)
  found = split(text, width)
  expect found.join(" ") == text
  if can_fit(text, width) { expect found == [text] }
  for part in found {
    expect split(part, width) == [part]
    for line in texts_of_lines(words(part), width) {
      expect line.char_count() <= width or not line.has(' ')
    }
  }
}

test "any text keeps its words" (text: Text, width: SmallWidth) {
  said = Wording.of(text) else return
  expect parts(said, width).flat_map(part => texts_of_lines(part, width)).join(" ") == said.text
}

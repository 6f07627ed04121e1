import ./helpers { caption_of, words }

test "a caption at the limit isn't too fast, and one a millisecond shorter is" {
  at_limit = caption_of(0, 1000, "seventeen letters")
  expect not at_limit.is_too_fast(17) and at_limit.speed_text() == "17.0"
  over = caption_of(0, 999, "seventeen letters")
  expect over.is_too_fast(17) and over.shortfall(17) == 1 and over.speed_text() == "17.1"
}

fn divided(start: Int, end: Int, parts: [Str]) -> List<(Int, Int)>? {
  pieces = try caption_of(start, end, "old").divide(parts.map(part => words(part)))
  pieces.map(piece => (Int(piece.start), Int(piece.end)))
}

test "time is shared in proportion to the text, and no millisecond is lost" {
  expect divided(1000, 5000, ["a", "bcd"]) == [(1000, 2000), (2000, 5000)]
  expect divided(0, 100, ["a", "b", "c"]) == [(0, 33), (33, 66), (66, 100)]
  expect divided(7, 9, ["a", "b"]) == [(7, 8), (8, 9)]
}

test "a part can't get less than a millisecond" {
  expect divided(7, 8, ["a", "b"]) is none
  expect divided(7, 8, ["all of it"]) == [(7, 8)]
}

test "a caption is split to fit, unless a part would get less than a millisecond" {
  texts = [1000, 1].map(end => {
    caption_of(0, end, "One two. And on we go again")
      .split_to_fit(12)
      .map(each => each.wording.text)
  })

  expect texts == [["One two.", "And on we go again"], ["One two. And on we go again"]]
}

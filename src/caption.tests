import ./helpers { caption_of }

test "a caption at the limit isn't too fast, and one a millisecond shorter is" {
  at_limit = caption_of(0, 1000, "seventeen letters")
  expect not at_limit.is_too_fast(17) and at_limit.speed_text() == "17.0"
  over = caption_of(0, 999, "seventeen letters")
  expect over.is_too_fast(17) and over.shortfall(17) == 1 and over.speed_text() == "17.1"
}

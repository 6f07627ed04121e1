import ./helpers { track_of }

test "only the captions that are too fast are listed, in order" {
  listed = track_of([(0, 99, "a"), (100, 200, "b"), (61_000, 61_100, "\x1b[2J")])
  expect lines(listed, 10) == [
    "2 captions are still too fast (over 10 cps):",
    "    1  00:00:00,000  10.2 cps  a",
    "    3  00:01:01,000  40.0 cps  \u{fffd}[2J",
  ]
  expect lines(listed, 40) == ["No caption is too fast (over 40 cps)."]
}

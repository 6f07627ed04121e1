import ./helpers { rows_of, track_of, words }

test "a rewrite splits or joins, and leaves the other captions alone" {
  var edited = track_of([(0, 10, "a"), (10, 50, "b cde"), (60, 70, "f")])
  expect edited.rewrite(1, 2, [words("b"), words("cde")])
  expect rows_of(edited) == [(0, 10, "a"), (10, 20, "b"), (20, 50, "cde"), (60, 70, "f")]
  expect edited.rewrite(2, 4, [words("cde f")])
  expect rows_of(edited) == [(0, 10, "a"), (10, 20, "b"), (20, 70, "cde f")]
}

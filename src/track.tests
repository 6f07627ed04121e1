import ./helpers { rows_of, track_of, words }

test "a rewrite splits or joins, and leaves the other captions alone" {
  var edited = track_of([(0, 10, "a"), (10, 50, "b cde"), (60, 70, "f")])
  expect edited.rewrite(1, 2, [words("b"), words("cde")])
  expect rows_of(edited) == [(0, 10, "a"), (10, 20, "b"), (20, 50, "cde"), (60, 70, "f")]
  expect edited.rewrite(2, 4, [words("cde f")])
  expect rows_of(edited) == [(0, 10, "a"), (10, 20, "b"), (20, 70, "cde f")]
}

test "a locked caption can only be rewritten alone" {
  var edited = track_of([(0, 10, "a"), (10, 20, "b"), (20, 30, "c"), (30, 40, "d")])
  edited.set_locked(1, true)
  expect edited.may_rewrite(1, 2) and edited.may_rewrite(2, 4)
  expect not edited.may_rewrite(0, each(2, 3)) and not edited.may_rewrite(1, 3)
}

// At 10 characters a second, the middle caption needs 1,000 ms, and has 400.
fn crowded(silences: [Int; 4]) -> Track {
  first = silences[0]
  second = first + 500 + silences[1]
  third = second + 400 + silences[2]
  fourth = third + 500 + silences[3]
  track_of([
    (first, first + 500, "a"),
    (second, second + 400, "ten chars."),
    (third, third + 500, "c"),
    (fourth, fourth + 500, "d"),
  ])
}

fn after_borrowing(take edited: Track) -> Track {
  edited.borrow(1, 10)
  edited
}

fn times(track: Track) -> List<(Int, Int)> { rows_of(track)[..3].map(row => (row.0, row.1)) }

test "it borrows just enough, from after and then from before" {
  expect times(after_borrowing(crowded([0, 900, 900, 0]))) == [(0, 500), (1400, 2400), (2700, 3200)]
  expect times(after_borrowing(crowded([0, 900, 200, 0]))) == [(0, 500), (1000, 2000), (2000, 2500)]
}

test "neighbors move only for a second loan" {
  once = after_borrowing(crowded([1000, 100, 100, 150]))
  expect times(once) == [(1000, 1500), (1500, 2100), (2100, 2600)]
  expect once.loan_for(1, 10) == Loan { before: 250, after: 150, moves_neighbors: true }
  twice = after_borrowing(once)
  expect times(twice) == [(750, 1250), (1250, 2250), (2250, 2750)] and twice.loan_for(1, 10) is none
}

test "a locked neighbor stays, and the other one gives way" {
  var edited = crowded([1000, 0, 0, 1000])
  edited.set_locked(2, true)
  expect times(after_borrowing(edited)) == [(400, 900), (900, 1900), (1900, 2400)]
  edited.set_locked(0, true)
  expect edited.loan_for(1, 10) is none
}

test "a locked caption doesn't borrow" {
  var edited = crowded([0, 900, 900, 0])
  edited.set_locked(1, true)
  expect edited.loan_for(1, 10) is none and after_borrowing(edited) == edited
}

test "borrowing stops at the first and last times there are" {
  var edited = track_of([
    (5, 10, "ten chars."),
    (10, last_time - 15, "b"),
    (last_time - 15, last_time - 5, "ten chars."),
  ])
  edited.borrow(0, 10)
  edited.borrow(2, 10)
  expect times(edited) == [(0, 10), (10, last_time - 15), (last_time - 15, last_time)]
  expect edited.loan_for(each(0, 2), 10) is none
}

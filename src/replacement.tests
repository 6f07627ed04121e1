fn replacing(find: Str, by: Str) -> Replacement {
  Replacement.of(find, by) else panic("there's nothing to find")
}

// How many matches there are, and what the words become.
fn searched(plain: Str, find: Str, by: Str = "X") -> (Int, Text) {
  (matches, reading) = replacing(find, by).search(plain)
  (matches.size, reading)
}

test "a match has the same case, and no letter or digit beside it" {
  expect searched("i think i'm right, isn't it?", "i", "I") == (2, "I think I'm right, isn't it?")
  expect searched("The café has 12 tables.", each("caf", "2", "the", "é", "tables.!")).0 == 0
  expect searched("um,so (um,) um,", "um,") == (2, "um,so (X) X")
}

test "letters and digits of any script count, with their marks" {
  beside = each("ж", "月", "है", "e\u{301}", "٣", "₂", "〇")
  expect searched("{beside}sea sea{beside} sea", "sea") == (1, "{beside}sea sea{beside} X")
  expect searched("cafe\u{301} है", each("cafe", "ह", "\u{301}")).0 == 0
  expect searched("«sea»\u{a0}sea🌙", "sea") == (2, "«X»\u{a0}X🌙")
}

test "matches go from left to right and don't overlap, and what's put in isn't searched" {
  expect searched("no no no", "no no", "no") == (1, "no no")
  expect searched("the sea", "sea", "open sea") == (1, "the open sea")

  // One that fails may overlap one that doesn't, and two may touch.
  expect searched("piano no no", "no no") == (1, "piano X")
  expect searched("so -----", "--") == (2, "so XX-")
}

test "spare spaces in either field count for nothing" {
  expect replacing(" you  know, ", "  I\t mean ") == replacing("you know,", "I mean")
  expect replacing("um", "  ") == replacing("um", "")
  expect Replacement.of(each("", "  ", " \u{a0}"), "so") is none
}

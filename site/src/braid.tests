test "a twist with an odd count is one loop, and one with an even count is two" {
  expect from_counts([3]).is_one_loop()
  expect not from_counts([2]).is_one_loop()
  expect not from_counts([4]).is_one_loop()
}

test "the figure-eight knot is one loop, and the Whitehead link is not" {
  expect from_counts([2, 2]).is_one_loop()
  expect not from_counts([2, 1, 2]).is_one_loop()
}

test "twists are found again, with their counts" {
  braid = from_counts([2, -1, 3])
  twists = braid.twists()
  expect twists.map(twist => (twist.from, twist.to)) == [(0, 2), (2, 3), (3, 6)]
  expect twists.map(twist => braid.count_of(twist)) == [2, -1, 3]
}

test "a shadow has the same twists, and nothing decided" {
  braid = from_counts([2, -1, 3])
  expect braid.is_decided() and not braid.shadow().is_decided()
  expect braid.shadow().twists() == braid.twists()
  expect braid.shadow().open_count() == 6
}

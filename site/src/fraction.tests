import ./braid { from_counts }

test "knots from the tables have their known fractions" {
  expect of(from_counts([3])).text() == "3/1"
  expect of(from_counts([2, 2])).text() == "5/2"
  expect of(from_counts([2, 3])).text() == "7/2"
  expect of(from_counts([2, 1, 1, 2])).text() == "13/5"
  expect of(from_counts([-3, -1, -3])).text() == "−15/4"
}

test "twists that undo each other make a plain circle" {
  // -2 + 1/(1 + 1/2) is -4/3, and -1 + 1/(1 + 1/2) is -1/3.
  expect of(from_counts([2, 1, -2])).text() == "−4/3"
  expect of(from_counts([2, 1, -1])).text() == "−1/3"
  expect not is_knotted(from_counts([2, 1, -1]))
  expect is_knotted(from_counts([2, -2]))
}

test "a twist that comes to nothing is divided by without trouble" {
  expect of(from_counts([0, 3])).text() == "1/0"
  expect of(from_counts([2, 0, 3])).text() == "5/1"
}

type Count = Int where -4 <= it <= 4

test "it matches the nested fraction, worked out a twist at a time" (drawn: List<Count>) {
  counts = drawn[..min(drawn.size, 12)].map(count => Int(count))
  var top = 1, bottom = 0
  for count in counts { (top, bottom) = (count * top + bottom, top) }

  found = of(from_counts(counts))
  expect found.top * bottom == top * found.bottom
  expect found.top.abs() == top.abs()
}

// Each way that a board's crossings can stand has its own number, with a digit in base 3 for each.
import ./braid { Crossing, Way }
import ./outlook { most_searched_crossings }

const place_values: [Int] = [1, 3, 9, 27, 81, 243, 729, 2187, 6561, 19_683, 59_049, 177_147]

pub fn place_value(at: Int) -> Int {
  require 0 <= at <= most_searched_crossings
  claim never panics

  place_values[at]
}

pub table digit(way: Way?) -> Int {
  none         => 0
  some(:over)  => 1
  some(:under) => 2
}

pub fn number_of(crossings: [Crossing]) -> Int {
  require crossings.size <= most_searched_crossings
  claim 0 <= result < place_value(crossings.size)
  claim never panics except ["deep recursion"]
  claim terminates

  last = crossings.last() else return 0
  rest = crossings[..crossings.size - 1]
  number_of(rest) + digit(last.way) * place_value(rest.size)
}

pub proof fn numbers_differ(a: [Crossing], b: [Crossing]) {
  require a.size == b.size <= most_searched_crossings and number_of(a) == number_of(b)
  claim every at in 0..a.size { a[at].way == b[at].way }

  if a.size > 0 { numbers_differ(a[..a.size - 1], b[..b.size - 1]) }
}

pub proof fn deciding_adds_a_digit(before: [Crossing], after: [Crossing], at: Int) {
  require before.size == after.size <= most_searched_crossings
  require 0 <= at < before.size and before[at].is_open()
  require every other in 0..before.size { other == at or before[other] == after[other] }
  claim number_of(after) == number_of(before) + digit(after[at].way) * place_value(at)

  spec last = before.size - 1
  if at < last { deciding_adds_a_digit(before[..last], after[..last], at) }
}

import ./braid { from_counts }
import ./samples { decided }

fn moves(counts: [Int]) -> List<Move> { tighten(from_counts(counts)).steps.map(step => step.move) }

test "a knot that's already tight needs no moves" {
  expect moves([3]) == []
  expect moves([-2, -1, -1, -2]) == []
}

test "a figure-eight with one twist reversed turns over into a trefoil" {
  expect moves([2, -2]) == [:turn_over(1)]
  expect tighten(from_counts([2, -2])).tight.crossings.size == 3
}

test "when the first twist cancels, the second unwinds" {
  var braid = from_counts([2, 2])
  braid.crossings[1].way = :under
  tightening = tighten(braid)
  expect tightening.steps.map(step => step.move) == [:cancel(0), :unwind_start, :unwind_start]
  expect tightening.tight.crossings.is_empty()
}

test "each step begins where the last one ended" (roll: u16, ways: [Way; 11]) {
  var braid = decided(:large, roll, ways)
  tightening = tighten(braid)
  for step in tightening.steps {
    expect step.before == braid and braid.is_one_loop()
    braid = apply(braid, step.move)
  }

  expect braid == tightening.tight
}

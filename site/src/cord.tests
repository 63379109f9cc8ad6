import ./braid { Way, from_counts }
import ./deal { BoardSize }
import ./fraction
import ./jones { Polynomial, polynomial }
import ./samples { decided }
import ./survey

test "the trefoil's cord has three crossings, and a determinant of 3" {
  crossings = survey.crossings_in(at_rest(ring_for(7), from_counts([3])))
  expect crossings.size == 3 and survey.determinant_of(crossings) == 3
}

test "the cord is the knot that the fraction says" (size: BoardSize, roll: u16, ways: [Way; 11]) {
  braid = decided(size, roll, ways)
  crossings = survey.crossings_in(at_rest(ring_for(size.crossings), braid))
  expect crossings.size == size.crossings
  expect survey.determinant_of(crossings) == fraction.of(braid).top.abs()
  expect jones.of_picture(crossings) == jones.of_fraction(braid)
}

fn drawn(counts: [Int]) -> Polynomial {
  jones.of_picture(survey.crossings_in(at_rest(ring_for(7), from_counts(counts))))
}

test "three overs draw the right-handed trefoil, and three unders its mirror image" {
  expect drawn([3]) == polynomial(1, [1, 0, 1, -1])
  expect drawn([-3]) == polynomial(-4, [-1, 1, 0, 1])
}

test "the figure-eight and the cinquefoil are told apart, though they share a determinant" {
  expect drawn([2, 2]) == polynomial(-2, [1, -1, 1, -1, 1])
  expect drawn([5]) == polynomial(2, [1, 0, 1, -1, 1, -1])
}

test "each meeting point is on a crossing, and the cord stays in the picture" (
  size: BoardSize,
  roll: u16,
) {
  braid = deal.pick(size, none, roll)
  ring = ring_for(size.crossings)
  points = at_rest(ring, braid)
  crossings = survey.crossings_in(points)
  for at in 0..size.crossings {
    place = crossing_place(ring, braid, at)
    expect crossings.count(crossing => crossing.place.distance(place) < 2.0) == 1
  }

  expect points.all(point => point.x.hypot(point.y) + ring.thickness < 500.0)
}

test "the deciding strand passes the way that was chosen" (roll: u16, ways: [Way; 11]) {
  braid = decided(:large, roll, ways)
  ring = ring_for(11)
  for at, way in ways {
    place = crossing_place(ring, braid, at)
    nearest = deciding_strand(ring, braid, at).min_by(p => p.distance(place).ordered_bits())
    point = nearest else panic("a strand has points")
    expect point.distance(place) < 6.0 and (point.height > 0.0) == (way == :over)
  }
}

import ./braid { Braid, Way, from_counts }
import ./deal { BoardSize }
import ./fraction
import ./jones
import ./rope
import ./samples { decided }
import ./survey

// How far the first line of points strays from the second.
fn strays(from: [Point], to: [Point]) -> F64 {
  var farthest = 0.0
  for point in from {
    var nearest = F64.infinity()
    for other in to { nearest = min(nearest, point.distance(other)) }
    farthest = max(farthest, nearest)
  }

  farthest
}

// Every crossing is plainly one strand over another, and together they make the braid's own knot.
fn shows_clearly(frame: Frame, braid: Braid) -> Bool {
  crossings = survey.crossings_in(frame.points)
  survey.determinant_of(crossings) == fraction.of(braid).top.abs()
    and jones.of_picture(crossings) == jones.of_fraction(braid)
    and crossings.all(crossing => crossing.clearance > rope.layer_depth)
}

test "at every moment, the picture is the same knot" (
  size: BoardSize,
  roll: u16,
  ways: [Way; 11],
  moment: u16,
) {
  braid = decided(size, roll, ways)
  film = Film(braid)
  expect shows_clearly(film.frame(film.length() * F64(moment % 1001) / 1000.0), braid)
}

test "two strands that just touch, halfway through canceling, are still the same knot" {
  braid = decided(:small, 1, [:over, :over, :over, :under, :under, :under, :over])
  expect shows_clearly(Film(braid).frame(0.4), braid)
}

test "a last curl stays clear of itself as it shrinks" {
  braid = from_counts([1])
  expect shows_clearly(Film(braid).frame(F64(each(0..10)) / 10.0), braid)
}

test "the cord doesn't jump from one step to the next" (roll: u16, ways: [Way; 11], pick: u8) {
  braid = decided(:large, roll, ways)
  film = Film(braid)
  time = F64(Int(pick) % (film.tightening.steps.size + 1))
  before = if time == 0.0 {
    cord.at_rest(film.ring, braid)
  } else {
    film.frame(time - 0.001).points
  }

  // Points are up to 30 apart, and needn't fall in the same places.
  expect strays(film.frame(time).points, before) < 16.0
}

test "it ends inside the picture, as a round circle or as the same knot" (
  size: BoardSize,
  roll: u16,
  ways: [Way; 11],
) {
  braid = decided(size, roll, ways)
  film = Film(braid)
  end = film.frame(film.length())
  expect end.points.all(point => max(point.x.abs(), point.y.abs()) + end.thickness / 2.0 < 500.0)
  expect shows_clearly(end, braid)
  is_round = end.points.all(point => point.x.hypot(point.y).is_near(film.ring.radius, 0.001))
  expect is_round == not fraction.is_knotted(braid)
}

// The Jones polynomial, which tells apart knots that share a determinant, and a knot from its
// mirror image. It's worked out in two unrelated ways: from a picture, and from a fraction.
import ./braid { Braid }
import ./fraction
import ./survey { Sighting }

// Each power has its coefficient, which is never 0.
pub data Polynomial { terms: Map<Int, Int> = Map() }

// The coefficients are in order, from that of the lowest power.
pub fn polynomial(lowest: Int, coefficients: [Int]) -> Polynomial {
  var sum = Polynomial {}
  for i, coefficient in coefficients { sum.add(lowest + i, coefficient) }
  sum
}

fn Polynomial.add(edit self, power: Int, coefficient: Int) {
  total = (@terms.get(power) else 0) + coefficient
  if total == 0 { _ = @terms.swap_remove(power) } else { @terms[power] = total }
}

fn Polynomial.plus(self, other: Polynomial) -> Polynomial {
  var sum = copy self
  for power, coefficient in other.terms { sum.add(power, coefficient) }
  sum
}

// The product with the one term `sign` × x ^ `power`.
fn Polynomial.times(self, sign: Int, power: Int) -> Polynomial {
  var product = Polynomial {}
  for own, coefficient in @terms { product.add(own + power, sign * coefficient) }
  product
}

// The product with −(x ^ power + x ^ −power), which is what a separate loop counts for.
fn Polynomial.with_loop(self, power: Int) -> Polynomial {
  @times(-1, power).plus(@times(-1, -power))
}

// The same, in terms of x ^ `unit`.
fn Polynomial.in_units_of(self, unit: Int) -> Polynomial {
  var scaled = Polynomial {}
  for power, coefficient in @terms {
    if power % unit != 0 { panic("that isn't the picture of one loop") }
    scaled.add(power / unit, coefficient)
  }

  scaled
}

pub fn Polynomial.mirrored(self) -> Polynomial { @in_units_of(-1) }

// Kauffman's sum over both ways to cut and rejoin each crossing, in powers of the root of t.
//
// The cord's nth pass through a crossing comes in at end 2n, and goes out at end 2n + 1. A state
// says which end each loose end leads to. Going round the ring keeps the number of states small.
pub fn of_picture(crossings: [Sighting]) -> Polynomial {
  passes = crossings.flat_map(crossing => [crossing.over, crossing.under])
  ends = 2 * passes.size
  var states = Map<List<Int>, Polynomial>()
  states[List.filled_by(ends, end => (end + 2 * (end % 2) - 1).floor_mod(ends))] =
    polynomial(0, [1])

  for crossing in crossings.sorted_by(it => it.place.x.atan2(it.place.y).ordered_bits()) {
    over = 2 * passes.count(pass => pass < crossing.over)
    under = 2 * passes.count(pass => pass < crossing.under)
    with_the_flow = ([(over, under + 1), (under, over + 1)], crossing.hand)
    against_it = ([(over, under), (over + 1, under + 1)], 2 * crossing.hand)

    var next = Map<List<Int>, Polynomial>()
    for state, sum in states {
      for (joins, power) in [with_the_flow, against_it] {
        var leads_to = copy state, term = sum.times(-1, power)
        for (a, b) in joins {
          // The last loop to close is the cord itself.
          if join(edit leads_to, a, b) and leads_to.any(end => end >= 0) {
            term = term.with_loop(1)
          }
        }

        next[leads_to] = term.plus(next.get(leads_to) else Polynomial {})
      }
    }

    states = next
  }

  states.values()[0].in_units_of(2)
}

// Returns true if that closes a loop.
fn join(edit leads_to: List<Int>, a: Int, b: Int) -> Bool {
  (far_a, far_b) = (leads_to[a], leads_to[b])
  (leads_to[far_a], leads_to[far_b]) = (far_b, far_a)
  (leads_to[a], leads_to[b]) = (-1, -1)
  far_a == b
}

// The braid's fraction, as a positive top and a smaller bottom that tie the very same knot.
pub fn handed_fraction(braid: Braid) -> (Int, Int) {
  found = fraction.of(braid)

  // Each change of lanes turns the fraction over, and Conway's turning over includes a reflection.
  hand = if (found.top > 0) == (braid.end == :inner) { 1 } else { -1 }
  (found.top.abs(), (hand * found.bottom).floor_mod(found.top.abs()))
}

// The knot that this braid's fraction names. It takes no other notice of the crossings.
pub fn of_fraction(braid: Braid) -> Polynomial {
  (top, bottom) = handed_fraction(braid)
  (level, upright) = bracket(top, bottom)
  closed = level.with_loop(2).plus(upright)

  // A bracket is off by one term, which is settled since every knot has V(1) = 1 and V′(1) = 0.
  sign = closed.terms.values().sum()
  slope = closed.terms.map((power, coefficient) => power * coefficient).sum()
  closed.times(sign, -sign * slope).in_units_of(-4)
}

// Kauffman's bracket of a fraction's tangle, in a part for level strands and one for upright ones.
fn bracket(top: Int, bottom: Int) -> (Polynomial, Polynomial) {
  if top == 0 { return (polynomial(0, [1]), Polynomial {}) }
  if top < bottom or bottom == 0 {
    (level, upright) = bracket(bottom, top)
    return (upright.mirrored(), level.mirrored())
  }

  (level, upright) = bracket(top - bottom, bottom)
  (level.times(1, 1), level.times(1, -1).plus(upright.times(-1, -3)))
}

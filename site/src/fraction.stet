// Conway's fraction test, in whole numbers.
//
// Twists with the counts a, b and c make the fraction c + 1/(b + 1/a). By Schubert's theorem, a
// single loop is a plain circle just when the top of that fraction is 1 or -1.
import ./braid { Braid, Crossing, Lane, row_after }

// In lowest terms, with a bottom that's never negative. Twists that cancel can make the bottom 0.
pub data Fraction { top: Int, bottom: Int }

pub fn Fraction.text(self) -> Text { "{signed(@top)}/{@bottom}" }

// Writes a number with a true minus sign.
pub fn signed(number: Int) -> Text {
  if number < 0 { "−{-number}" } else { "{number}" }
}

// The fraction so far is kept as a number for each lane. A crossing adds the other lane's number to
// its own, which adds 1 to the fraction, and changing lanes turns the fraction upside down.
pub spec data Weights { inner: Int, outer: Int }

pub spec fn at_hairpin(lane: Lane) -> Weights {
  if lane == :inner { Weights { inner: 1, outer: 0 } } else { Weights { inner: 0, outer: 1 } }
}

pub spec fn crossed(weights: Weights, crossing: Crossing) -> Weights {
  match (crossing.lane, crossing.way) {
    (:inner, some(:over)) => Weights { ..weights, inner: weights.inner + weights.outer }
    (:inner, some(:under)) => Weights { ..weights, inner: weights.inner - weights.outer }
    (:outer, some(:over)) => Weights { ..weights, outer: weights.outer + weights.inner }
    (:outer, some(:under)) => Weights { ..weights, outer: weights.outer - weights.inner }
    (_, none) => weights
  }
}

pub spec fn plaited(weights: Weights, crossings: [Crossing]) -> Weights {
  last = crossings.last() else return weights
  crossed(plaited(weights, crossings[..crossings.size - 1]), last)
}

// The size of the fraction's top, worked out with numbers that have no limit.
pub spec fn determinant(braid: Braid) -> Int {
  weights = plaited(at_hairpin(braid.start), braid.crossings)
  top = if braid.end == :inner { weights.outer } else { weights.inner }
  top.abs()
}

// A crossing at most doubles a weight, so with this many the sums fit in an Int.
pub const most_summed_crossings = 60

pub fn of(braid: Braid) -> Fraction {
  require braid.crossings.size <= most_summed_crossings
  claim never panics
  claim result.top.abs() == determinant(braid)
  claim result.bottom >= 0

  var inner = 1, outer = 0
  if braid.start == :outer { (inner, outer) = (0, 1) }
  for at, crossing in braid.crossings {
    invariant Weights { inner, outer } == plaited(at_hairpin(braid.start), braid.crossings[..at])
    invariant inner.abs() <= 1 << at and outer.abs() <= 1 << at

    match crossing.lane {
      :inner => inner += crossing.sign() * outer
      :outer => outer += crossing.sign() * inner
    }
  }

  (top, bottom) = if braid.end == :inner { (outer, inner) } else { (inner, outer) }
  if bottom == 0 { return Fraction { top: top.abs(), bottom } }
  if bottom < 0 { Fraction { top: -top, bottom: -bottom } } else { Fraction { top, bottom } }
}

pub fn is_knotted(braid: Braid) -> Bool {
  require braid.crossings.size <= most_summed_crossings
  claim result == (determinant(braid) != 1)

  of(braid).top.abs() != 1
}

// Following the cord and working out the fraction agree on whether there's one loop or two.
pub proof fn one_loop_is_odd(braid: Braid) {
  require braid.is_decided()
  claim braid.is_one_loop() == (determinant(braid) % 2 == 1)

  parity_follows_the_free_strand(braid.start, braid.crossings)
}

proof fn parity_follows_the_free_strand(start: Lane, crossings: [Crossing]) {
  require crossings.all(crossing => not crossing.is_open())

  spec weights = plaited(at_hairpin(start), crossings)
  spec row = row_after(start.free_row(), crossings)
  claim (weights.inner % 2 == 0) == (row == 0)
  claim (weights.outer % 2 == 0) == (row == 2)

  if crossings.size > 0 {
    parity_follows_the_free_strand(start, crossings[..crossings.size - 1])
  }
}

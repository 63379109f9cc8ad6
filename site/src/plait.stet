// The plait in three dimensions, laid out straight. Bending it round the ring comes later.
import ./braid { Braid, Row }

pub const pi = 3.141592653589793

const samples_per_crossing = 10

// `along` counts crossings from the start. `across` is -1, 0 or 1 in the three rows, and `height`
// is in the same units, toward the viewer.
pub data Spot { along: F64, across: F64, height: F64 }

pub fn mix(from: F64, to: F64, share: F64) -> F64 { from + (to - from) * share }

// Goes from 0 to 1 as x does, gently at both ends, and stays there beyond them.
pub fn ease(x: F64) -> F64 {
  share = x.clamp(0.0, 1.0)
  share * share * (3.0 - 2.0 * share)
}

pub fn Spot.toward(self, other: Spot, share: F64) -> Spot {
  Spot {
    along: mix(@along, other.along, share),
    across: mix(@across, other.across, share),
    height: mix(@height, other.height, share),
  }
}

// One pass of the cord through the plait. It's in rows[i] just before crossing i.
pub data Leg { rows: List<Row> }

// The cord goes through the plait, back, and through again. The legs are in that order, though each
// is described from start to end.
pub fn legs(braid: Braid) -> List<Leg> {
  require braid.is_one_loop()

  first = leg_from(braid, braid.start.free_row())
  turned_into = braid.end.swap(first.rows[braid.crossings.size])
  middle = leg_from(braid, 1)
  edge = leg_from(braid, braid.start.edge())
  if middle.rows.last() == turned_into { [first, middle, edge] } else { [first, edge, middle] }
}

fn leg_from(braid: Braid, start: Row) -> Leg {
  var rows: List<Row> = [start]
  for at, crossing in braid.crossings { rows.push(crossing.lane.swap(rows[at])) }
  Leg { rows }
}

// How many rows the leg moves outward at this crossing. Beyond the plait, that's 0.
pub fn Leg.shift(self, at: Int) -> Int {
  if 0 <= at < @rows.size - 1 { @rows[at + 1] - @rows[at] } else { 0 }
}

// Whether this is the strand that a crossing's Way speaks of.
pub fn Leg.enters_middle(self, at: Int) -> Bool { @shift(at) != 0 and @rows[at + 1] == 1 }

// A leg that's passing through the middle row keeps its slant, and any other levels off.
fn Leg.slope_before(self, at: Int) -> F64 {
  if @shift(at - 1) == @shift(at) { 1.3 * F64(@shift(at)) } else { 0.0 }
}

pub fn Leg.spot(self, braid: Braid, along: F64) -> Spot {
  at = along.floor().to_int_clamped(0, braid.crossings.size)
  row = F64(@rows[at]) - 1.0
  if @shift(at) == 0 { return Spot { along, across: row, height: 0.0 } }

  // This is the cubic that has the right row and slope on each side of the crossing.
  x = along - F64(at)
  slant = x * (1.0 - x) * ((1.0 - x) * @slope_before(at) - x * @slope_before(at + 1))
  across = row + F64(@shift(at)) * ease(x) + slant

  sign = F64(braid.crossings[at].sign())
  lift = if @enters_middle(at) { sign } else { -sign }
  Spot { along, across, height: 0.5 * lift * (pi * ease(x)).sin() }
}

// The places along a plait at which its legs are measured.
pub fn stations(braid: Braid) -> List<F64> {
  count = braid.crossings.size * samples_per_crossing
  List.filled_by(count + 1, i => F64(i) / F64(samples_per_crossing))
}

// The three legs as points, while nothing is moving.
pub fn at_rest(braid: Braid) -> List<List<Spot>> {
  legs(braid).map(leg => stations(braid).map(along => leg.spot(braid, along)))
}

// Where the two strands of a crossing meet, which is off center if one of them slants.
pub fn meeting_point(braid: Braid, at: Int) -> Spot {
  pair = legs(braid).filter(leg => leg.shift(at) != 0)
  var low = F64(at), high = F64(at + 1)
  for _ in 0..12 {
    middle = (low + high) / 2.0
    gap = pair[0].spot(braid, middle).across - pair[1].spot(braid, middle).across
    if gap * F64(pair[0].shift(at)) < 0.0 { low = middle } else { high = middle }
  }

  pair[0].spot(braid, low)
}

// The whole cord as a closed line of points: a plait, its hairpins and the strand across the gap,
// bent round a ring.
import ./braid { Braid }
import ./plait { Spot, ease, mix, pi }

// Lengths are in the units of drawing.stet, and the ring has the drawing's center.
pub data Ring { radius: F64, row_gap: F64, crossing_length: F64, thickness: F64 }

// The height is still in rows.
pub data Point { x: F64, y: F64, height: F64 }

// The room that the two hairpins need between them, in crossings.
const gap_crossings = 1.7

const hairpin_samples = 12
const gap_samples = 90

// The ring on which a plait with this many crossings goes all the way round.
pub fn ring_for(crossings: Int) -> Ring {
  radius = 358.0
  crossing_length = 2.0 * pi * radius / (F64(crossings) + gap_crossings)
  Ring { radius, row_gap: 88.0, crossing_length, thickness: 30.0 }
}

// How many crossings would fit round the ring.
pub fn Ring.girth(self) -> F64 { 2.0 * pi * @radius / @crossing_length }

// The angle, clockwise from the top, of a place that's this far from the middle of the plait.
pub fn Ring.angle(self, along: F64) -> F64 { along * @crossing_length / @radius }

// Here `along` counts from the middle of the plait, which is at the top of the ring.
pub fn Ring.place(self, spot: Spot) -> Point {
  angle = @angle(spot.along)
  distance = @radius + spot.across * @row_gap
  Point { x: distance * angle.sin(), y: -distance * angle.cos(), height: spot.height }
}

// The same, for a spot that's counted from the start of this braid.
pub fn Ring.place_in(self, braid: Braid, spot: Spot) -> Point {
  @place(Spot { ..spot, along: spot.along - F64(braid.crossings.size) / 2.0 })
}

pub fn Point.distance(self, other: Point) -> F64 { (@x - other.x).hypot(@y - other.y) }

pub fn Point.toward(self, other: Point, share: F64) -> Point {
  Point {
    x: mix(@x, other.x, share),
    y: mix(@y, other.y, share),
    height: mix(@height, other.height, share),
  }
}

// Joins three legs into one loop, which begins at the bottom of the ring and sets off clockwise.
pub fn join(ring: Ring, legs: [List<Spot>]) -> List<Spot> {
  last = legs[0].size - 1
  middle = legs[0][last].along / 2.0
  reach = 0.55 * ring.row_gap / ring.crossing_length
  bridge = across_gap(legs[2][last], Spot { ..legs[0][0], along: ring.girth() })

  var spots =
    bridge[gap_samples / 2..].map(spot => Spot { ..spot, along: spot.along - ring.girth() })
  spots.extend(legs[0])
  spots.extend(hairpin(legs[0][last], legs[1][last], reach))
  spots.extend(legs[1].reversed())
  spots.extend(hairpin(legs[1][0], legs[2][0], -reach))
  spots.extend(legs[2])
  spots.extend(bridge[..gap_samples / 2])
  spots.map(spot => Spot { ..spot, along: spot.along - middle })
}

pub fn at_rest(ring: Ring, braid: Braid) -> List<Point> {
  join(ring, plait.at_rest(braid)).map(spot => ring.place(spot))
}

// The strand that a crossing's Way speaks of, from one side of the crossing to the other.
pub fn deciding_strand(ring: Ring, braid: Braid, at: Int) -> List<Point> {
  leg = plait.legs(braid).first_where(leg => leg.enters_middle(at)) else panic("no such crossing")
  List.filled_by(25, i => ring.place_in(braid, leg.spot(braid, F64(at) + F64(i) / 24.0)))
}

pub fn crossing_place(ring: Ring, braid: Braid, at: Int) -> Point {
  ring.place_in(braid, plait.meeting_point(braid, at))
}

// The clear place between a crossing and the strand that passes it by.
pub fn beside_crossing(ring: Ring, braid: Braid, at: Int) -> Point {
  meeting = plait.meeting_point(braid, at)
  ring.place_in(braid, Spot { ..meeting, across: -0.45 * meeting.across })
}

// The points of a half turn, without its two ends.
fn hairpin(from: Spot, to: Spot, reach: F64) -> List<Spot> {
  List.filled_by(hairpin_samples, i => {
    angle = pi * F64(i + 1) / F64(hairpin_samples + 1)
    spot = from.toward(to, (1.0 - angle.cos()) / 2.0)
    Spot { ..spot, along: spot.along + reach * angle.sin() }
  })
}

// The strand keeps to its row beside each hairpin, and changes rows in between.
fn across_gap(from: Spot, to: Spot) -> List<Spot> {
  List.filled_by(gap_samples, i => {
    share = F64(i + 1) / F64(gap_samples + 1)
    Spot { ..from.toward(to, ease(share)), along: mix(from.along, to.along, share) }
  })
}

// Walks round a loop, and drops a point every `step` or so. The count is always even.
pub fn evenly_spaced(outline: [Point], step: F64) -> List<Point> {
  lengths = List.filled_by(outline.size, i => outline[i].distance(wrapped(outline, i + 1)))
  total = lengths.sum()
  count = 2 * (total / step / 2.0).round().to_int_clamped(2, 10_000)

  var points = List<Point>(), segment = 0, walked = 0.0
  for i in 0..count {
    goal = total * F64(i) / F64(count)
    while walked + lengths[segment] <= goal {
      walked += lengths[segment]
      segment += 1
    }

    share = (goal - walked) / lengths[segment]
    points.push(outline[segment].toward(wrapped(outline, segment + 1), share))
  }

  points
}

pub fn wrapped(points: [Point], i: Int) -> Point { points[i.floor_mod(points.size)] }

// Reads a knot off a line of points, as a person would from the picture. It knows nothing of braids
// or fractions, so it can check both them and the drawing.
import ./cord { Point }

// `over` and `under` are the positions of the two strands in the list of points. `hand` is 1 if
// the lower strand passes from the upper one's right to its left, and otherwise -1.
pub data Sighting { place: Point, over: F64, under: F64, hand: Int, clearance: F64 }

pub fn crossings_in(outline: [Point]) -> List<Sighting> {
  // It looks from very slightly to one side. Two strands that only touch then show as no crossing
  // or as two, and never as one.
  points = outline.map(p => Point { ..p, x: p.x + 0.013 * p.height, y: p.y + 0.007 * p.height })

  var found = List<Sighting>()
  for i in 0..points.size {
    for j in i + 2..(if i == 0 { points.size - 1 } else { points.size }) {
      if meeting(points, i, j) is some(sighting) { found.push(sighting) }
    }
  }

  found
}

fn meeting(points: [Point], i: Int, j: Int) -> Sighting? {
  (a, b, c, d) = (points[i], points[i + 1], points[j], points[(j + 1) % points.size])
  area = (b.x - a.x) * (d.y - c.y) - (b.y - a.y) * (d.x - c.x)
  if area.abs() < 1e-9 { return none }

  // Each segment is moved back a hair, so that a crossing right on a point is counted once.
  s = ((c.x - a.x) * (d.y - c.y) - (c.y - a.y) * (d.x - c.x)) / area
  t = ((c.x - a.x) * (b.y - a.y) - (c.y - a.y) * (b.x - a.x)) / area
  if not (0.0 <= s + 1e-7 < 1.0 and 0.0 <= t + 1e-7 < 1.0) { return none }

  place = a.toward(b, s)
  rise = place.height - c.toward(d, t).height
  (over, under) = if rise > 0.0 { (F64(i) + s, F64(j) + t) } else { (F64(j) + t, F64(i) + s) }

  // On a screen, y runs downward.
  hand = if (area < 0.0) == (rise > 0.0) { 1 } else { -1 }
  Sighting { place, over, under, hand, clearance: rise.abs() }
}

// The knot's determinant, from Fox's coloring matrix. It's the size of the fraction's top.
pub fn determinant_of(crossings: [Sighting]) -> Int { alexander_at(-1, crossings) }

// The size of Alexander's polynomial at t, times some power of t that depends on the picture.
pub fn alexander_at(t: Int, crossings: [Sighting]) -> Int {
  count = crossings.size
  if count == 0 { return 1 }

  var matrix = List<List<Int>>()
  for crossing in crossings[1..] {
    var row = List.filled(count, 0)
    incoming = crossings.count(other => other.under < crossing.under)
    row[crossings.count(other => other.under < crossing.over) % count] += 1 - t
    row[incoming] += if crossing.hand > 0 { t } else { -1 }
    row[(incoming + 1) % count] += if crossing.hand > 0 { -1 } else { t }
    matrix.push(row[1..])
  }

  size_of_determinant(matrix)
}

// This is Bareiss's method, whose divisions are all exact.
fn size_of_determinant(take rows: List<List<Int>>) -> Int {
  var matrix = rows, divisor = 1
  for k in 0..matrix.size {
    offset = matrix[k..].find_where(row => row[k] != 0) else return 0
    matrix.swap(k, k + offset)
    for i in k + 1..matrix.size {
      for j in k + 1..matrix.size {
        matrix[i][j] = (matrix[i][j] * matrix[k][k] - matrix[i][k] * matrix[k][j]) / divisor
      }
    }

    divisor = matrix[k][k]
  }

  divisor.abs()
}

// The points of an SVG path that has only straight lines.
pub fn points_in(path: Str) -> List<Point> {
  path.replace("M", " ").words().list().filter_map(word => {
    (x, y) = word.cut(',')
    Point { x: try x.to_float(), y: try (try y).to_float(), height: 0.0 }
  })
}

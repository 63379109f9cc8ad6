// Where the numbers and the marks' words go while looking back.
import ./braid { Braid }
import ./cord { Point, Ring }

// These are past_board.css's smallest sizes, in the drawing's units when it's 280 pixels wide.
const pixel = 1000.0 / 280.0
const mark_size = 36.0 * pixel
const number_size = 22.0 * pixel
const decided_size = 18.0 * pixel
const word_width = 40.0 * pixel
const word_height = 13.25 * pixel

// From the middle of a mark to the near edge of its word.
const reach = 14.0 * pixel

pub table Position | x: F64 | y: F64 {
  above            | 0.0    | -1.0
  below            | 0.0    | 1.0
  left             | -1.0   | 0.0
  right            | 1.0    | 0.0
}

// A mark's crossing, and where its word goes if nothing is in the way.
pub data Wanted { at: Int, usual: Position }

data Box { x: F64, y: F64, width: F64, height: F64 }

fn square(place: Point, size: F64) -> Box {
  Box { x: place.x, y: place.y, width: size, height: size }
}

fn Box.area_shared(self, other: Box) -> F64 {
  shared(@x, @width, other.x, other.width) * shared(@y, @height, other.y, other.height)
}

fn shared(middle: F64, length: F64, other_middle: F64, other_length: F64) -> F64 {
  ((length + other_length) / 2.0 - (middle - other_middle).abs()).clamp(
    0.0,
    min(length, other_length),
  )
}

fn word_box(place: Point, position: Position) -> Box {
  Box {
    x: place.x + position.x * (reach + word_width / 2.0),
    y: place.y + position.y * (reach + word_height / 2.0),
    width: word_width,
    height: word_height,
  }
}

// A decided crossing's number goes beside it, so that it doesn't hide which strand is on top.
pub fn number_place(ring: Ring, braid: Braid, at: Int) -> Point {
  if braid.crossings[at].is_open() {
    cord.crossing_place(ring, braid, at)
  } else {
    cord.beside_crossing(ring, braid, at)
  }
}

// A position for each word on a small screen, where the crossings are too close together for the
// usual ones. There are at most four words, so every arrangement is tried.
pub fn arrange(ring: Ring, braid: Braid, words: [Wanted]) -> List<Position> {
  var crossings = List<Point>(), in_the_way = List<Box>()
  for at, crossing in braid.crossings {
    crossings.push(cord.crossing_place(ring, braid, at))
    size = if crossing.is_open() { number_size } else { decided_size }
    in_the_way.push(square(number_place(ring, braid, at), size))
    if not crossing.is_open() { in_the_way.push(square(crossings[at], ring.thickness)) }
  }

  var arrangements: List<List<Position>> = [[]]
  for _ in words {
    arrangements = arrangements.flat_map(begun => Position.all.map(next => begun + [next]))
  }

  arrangements.min_by(positions => cost(words, positions, crossings, in_the_way))
    else panic("there's always one")
}

// What matters most is that nothing is hidden or off the edge. Next it's that no word lies on
// another crossing's mark, and last that each is in its usual position.
fn cost(
  words: [Wanted],
  positions: [Position],
  crossings: [Point],
  in_the_way: [Box],
) -> (F64, F64, Int) {
  drawing = Box { x: 0.0, y: 0.0, width: 1000.0, height: 1000.0 }
  var boxes = List<Box>(), hidden = 0.0, strayed = 0.0, moved = 0
  for i, word in words {
    box = word_box(crossings[word.at], positions[i])
    hidden += box.area_shared(box) - box.area_shared(drawing)
    hidden += in_the_way.sum(other => box.area_shared(other))
    hidden += boxes.sum(other => box.area_shared(other))
    for other in words {
      if other.at != word.at {
        strayed += box.area_shared(square(crossings[other.at], mark_size))
      }
    }

    if positions[i] != word.usual { moved += 1 }
    boxes.push(box)
  }

  (hidden, strayed, moved)
}

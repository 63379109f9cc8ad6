// Where the numbers and the marks' words go while looking back.
import ./braid { Braid }
import ./cord { Point, Ring }
import ./drawing

// The sizes on a small cord, in pixels. look_back_board.stet hands them to its style sheet.
pub const number_pixels = 22.0
pub const decided_number_pixels = 18.0
pub const word_font_pixels = 11.0
pub const word_line_height = 1.2

// From the middle of a mark to the near edge of its word.
pub const reach_pixels = 14.0

// The larger mark, which is the dashed square, is this many times as wide as a number.
pub const square_scale = 1.6

// No style sets a word's width. This is room for the longest, "under", and its padding.
const word_width_pixels = 40.0

// The same sizes in the drawing's units, on the smallest cord. Those that are products are rounded
// up.
const smallest_cord_pixels = 280.0
const pixel = drawing.width / smallest_cord_pixels
const number_size = number_pixels * pixel
const decided_size = decided_number_pixels * pixel
const mark_size = (number_pixels * square_scale).ceil() * pixel
const word_width = word_width_pixels * pixel
const word_height = up_to_a_quarter(word_font_pixels * word_line_height) * pixel
const reach = reach_pixels * pixel

fn up_to_a_quarter(pixels: F64) -> F64 { (pixels * 4.0).ceil() / 4.0 }

pub table Position | x: F64 | y: F64 {
  above            | 0.0    | -1.0
  below            | 0.0    | 1.0
  left             | -1.0   | 0.0
  right            | 1.0    | 0.0
}

// A mark's crossing, and where its word goes if nothing is in the way.
pub data Wanted { at: Int, usual: Position }

data Box { x: F64, y: F64, width: F64, height: F64 }

fn square(place: Point, size: F64) -> Box {
  Box { x: place.x, y: place.y, width: size, height: size }
}

fn Box.area_shared(self, other: Box) -> F64 {
  shared(@x, @width, other.x, other.width) * shared(@y, @height, other.y, other.height)
}

fn shared(middle: F64, length: F64, other_middle: F64, other_length: F64) -> F64 {
  ((length + other_length) / 2.0 - (middle - other_middle).abs()).clamp(
    0.0,
    min(length, other_length),
  )
}

fn word_box(place: Point, position: Position) -> Box {
  Box {
    x: place.x + position.x * (reach + word_width / 2.0),
    y: place.y + position.y * (reach + word_height / 2.0),
    width: word_width,
    height: word_height,
  }
}

// A decided crossing's number goes beside it, so that it doesn't hide which strand is on top.
pub fn number_place(ring: Ring, braid: Braid, at: Int) -> Point {
  if braid.crossings[at].is_open() {
    cord.crossing_place(ring, braid, at)
  } else {
    cord.beside_crossing(ring, braid, at)
  }
}

// A position for each word on a small screen, where the crossings are too close together for the
// usual ones. There are at most four words, so every arrangement is tried.
pub fn arrange(ring: Ring, braid: Braid, words: [Wanted]) -> List<Position> {
  var crossings = List<Point>(), in_the_way = List<Box>()
  for at, crossing in braid.crossings {
    crossings.push(cord.crossing_place(ring, braid, at))
    size = if crossing.is_open() { number_size } else { decided_size }
    in_the_way.push(square(number_place(ring, braid, at), size))
    if not crossing.is_open() { in_the_way.push(square(crossings[at], ring.thickness)) }
  }

  var arrangements: List<List<Position>> = [[]]
  for _ in words {
    arrangements = arrangements.flat_map(begun => Position.all.map(next => begun + [next]))
  }

  arrangements.min_by(positions => cost(words, positions, crossings, in_the_way))
    else panic("there's always one")
}

// What matters most is that nothing is hidden or off the edge. Next it's that no word lies on
// another crossing's mark, and last that each is in its usual position.
fn cost(
  words: [Wanted],
  positions: [Position],
  crossings: [Point],
  in_the_way: [Box],
) -> (F64, F64, Int) {
  whole = Box { x: 0.0, y: 0.0, width: drawing.width, height: drawing.width }
  var boxes = List<Box>(), hidden = 0.0, strayed = 0.0, moved = 0
  for i, word in words {
    box = word_box(crossings[word.at], positions[i])
    hidden += box.area_shared(box) - box.area_shared(whole)
    hidden += in_the_way.sum(other => box.area_shared(other))
    hidden += boxes.sum(other => box.area_shared(other))
    for other in words {
      if other.at != word.at {
        strayed += box.area_shared(square(crossings[other.at], mark_size))
      }
    }

    if positions[i] != word.usual { moved += 1 }
    boxes.push(box)
  }

  (hidden, strayed, moved)
}

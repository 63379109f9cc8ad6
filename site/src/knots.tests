import ./braid { Way }
import ./deal { BoardSize }
import ./film { Film }
import ./jones { Polynomial }
import ./survey
import ./tighten

test "each knot has the determinant that the tables give it, and is told from the others" {
  tops = Knot.all.map(knot => fraction.of(knot.braid()).top)
  expect tops == [3, 5, 5, 7, 9, 11, 13, 7, 11, 13, 15, 17, 19, 21]
  expect Knot.all.all(knot => identify(knot.braid()) == knot)
}

test "a knot is known in a mirror, backward, or in disguise" {
  expect identify(from_counts([-3])) == Knot.trefoil
  expect identify(from_counts([2, 1, 3])) == Knot.miller
  expect identify(from_counts([2, -2])) == Knot.trefoil
  expect identify(from_counts([2, 1, -1])) is none
  expect identify(from_counts([4, 4])) is none
}

fn endings(board: Braid) -> List<Braid> {
  List.filled_by(1 << board.crossings.size, bits => {
    var ending = copy board
    for at, edit crossing in ending.crossings { crossing.way = Way.all[(bits >> at) & 1] }
    ending
  })
}

test "every ending of every board is named as it tightens, and every knot can be tied" {
  set_time_limit(120s)

  var tied = Set<Knot>()
  for board in BoardSize.all.flat_map(size => deal.boards(size)) {
    for ending in endings(board) {
      tight = tighten.tighten(ending).tight
      left = tight.crossings.size

      // The verdict names the tightened cord, and the cabinet the one that was played.
      expect identify(tight) == identify(ending)
      if identify(ending) is some(knot) {
        expect left == knot.braid().crossings.size
        tied.add(knot)
      } else {
        expect left <= 1 or left > 7
      }
    }
  }

  expect Knot.all.filter(knot => not tied.has(knot)) == []
}

// Schubert's name for a knot, which differs from its mirror image's unless they're the same knot.
fn schubert_form(tied: Braid) -> (Int, Int) {
  (top, bottom) = jones.handed_fraction(tied)
  inverse = List.filled_by(top, n => n).first_where(n => n * bottom % top == 1) else bottom
  (top, min(bottom, inverse))
}

test "the Jones polynomial tells apart all the knots that can be tied, but for one pair" {
  set_time_limit(120s)

  var tied = Map<(Int, Int), Braid>()
  for board in BoardSize.all.flat_map(size => deal.boards(size)) {
    for ending in endings(board) { tied[schubert_form(ending)] = ending }
  }

  found = tied.map((form, ending) => (form, jones.of_fraction(ending)))
  confused = found.filter(one => found.count(other => other.1 == one.1) > 1).map(one => one.0)

  // These are two knots of ten crossings, and their mirror images.
  expect confused.sorted() == [(49, 13), (49, 15), (49, 20), (49, 22)]
  expect found.size == 258
}

// Alexander's polynomial at 2, without its factors of 2, by Minkus's formula for a fraction.
fn alexander_of_fraction(tied: Braid) -> Int {
  (top, bottom) = jones.handed_fraction(tied)
  odd_bottom = if bottom % 2 == 1 { bottom } else { top - bottom }
  var powers: List<Int> = [0]
  for i in 1..top {
    powers.push(powers[i - 1] + (if i * odd_bottom / top % 2 == 0 { 1 } else { -1 }))
  }

  lowest = powers.min() else panic("it starts with one")
  var sum = 0
  for i, power in powers {
    sum += (if i % 2 == 0 { 1 } else { -1 }) * (1 << (power - lowest))
  }

  odd_part(sum.abs())
}

fn odd_part(number: Int) -> Int {
  if number % 2 == 0 { odd_part(number / 2) } else { number }
}

test "Alexander's polynomial tells that pair apart, and each is drawn as itself" {
  set_time_limit(120s)

  var tied = Map<(Int, Int), Braid>()
  for ending in deal.boards(:large).flat_map(board => endings(board)) {
    if fraction.of(ending).top.abs() == 49 { tied[schubert_form(ending)] = ending }
  }

  var found = List<(Polynomial, Int)>()
  for bottom in [13, 15, 20, 22] {
    ending = tied.get((49, bottom)) else panic("it can be tied")
    expected = alexander_of_fraction(ending)
    film = Film(ending)
    for moment in 0..=8 {
      crossings = survey.crossings_in(film.frame(film.length() * F64(moment) / 8.0).points)
      expect odd_part(survey.alexander_at(2, crossings)) == expected
    }

    found.push((jones.of_fraction(ending), expected))
  }

  expect found.all(one => found.count(other => other == one) == 1)
}

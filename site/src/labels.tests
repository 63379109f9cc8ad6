import random
import ./deal
import ./samples { board_named }

fn Box.overlaps(self, other: Box) -> Bool {
  2.0 * (@x - other.x).abs() < @width + other.width
    and 2.0 * (@y - other.y).abs() < @height + other.height
}

test "words that have room stay above and below" {
  board = board_named("313")
  words = [Wanted { at: 1, usual: :above }, Wanted { at: 1, usual: :below }]
  expect arrange(cord.ring_for(7), board, words) == [Position.above, :below]
}

test "on every large board, four marks on neighboring crossings leave room for each word" {
  set_time_limit(120s)

  var rng = random.new(1)
  ring = cord.ring_for(11)
  for board in deal.boards(:large) {
    for first in 0..9 {
      // Each turn decides one of three crossings, and locks another.
      var words = List<Wanted>()
      for usual in [Position.above, :below] {
        var near = [first, first + 1, first + 2]
        rng.shuffle(edit near)
        words.extend([Wanted { at: near[0], usual }, Wanted { at: near[1], usual }])
      }

      var braid = copy board, taken = List<Box>()
      for at in 0..11 {
        is_decided = rng.chance(0.5) and not words.any(word => word.at == at)
        if is_decided { braid = braid.supposing(at, :over) }
        size = if is_decided { decided_size } else { number_size }
        taken.push(square(number_place(ring, braid, at), size))
      }

      for i, position in arrange(ring, braid, words) {
        box = word_box(cord.crossing_place(ring, braid, words[i].at), position)
        expect box.x.abs() + box.width / 2.0 <= 500.0 and box.y.abs() + box.height / 2.0 <= 500.0
        expect not taken.any(other => other.overlaps(box))
        taken.push(box)
      }
    }
  }
}

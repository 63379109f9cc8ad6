import random
import ./deal
import ./model
import ./samples { board_named, random_turn, read_turn, write_turn }
import ./setup { Setup }

// The loser, the turn at which they lost, and each slip with its better turn.
fn findings(code: Str, first: Side, turns: Str) -> (Side, Int?, Text) {
  board = board_named(code)
  var round = Round(board, Setup { side: first, rival: :friend })
  for word in turns.words() { round = round.after(read_turn(word)) }

  review = Review(round)
  var slips = List<Text>()
  for at, judged in review.turns {
    if judged.better is some(better) { slips.push("{at + 1}: {write_turn(better)}") }
  }

  (review.loser, review.lost_at.map(at => at + 1), slips.join(", "))
}

test findings {
  "313", :knot, "1o 2o 3u 4o 5u 6o 7o"                    => (:circle, some(4), "1: 4o, 2: 3u2, 3: 3o, 4: 4u")
  "2122", :knot, "3u5 4o 1u 2u 7o 6u 5u"                  => (:circle, some(4), "1: 3o, 4: 5u2")
  "313", :knot, "4o 1o 2o 3o 5o 6o 7o"                    => (:circle, none, "")
  "313", :knot, "1o 3u2 4o 2u 5o 6o 7o"                   => (:knot, some(1), "1: 4o")
  "222122", :circle, "1o 2o 3u 4u 5o 6o 7u 8o 9o 10u 11u" => (:circle, some(11), "1: 7o, 8: 11o10, 11: 11o")
}

// The order that README.md gives, written out so that it doesn't depend on the list of legal turns.
fn best_by_model(game: Game) -> Turn? {
  in_order = game.legal_turns().sorted_by(turn => (turn.lock else -1, turn.at, turn.way != :over))
  in_order.first_where(turn => not model.mover_wins(game.after(turn)))
}

test "the model finds the same slips and the same better turns" (
  seed: u16,
  first: Side,
  is_small: Bool,
) {
  set_time_limit(120s)

  board = deal.pick(if is_small { :small } else { :medium }, none, seed)
  var rng = random.new(seed), round = Round(board, Setup { side: first, rival: :friend })
  var expected = List<Judged>()
  while not round.game.is_over() {
    before = round.game
    turn = random_turn(before, edit rng)
    round = round.after(turn)
    is_slip = model.mover_wins(before) and model.mover_wins(round.game)
    expected.push(Judged {
      before,
      turn,
      better: if is_slip { best_by_model(before) } else { none },
    })
  }

  review = Review(round)
  expect review.turns == expected

  // Whoever slips last loses, and with no slips it's whoever went second.
  last_slip = expected.find_last_where(judged => judged.is_slip())
  expect review.lost_at == last_slip
  expect review.loser == (last_slip.map(at => expected[at].before.mover) else first.other())
}

import ./braid { from_counts }
import ./game { Side }

fn start(counts: [Int], first: Side) -> Game {
  Game.start(from_counts(counts).shadow(), first) else panic("it's one loop")
}

test "on the trefoil's shadow, Circle wins by going against whatever Knot does" {
  expect can_win(start([3], :circle))

  // Knot could lock a crossing, but there's always another for Circle to spoil.
  expect not can_win(start([3], :knot))
}

test "a lock can win a game that would be lost without it" {
  game = start([2, 3], :knot)
  expect can_win(game)
  expect first_winning(game, game.turns().filter(turn => turn.lock is none)) is none
}

test "the last crossing is given the way that wins" {
  game = start([3], :knot).after(Turn { at: 0, way: :under }).after(Turn { at: 1, way: :under })
  expect first_winning(game, game.turns()) == Turn { at: 2, way: :under }
}

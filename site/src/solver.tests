import random
import ./deal
import ./game { Side }
import ./model
import ./samples { random_turn, start }

test "on the trefoil's shadow, Circle wins by going against whatever Knot does" {
  expect can_win(start([3], :circle))

  // Knot could lock a crossing, but there's always another for Circle to spoil.
  expect not can_win(start([3], :knot))
}

test "a lock can win a game that would be lost without it" {
  game = start([2, 3], :knot)
  expect can_win(game)
  expect first_winning(game, game.legal_turns().filter(turn => turn.lock is none)) is none
}

test "the last crossing is given the way that wins" {
  game = start([3], :knot).after(Turn { at: 0, way: :under }).after(Turn { at: 1, way: :under })
  expect first_winning(game, game.legal_turns()) == Turn { at: 2, way: :under }
}

test "it agrees with a model that only counts twists" (
  seed: Int,
  roll: u16,
  first: Side,
  size: deal.BoardSize,
) {
  set_time_limit(120s)

  var rng = random.new(seed)
  var game = Game.start(deal.pick(size, none, roll), first) else panic("it's one loop")
  while not game.is_over() {
    game = game.after(random_turn(game, edit rng))
    expect can_win(game) == model.mover_wins(game)
  }
}

test "on every board, it finds that whoever starts can win" {
  set_time_limit(120s)

  first = each(Side.knot, Side.circle)
  for board in deal.boards(each(deal.BoardSize.all)) { expect can_win(model.opening(board, first)) }
}

// No cord is worked out twice, so this is the work of a search, whatever the twists and the locks.
test "a search settles three ways for each undecided crossing, and no more" {
  (decided, cords) = each((0, 177_147), (4, 2187), (10, 3))
  var game = start([2, 2, 2, 1, 2, 2], :knot)
  for at in 0..decided { game = game.after(Turn { at, way: :over }) }

  var search = Search(game)
  _ = search.can_win(game)
  expect search.known.count(word => word != 0) == cords
}

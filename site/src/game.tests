import ./braid { from_counts }

fn figure_eight() -> Game {
  Game.start(from_counts([2, 2]).shadow(), :knot) else panic("it's one loop")
}

fn played(ways: [Way]) -> Game {
  var game = figure_eight()
  for at, way in ways { game = game.after(Turn { at, way }) }
  game
}

test "a board of two loops can't be played" {
  expect Game.start(from_counts([2, 1, 2]).shadow(), :knot) is none
}

test "the winner is known only at the end" {
  expect played([:over, :over, :over]).winner() is none
  expect played([:over, :over, :over, :over]).winner() == Side.knot
  expect played([:over, :under, :over, :over]).winner() == Side.circle
}

test "a crossing is decided only once, and must be on the board" {
  game = played([:over])
  expect not game.allows(Turn { at: 0, way: :under })
  expect not game.allows(Turn { at: 4, way: :under })
  expect not game.allows(Turn { at: -1, way: :under })
  expect not game.allows(Turn { at: 1, way: :under, lock: 0 })
  expect not game.allows(Turn { at: 1, way: :under, lock: 1 })
}

test "a lock holds for one turn of the other player's" {
  game = figure_eight().after(Turn { at: 0, way: :over, lock: 1 })
  expect not game.allows(Turn { at: 1, way: :under })
  expect not game.allows(Turn { at: 2, way: :under, lock: 1 })

  next = game.after(Turn { at: 2, way: :over })
  expect next.allows(Turn { at: 1, way: :over }) and next.allows(Turn { at: 3, way: :over })
  expect not next.has_lock(:knot) and next.has_lock(:circle)
}

test "with two crossings left, it's too late to lock" {
  expect played([:over]).can_lock()
  expect not played([:over, :over]).can_lock()
}

test "each turn is listed once" {
  // There are four crossings and two ways, and then no lock or one of the three others.
  expect figure_eight().legal_turns().size == 4 * 2 * 4
  expect played([:over, :over]).legal_turns().size == 4
}

import random
import ./braid { from_counts }
import ./deal
import ./game { Side }
import ./model

fn start(counts: [Int], first: Side) -> Game {
  Game.start(from_counts(counts).shadow(), first) else panic("it's one loop")
}

test "on the trefoil's shadow, Circle wins by going against whatever Knot does" {
  expect can_win(start([3], :circle))

  // Knot could lock a crossing, but there's always another for Circle to spoil.
  expect not can_win(start([3], :knot))
}

test "a lock can win a game that would be lost without it" {
  game = start([2, 3], :knot)
  expect can_win(game)
  expect first_winning(game, game.turns().filter(turn => turn.lock is none)) is none
}

test "the last crossing is given the way that wins" {
  game = start([3], :knot).after(Turn { at: 0, way: :under }).after(Turn { at: 1, way: :under })
  expect first_winning(game, game.turns()) == Turn { at: 2, way: :under }
}

test "it agrees with a model that only counts twists" (seed: Int, roll: u16, first: Side) {
  set_time_limit(120s)

  var rng = random.new(seed)
  var game = Game.start(deal.pick(:medium, none, roll), first) else panic("it's one loop")
  while not game.is_over() {
    // Most turns in the list use the lock, so it's often kept on purpose.
    keeps_lock = rng.chance(0.7)
    turns = game.turns().filter(turn => not keeps_lock or turn.lock is none)
    game = game.after(turns[rng.below(turns.size)])
    if game.braid.open_count() <= 7 { expect can_win(game) == model.mover_wins(game) }
  }
}

// The unfinished positions that play can reach from this one, which is counted too.
fn positions_from(game: Game) -> Int {
  var count = 0, level = Set.of([game])
  for _ in 0..game.braid.open_count() {
    count += level.size
    var next = Set<Game>()
    for position in level {
      for turn in position.turns() { next.add(position.after(turn)) }
    }

    level = next
  }

  count
}

// No position is worked out twice, so this limits every search. Which turns are allowed doesn't
// depend on the twists, or on which crossings are the undecided ones, so one board stands for all.
test "with seven crossings left, there are at most 17,235 positions to search" {
  set_time_limit(120s)

  // Either player may have used their lock already.
  first = Turn { at: 0, way: :over, lock: each(none, some(8)) }
  second = Turn { at: 1, way: :over, lock: each(none, some(7)) }
  count = positions_from(start([2, 1, 1, 3, 2], :knot).after(first).after(second))
  expect if first.lock is none and second.lock is none { count == 17_235 } else { count < 17_235 }
}

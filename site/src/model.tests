// A second account of the game, which shares no rules with the page. It only counts what's in each
// twist, so it's quick enough to solve whole boards.
import ./braid { Braid }
import ./game { Game, Side }

data Position {
  counts: List<Int>,
  open: List<Int>,
  wants_knot: Bool,
  locks: (Bool, Bool),
  locked_twist: Int?,
}

pub fn opening(board: Braid, first: Side) -> Game {
  Game.start(board, first) else panic("it's one loop")
}

pub fn mover_wins(game: Game) -> Bool {
  twists = game.braid.twists()
  position = Position {
    counts: twists.map(twist => game.braid.count_of(twist)),
    open: twists.map(twist => game.braid.crossings[twist.from..twist.to].count(c => c.way is none)),
    wants_knot: game.mover == :knot,
    locks: (game.mover_has_lock, game.waiter_has_lock),
    locked_twist: twists.find_where(twist => twist.from <= (game.locked else -1) < twist.to),
  }

  var known = Map<Position, Bool>()
  wins(position, edit known)
}

fn wins(position: Position, edit known: Map<Position, Bool>) -> Bool {
  if position.open.sum() == 0 {
    var top = 1, bottom = 0
    for count in position.counts { (top, bottom) = (count * top + bottom, top) }
    return (top.abs() != 1) == position.wants_knot
  }

  if known.get(position) is some(answer) { return answer }
  var answer = wins_locking(position, none, edit known)
  if position.locks.0 and position.open.sum() >= 3 {
    for twist in 0..position.open.size {
      answer = answer or wins_locking(position, twist, edit known)
    }
  }

  known[position] = answer
  answer
}

fn wins_locking(position: Position, lock: Int?, edit known: Map<Position, Bool>) -> Bool {
  var free = copy position.open
  if position.locked_twist is some(twist) { free[twist] -= 1 }
  if lock is some(twist) { free[twist] -= 1 }
  if free.any(left => left < 0) { return false }

  for twist, left in free {
    if left == 0 { continue }
    for sign in [1, -1] {
      var next = Position {
        ..position,
        wants_knot: not position.wants_knot,
        locks: (position.locks.1, position.locks.0 and lock is none),
        locked_twist: lock,
      }

      next.counts[twist] += sign
      next.open[twist] -= 1
      if not wins(next, edit known) { return true }
    }
  }

  false
}

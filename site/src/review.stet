// Where a finished game was won and lost. A Review is the findings that Look back shows.
import ./game { Game, Side, Turn }
import ./outlook
import ./round { Round }
import ./solver { is_best, is_winning, is_won }

// A turn, with the position that it was played in. Only a slip has a better turn.
pub data Judged { before: Game, turn: Turn, better: Turn? }

pub fn Judged.is_slip(self) -> Bool { @better is not none }

pub type Review {
  pub readonly turns: List<Judged>,
  pub readonly loser: Side,
  // The loser's last slip, as a position in `turns`.
  pub readonly lost_at: Int?,
}

pub fn Review.new(round: Round) -> Review {
  require round.game.is_over()
  claim round.game.winner() == result.loser.other()

  // Every position is one that the game passed through.
  claim result.turns.size == round.history.size
  claim every at, judged in result.turns { is_turn_of(round, at, judged) }

  claim every judged in result.turns { is_judged_rightly(judged) }
  claim if result.lost_at is some(at) {
    0 <= at < result.turns.size and is_slip_by(result.turns[at], result.loser)
  }

  claim every at, judged in result.turns {
    if is_slip_by(judged, result.loser) { at <= (result.lost_at else -1) }
  }

  // The summary never blames a turn, or says there was no hope, if the loser could still force a
  // win later.
  claim every at, judged in result.turns {
    if at > (result.lost_at else -1) and judged.before.mover == result.loser {
      not is_won(judged.before)
    }
  }

  winner = round.game.winner() else panic("the game isn't over")
  loser = winner.other()
  turns =
    List.filled_by(round.history.size, at => judge(round.game_before(at), round.history[at].turn))
  lost_at = turns.find_last_where(judged => judged.is_slip() and judged.before.mover == loser)
  proof no_hope_after(round, turns, loser, lost_at else -1)
  Review { turns, loser, lost_at }
}

fn judge(before: Game, turn: Turn) -> Judged {
  require before.allows(turn) and before.braid.crossings.size <= outlook.most_searched_crossings
  claim result.before == before and result.turn == turn and is_judged_rightly(result)

  was_winning = not solver.can_win(before.after(turn))
  Judged { before, turn, better: if was_winning { none } else { solver.best_turn(before) } }
}

spec fn is_turn_of(round: Round, at: Int, judged: Judged) -> Bool {
  0 <= at < round.history.size
    and judged.turn == round.history[at].turn
    and round.reached_after(at) == judged.before
}

// A slip's player could force a win before it, and couldn't after it.
spec fn is_slip_by(judged: Judged, side: Side) -> Bool {
  judged.before.mover == side
    and is_won(judged.before)
    and not is_winning(judged.before, judged.turn)
}

spec fn is_judged_rightly(judged: Judged) -> Bool {
  better = judged.better else return not is_slip_by(judged, judged.before.mover)
  is_slip_by(judged, judged.before.mover) and is_best(judged.before, better)
}

// Whether this side can force a win, whoever is to move.
spec fn favors(game: Game, side: Side) -> Bool { is_won(game) == (game.mover == side) }

proof fn no_hope_after(round: Round, turns: [Judged], loser: Side, last_slip: Int) {
  require turns.size == round.history.size and -1 <= last_slip < turns.size
  require every at, judged in turns { is_turn_of(round, at, judged) }
  require every at in last_slip + 1..turns.size { not is_slip_by(turns[at], loser) }
  require not favors(round.game, loser)
  claim every at in last_slip + 1..turns.size { not favors(turns[at].before, loser) }
  decreases turns.size - last_slip

  spec next = last_slip + 1
  if next < turns.size {
    no_hope_after(round, turns, loser, next)
    prove round.reached_after(next + 1) == (turns.get(next + 1)?.before else round.game)
  }
}

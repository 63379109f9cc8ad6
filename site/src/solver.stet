// Perfect play, by looking ahead to the end of the game.
import ./fraction
import ./game { Game, Turn }

// Whether the player to move can win, whatever the other does. This is the definition that the
// search is held to, and is never run.
pub spec fn is_won(game: Game) -> Bool {
  decreases game.braid.open_count()

  if game.is_over() {
    return (fraction.determinant(game.braid) == 1) == (game.mover == :circle)
  }

  any turn: Turn { game.allows(turn) and not is_won(game.after(turn)) }
}

pub spec fn is_winning(game: Game, turn: Turn) -> Bool {
  game.allows(turn) and not is_won(game.after(turn))
}

// The positions that a search has settled. Most can be reached by the same turns in many orders,
// and the page waits while it searches, so none is ever worked out twice.
type Search { known: Map<Game, Bool> = Map() }
  claim every game, answer in @known { answer == is_won(game) }

pub fn can_win(game: Game) -> Bool {
  claim result == is_won(game)

  var search = Search {}
  search.can_win(game)
}

pub fn first_winning(game: Game, turns: [Turn]) -> Turn? {
  require every turn in turns { game.allows(turn) }
  claim if result is some(found) { is_winning(game, found) }
  claim if result is none {
    every turn in turns { not is_winning(game, turn) }
  }

  var search = Search {}
  search.first_winning(game, turns)
}

fn Search.can_win(edit self, game: Game) -> Bool {
  claim result == is_won(game)
  claim terminates

  // Each position whose turns are tried is a new one, and is remembered.
  claim Game.turns.calls.size <= @known.size - old @known.size
  claim every seen, _ in @known {
    (old @known).has(seen) or seen.braid.open_count() <= game.braid.open_count()
  }

  decreases (game.braid.open_count(), 1)

  if game.winner() is some(winner) { return winner == game.mover }
  if @known.get(game) is some(answer) { return answer }
  answer = @first_winning(game, game.turns()) is not none
  @known[game] = answer
  answer
}

fn Search.first_winning(edit self, game: Game, turns: [Turn]) -> Turn? {
  proved require every turn in turns { game.allows(turn) }
  claim if result is some(found) { is_winning(game, found) }
  claim if result is none {
    every turn in turns { not is_winning(game, turn) }
  }

  claim terminates

  // It only adds later positions, so this one is still new when its answer is known.
  claim Game.turns.calls.size <= @known.size - old @known.size
  claim every seen, _ in @known {
    (old @known).has(seen) or seen.braid.open_count() < game.braid.open_count()
  }

  decreases (game.braid.open_count(), 0)

  for turn in turns {
    if not @can_win(game.after(turn)) { return turn }
  }

  none
}

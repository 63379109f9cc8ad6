// Perfect play, by looking ahead to the end of the game.
import ./fraction
import ./game { Game, Turn }

// Whether the player to move can win, whatever the other does. This is the definition that the
// search is held to, and is never run.
pub spec fn is_won(game: Game) -> Bool {
  decreases game.braid.open_count()

  if game.is_over() {
    return (fraction.determinant(game.braid) == 1) == (game.mover == :circle)
  }

  any turn: Turn { game.allows(turn) and not is_won(game.after(turn)) }
}

pub spec fn is_winning(game: Game, turn: Turn) -> Bool {
  game.allows(turn) and not is_won(game.after(turn))
}

pub fn can_win(game: Game) -> Bool {
  claim result == is_won(game)

  if game.winner() is some(winner) { return winner == game.mover }
  first_winning(game, game.turns()) is not none
}

pub fn first_winning(game: Game, turns: [Turn]) -> Turn? {
  require every turn in turns { game.allows(turn) }
  claim if result is some(found) { is_winning(game, found) }
  claim if result is none {
    every turn in turns { not is_winning(game, turn) }
  }

  for turn in turns {
    if not can_win(game.after(turn)) { return turn }
  }

  none
}

// The sentences that describe a game.
import ./game { Side, Turn }
import ./setup { Setup }

fn is_you(setup: Setup, side: Side) -> Bool { setup.rival != :friend and side == setup.side }

pub fn whose_turn(setup: Setup, side: Side) -> Text {
  if is_you(setup, side) { "Your turn" } else { "{setup.name_of(side)}’s turn" }
}

pub fn victory(setup: Setup, winner: Side) -> Text {
  if is_you(setup, winner) { "You win" } else { "{setup.name_of(winner)} wins" }
}

pub fn turn_taken(who: Str, turn: Turn) -> Text {
  choice = "{who} put crossing {turn.at + 1} {turn.way.name}"
  lock = turn.lock else return "{choice}."
  "{choice}, and locked crossing {lock + 1}."
}

// The sentences that describe a game.
import ./game { Turn }

pub fn turn_taken(who: Str, turn: Turn) -> Text {
  choice = "{who} put crossing {turn.at + 1} {turn.way.name}"
  lock = turn.lock else return "{choice}."
  "{choice}, and locked crossing {lock + 1}."
}

// What a tab keeps of its game. It holds turns and never a position, so the only way back to the
// table is to play them again by the rules.
import json { Json }
import ./braid { Braid }
import ./deal
import ./game { Turn }
import ./round { PlayedTurn, Round }
import ./setup { Rival, Setup }

pub data SavedGame {
  board: Text,
  setup: Setup,
  turns: List<Turn>,
  rivals: List<Rival> = [],
  is_helped: Bool,
  practice_from: Int? = none,
}

SavedGame is Json

pub fn SavedGame.new(round: Round) -> SavedGame {
  SavedGame {
    board: deal.code(round.board),
    setup: round.setup,
    turns: round.history.map(played => played.turn),
    rivals: round.history.map(played => played.rival),
    is_helped: round.is_helped,
    practice_from: round.practice_from,
  }
}

// A save lists its rivals apart from its turns, since older ones have none. Theirs could only be
// the setup's.
fn SavedGame.history(self) -> List<PlayedTurn> {
  claim result.size == @turns.size
  claim every at, played in result {
    played.turn == @turns[at] and played.rival == (@rivals.get(at) else @setup.rival)
  }

  List.filled_by(@turns.size, at => {
    PlayedTurn { turn: @turns[at], rival: @rivals.get(at) else @setup.rival }
  })
}

// Returns none unless it's an unfinished game on this board, and was played fairly.
pub fn SavedGame.resume(self, board: Braid) -> Round? {
  proved require deal.is_as_promised(board)
  claim if result is some(round) {
    round.board == board
      and SavedGame(round) == SavedGame { ..self, rivals: @history().map(played => played.rival) }
  }

  // A finished game has been counted, so it must never come back.
  claim if result is some(round) { not round.game.is_over() }

  if @board != deal.code(board) { return none }
  round = try Round.replayed(board, @setup, @history(), @is_helped, practice_from: @practice_from)
  if round.game.is_over() { none } else { round }
}

// A reload never changes an unfinished game.
pub proof fn comes_back(round: Round) {
  require not round.game.is_over()
  claim json.try_decode<SavedGame>(json.encode(SavedGame(round))) is some(saved)
    and saved.resume(round.board) == round
}

// What a tab keeps of its game. It holds turns and never a position, so the only way back to the
// table is to play them again by the rules.
import json { Json }
import ./braid { Braid }
import ./deal
import ./game { Turn }
import ./round { Round }
import ./setup { Rival, Setup }

pub data SavedGame {
  board: Text,
  setup: Setup,
  turns: List<Turn>,
  rivals: List<Rival> = [],
  is_helped: Bool,
  practice_from: Int? = none,
}

SavedGame is Json

pub fn SavedGame.new(round: Round) -> SavedGame {
  SavedGame {
    board: deal.code(round.board),
    setup: round.setup,
    turns: round.turns,
    rivals: round.rivals,
    is_helped: round.is_helped,
    practice_from: round.practice_from,
  }
}

// Older saves name no rival for their turns, since it could only be the setup's.
fn SavedGame.rival_of_each_turn(self) -> List<Rival> {
  claim result.size == @turns.size
  claim every at, rival in result { rival == (@rivals.get(at) else @setup.rival) }

  List.filled_by(@turns.size, at => @rivals.get(at) else @setup.rival)
}

// Returns none unless it's an unfinished game on this board, and was played fairly.
pub fn SavedGame.resume(self, board: Braid) -> Round? {
  proved require deal.is_as_promised(board)
  claim if result is some(round) {
    round.board == board and SavedGame(round) == SavedGame { ..self, rivals: @rival_of_each_turn() }
  }

  // A finished game has been counted, so it must never come back.
  claim if result is some(round) { not round.game.is_over() }

  if @board != deal.code(board) { return none }
  rivals = @rival_of_each_turn()
  round =
    try Round.replayed(board, @setup, @turns, rivals, @is_helped, practice_from: @practice_from)
  if round.game.is_over() { none } else { round }
}

// A reload never changes an unfinished game.
pub proof fn comes_back(round: Round) {
  require not round.game.is_over()
  claim json.try_decode<SavedGame>(json.encode(SavedGame(round))) is some(saved)
    and saved.resume(round.board) == round
}

// One game between two particular players. Only this file can move a round on, so what's claimed
// here holds for every turn that the page plays, whichever handler or task asks for it.
import ./braid { Braid }
import ./deal
import ./game { Game, Turn }
import ./opponent
import ./setup { Rival, Setup }
import ./solver

// A round has its own setup, so that a choice made in another tab can't change a game midway.
pub type Round {
  pub readonly setup: Setup,
  pub readonly board: Braid,
  pub readonly game: Game,
  pub readonly turns: List<Turn> = [],
  // Whether a turn has been taken back, or a hint has been given.
  pub readonly is_helped: Bool = false,
  // For practice, how many turns had been played when it began.
  pub readonly practice_from: Int? = none,
}
  // Wherever the board came from, it's one that might have been dealt, and the game stays on it.
  claim deal.is_as_promised(@board)
  claim @game.braid.has_shape_of(@board)
  // Whatever was saved, the position is the one that fair turns have led to.
  claim reached(@board, @setup, @turns) == @game
  // Practice never goes back past where it began.
  claim if @practice_from is some(count) { 0 <= count <= @turns.size }

pub fn Round.new(board: Braid, setup: Setup) -> Round {
  proved require deal.is_as_promised(board)
  claim result.setup == setup and result.board == board and result.game.braid == board
  claim (result.game.mover == setup.side) == (setup.starter == :you)
  claim result.turns.is_empty() and not result.is_helped and not result.is_practice()

  game = Game.start(board, setup.first_mover()) else panic("only single loops are dealt")
  Round { setup, board, game }
}

// A new, ordinary game on the same board.
pub fn Round.again(self, setup: Setup) -> Round { Round(@board, setup) }

// The round after these turns, or none if one of them isn't fair, or practice can't have begun
// there.
pub fn Round.replayed(
  board: Braid,
  setup: Setup,
  turns: [Turn],
  is_helped: Bool,
  practice_from: Int? = none,
) -> Round? {
  proved require deal.is_as_promised(board)
  claim (result is none)
    == (reached(board, setup, turns) is none or not (0 <= (practice_from else 0) <= turns.size))
  claim if result is some(round) {
    round.board == board
      and round.setup == setup
      and round.turns == turns
      and round.is_helped == is_helped
      and round.practice_from == practice_from
  }

  if practice_from is some(count) and not (0 <= count <= turns.size) { return none }
  var round = Round(board, setup)
  for at, turn in turns {
    invariant round.board == board and round.setup == setup and round.turns == turns[..at]

    proof is_fair_throughout(board, setup, turns, at + 1)
    if not round.accepts(turn) { return none }
    round = round.moved_on(turn)
  }

  Round { ..round, is_helped, practice_from }
}

// A turn that's said to be the page's can't be one that throws away a win that it would have seen.
fn Round.accepts(self, turn: Turn) -> Bool {
  claim result == is_fair(@setup, @game, turn)

  if not @game.allows(turn) { return false }
  skill = @setup.rival.skill else return true
  if not @is_pages_turn() or @game.braid.open_count() > skill.foresight { return true }
  not solver.can_win(@game.after(turn)) or not solver.can_win(@game)
}

pub fn Round.is_practice(self) -> Bool { @practice_from is not none }

pub fn Round.last_turn(self) -> Turn? { @turns.last() }

pub fn Round.is_pages_turn(self) -> Bool {
  claim result == (not @game.is_over() and @setup.rival != :friend and @game.mover != @setup.side)

  not @game.is_over() and @setup.is_page(@game.mover)
}

pub fn Round.is_players_turn(self) -> Bool { not @game.is_over() and not @is_pages_turn() }

// The round after a person's turn. Nobody can take the page's turn for it.
pub fn Round.after(self, turn: Turn) -> Round {
  proved require not @is_pages_turn()
  require @game.allows(turn)
  claim result.last_turn() == turn and is_one_turn_on(self, result)

  @moved_on(turn)
}

// The round after the page's own turn. The seed settles which of several good turns that is.
pub fn Round.answered(self, seed: Int) -> Round {
  require @is_pages_turn()
  claim is_one_turn_on(self, result)
  claim terminates
  claim never panics except ["deep recursion"]

  // If the page could force a win, it still can, whatever the reply.
  claim if are_few(@game.braid.open_count(), @setup.rival) and solver.is_won(@game) {
    not solver.is_won(result.game)
  }

  skill = @setup.rival.skill else panic("a friend plays their own turns")
  @moved_on(opponent.choose(@game, skill, seed))
}

fn Round.moved_on(take self, turn: Turn) -> Round {
  require @game.allows(turn)
  proved require is_fair(@setup, @game, turn)

  Round { ..self, game: @game.after(turn), turns: @turns + [turn] }
}

// Taking back undoes a person's last turn, along with any answer that the page has made to it.
fn Round.turns_to_undo(self) -> Int {
  if @setup.is_page(@game.mover.other()) { 2 } else { 1 }
}

pub fn Round.can_take_back(self) -> Bool {
  not @game.is_over() and @turns.size - @turns_to_undo() >= (@practice_from else 0)
}

pub fn Round.taken_back(self) -> Round {
  require @can_take_back()
  claim result.is_helped and result.setup == @setup and result.board == @board
  claim result.turns.size < @turns.size and result.turns == @turns[..result.turns.size]
  claim result.practice_from == @practice_from

  Round {
    ..@rewound(@turns.size - @turns_to_undo()),
    is_helped: true,
    practice_from: @practice_from,
  }
}

// Practice that starts just before one of the turns, counting from 0.
pub fn Round.practice_before(self, at: Int) -> Round {
  require 0 <= at < @turns.size
  claim result.board == @board and result.setup == @setup and result.turns == @turns[..at]
  claim result.practice_from == at and not result.game.is_over() and not result.can_take_back()

  proof is_fair_throughout(@board, @setup, @turns, at + 1)
  Round { ..@rewound(at), practice_from: at }
}

// The position just before one of the turns, counting from 0.
pub fn Round.game_before(self, at: Int) -> Game {
  require 0 <= at < @turns.size
  claim reached(@board, @setup, @turns[..at]) == result and result.allows(@turns[at])
  claim result.braid.has_shape_of(@board)

  proof is_fair_throughout(@board, @setup, @turns, at + 1)
  @rewound(at).game
}

// A new round in which the first `count` turns have been played again.
fn Round.rewound(self, count: Int) -> Round {
  require 0 <= count <= @turns.size
  claim result.board == @board and result.setup == @setup and result.turns == @turns[..count]

  var round = @again(@setup)
  for at in 0..count {
    invariant round.board == @board and round.setup == @setup and round.turns == @turns[..at]

    proof is_fair_throughout(@board, @setup, @turns, at + 1)
    round = round.moved_on(@turns[at])
  }

  round
}

pub fn Round.hinted(self) -> Round {
  claim result.is_helped and result.turns == @turns and result.practice_from == @practice_from

  Round { ..self, is_helped: true }
}

// The same players have got one legal turn further, and that's the turn that's reported. A turn
// neither counts as help nor washes it off, and practice stays practice.
pub spec fn is_one_turn_on(before: Round, after: Round) -> Bool {
  turn = after.last_turn() else return false
  after.setup == before.setup
    and after.turns == before.turns + [turn]
    and after.is_helped == before.is_helped
    and after.practice_from == before.practice_from
    and before.game.allows(turn)
    and after.game == before.game.after(turn)
}

// The position after these turns, or none if one of them isn't fair.
pub spec fn reached(board: Braid, setup: Setup, turns: [Turn]) -> Game? {
  require deal.is_as_promised(board)

  last = turns.last() else return Game.start(board, setup.first_mover())
  before = try reached(board, setup, turns[..turns.size - 1])
  if is_fair(setup, before, last) { before.after(last) } else { none }
}

pub spec fn is_fair(setup: Setup, game: Game, turn: Turn) -> Bool {
  must_win = setup.is_page(game.mover)
    and are_few(game.braid.open_count(), setup.rival)
    and solver.is_won(game)
  if must_win { solver.is_winning(game, turn) } else { game.allows(turn) }
}

proof fn is_fair_throughout(board: Braid, setup: Setup, turns: [Turn], count: Int) {
  require deal.is_as_promised(board) and 0 <= count <= turns.size
  claim if reached(board, setup, turns) is not none {
    reached(board, setup, turns[..count]) is not none
  }

  if count < turns.size {
    is_fair_throughout(board, setup, turns[..turns.size - 1], count)
  }
}

// What players are promised. The numbers are written out, so that a slip in the tables of rivals
// and skills can't change the promise along with the play.
pub spec fn are_few(undecided: Int, rival: Rival) -> Bool {
  undecided <= (if rival == :sharp { 7 } else { 4 })
}

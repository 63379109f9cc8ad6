// One game between two particular players. Only this file can move a round on, so what's claimed
// here holds for every turn that the page plays, whichever handler or task asks for it.
import ./braid { Braid }
import ./deal
import ./game { Game, Turn }
import ./opponent
import ./setup { Rival, Setup }
import ./solver

// A turn, and the rival as it was taken. A switch changes only the setup's, which is for turns to
// come.
pub data PlayedTurn { turn: Turn, rival: Rival }

// A round has its own setup, so that a choice made in another tab can't change a game midway.
pub type Round {
  pub readonly setup: Setup,
  pub readonly board: Braid,
  pub readonly game: Game,
  pub readonly history: List<PlayedTurn> = [],
  // Whether a turn has been taken back, or a hint has been given.
  pub readonly is_helped: Bool = false,
  // For practice, how many turns had been played when it began.
  pub readonly practice_from: Int? = none,
}
  // Wherever the board came from, it's one that might have been dealt, and the game stays on it.
  claim deal.is_as_promised(@board)
  claim @game.braid.has_shape_of(@board)
  // Whatever was saved, the position is the one that fair turns have led to.
  claim reached(@board, @setup, @history) == @game
  // Practice never goes back past where it began.
  claim if @practice_from is some(count) { 0 <= count <= @history.size }

pub fn Round.new(board: Braid, setup: Setup) -> Round {
  proved require deal.is_as_promised(board)
  claim result.setup == setup and result.board == board and result.game.braid == board
  claim (result.game.mover == setup.side) == (setup.starter == :you)
  claim result.history.is_empty() and not result.is_helped and not result.is_practice()

  game = Game.start(board, setup.first_mover()) else panic("only single loops are dealt")
  Round { setup, board, game }
}

// A new, ordinary game on the same board.
pub fn Round.again(self, setup: Setup) -> Round { Round(@board, setup) }

// The round after these turns, or none if one of them isn't fair, or practice can't have begun
// there. They come from a save, so each is checked, which can take two searches.
pub fn Round.replayed(
  board: Braid,
  setup: Setup,
  history: [PlayedTurn],
  is_helped: Bool,
  practice_from: Int? = none,
) -> Round? {
  proved require deal.is_as_promised(board)
  claim (result is none)
    == (reached(board, setup, history) is none or not (0 <= (practice_from else 0) <= history.size))
  claim if result is some(round) {
    round.board == board
      and round.setup == setup
      and round.history == history
      and round.is_helped == is_helped
      and round.practice_from == practice_from
  }

  if practice_from is some(count) and not (0 <= count <= history.size) { return none }
  var round = Round(board, setup)
  for at, played in history {
    invariant round.board == board and round.setup == setup and round.history == history[..at]

    proof is_fair_throughout(board, setup, history, at + 1)
    if not round.accepts(played) { return none }
    round = round.moved_on(played)
  }

  Round { ..round, is_helped, practice_from }
}

// A turn that's said to be the page's can't be one that throws away a win that it would have seen.
fn Round.accepts(self, played: PlayedTurn) -> Bool {
  claim result == is_fair(@setup, played.rival, @game, played.turn)

  PlayedTurn { turn, rival } = played
  if not @game.allows(turn) or (rival == :friend) != (@setup.rival == :friend) { return false }
  skill = rival.skill else return true
  if not @is_pages_turn() or @game.braid.open_count() > skill.foresight { return true }
  not solver.can_win(@game.after(turn)) or not solver.can_win(@game)
}

pub fn Round.is_practice(self) -> Bool { @practice_from is not none }

pub fn Round.last_turn(self) -> Turn? { @history.last()?.turn }

pub fn Round.is_pages_turn(self) -> Bool {
  claim result == (not @game.is_over() and @setup.rival != :friend and @game.mover != @setup.side)

  not @game.is_over() and @setup.is_page(@game.mover)
}

pub fn Round.is_players_turn(self) -> Bool { not @game.is_over() and not @is_pages_turn() }

// The round after a person's turn. Nobody can take the page's turn for it.
pub fn Round.after(self, turn: Turn) -> Round {
  proved require not @is_pages_turn()
  require @game.allows(turn)
  claim result.last_turn() == turn and is_one_turn_on(self, result)

  @moved_on(PlayedTurn { turn, rival: @setup.rival })
}

// The round after the page's own turn. The seed settles which of several good turns that is.
pub fn Round.answered(self, seed: Int) -> Round {
  require @is_pages_turn()
  claim is_one_turn_on(self, result)
  claim terminates
  claim never panics except ["deep recursion"]

  // It plays at the strength that's marked now, whatever it was for earlier turns.
  claim result.last_turn()
    == opponent.choose(@game, if @setup.rival == :sharp { :sharp } else { :gentle }, seed)

  // If the page could force a win, it still can, whatever the reply.
  claim if are_few(@game.braid.open_count(), @setup.rival) and solver.is_won(@game) {
    not solver.is_won(result.game)
  }

  skill = @setup.rival.skill else panic("a friend plays their own turns")
  @moved_on(PlayedTurn { turn: opponent.choose(@game, skill, seed), rival: @setup.rival })
}

fn Round.moved_on(take self, played: PlayedTurn) -> Round {
  require @game.allows(played.turn)
  proved require is_fair(@setup, played.rival, @game, played.turn)

  Round { ..self, game: @game.after(played.turn), history: @history + [played] }
}

pub fn Round.can_switch(self) -> Bool { @setup.rival != :friend and not @game.is_over() }

// The same round, with the page at another strength from its next turn.
pub fn Round.switched_to(self, rival: Rival) -> Round {
  require @can_switch() and rival != :friend
  claim result.setup == Setup { ..@setup, rival }

  // The cord, the locks and whose turn it is all stay, and a switch is neither a turn nor help.
  claim result.board == @board and result.game == @game
  claim result.is_pages_turn() == @is_pages_turn() and result.can_take_back() == @can_take_back()
  claim result.history == @history
  claim result.is_helped == @is_helped and result.practice_from == @practice_from

  Round { ..self, setup: Setup { ..@setup, rival } }
}

// Taking back undoes a person's last turn, along with any answer that the page has made to it.
fn Round.turns_to_take_back(self) -> Int {
  if @setup.is_page(@game.mover.other()) { 2 } else { 1 }
}

pub fn Round.can_take_back(self) -> Bool {
  not @game.is_over() and @history.size - @turns_to_take_back() >= (@practice_from else 0)
}

pub fn Round.taken_back(self) -> Round {
  require @can_take_back()
  claim result.is_helped and result.setup == @setup and result.board == @board
  claim result.history.size < @history.size and result.history == @history[..result.history.size]
  claim result.practice_from == @practice_from

  Round {
    ..@rewound(@history.size - @turns_to_take_back()),
    is_helped: true,
    practice_from: @practice_from,
  }
}

// Practice that starts just before one of the turns, counting from 0.
pub fn Round.practice_before(self, at: Int) -> Round {
  require 0 <= at < @history.size
  claim result.board == @board and result.setup == @setup and result.history == @history[..at]
  claim result.practice_from == at and not result.game.is_over() and not result.can_take_back()

  proof is_fair_throughout(@board, @setup, @history, at + 1)
  Round { ..@rewound(at), practice_from: at }
}

// The position just before one of the turns, counting from 0.
pub fn Round.game_before(self, at: Int) -> Game {
  require 0 <= at < @history.size
  claim @reached_after(at) == result and result.allows(@history[at].turn)
  claim result.braid.has_shape_of(@board)

  proof is_fair_throughout(@board, @setup, @history, at + 1)
  @rewound(at).game
}

// A new round in which the first `count` turns have been played again. Unlike `replayed`, it
// checks nothing and so never searches, since a round's own turns are proved to be fair.
fn Round.rewound(self, count: Int) -> Round {
  require 0 <= count <= @history.size
  claim result.board == @board and result.setup == @setup and result.history == @history[..count]

  var round = @again(@setup)
  for at in 0..count {
    invariant round.board == @board and round.setup == @setup and round.history == @history[..at]

    proof is_fair_throughout(@board, @setup, @history, at + 1)
    round = round.moved_on(@history[at])
  }

  round
}

pub fn Round.hinted(self) -> Round {
  claim result.is_helped and result.history == @history and result.practice_from == @practice_from

  Round { ..self, is_helped: true }
}

// The same players have got one legal turn further, and that's the turn that's reported, at the
// strength that was marked. A turn neither counts as help nor washes it off, and practice stays
// practice.
pub spec fn is_one_turn_on(before: Round, after: Round) -> Bool {
  turn = after.last_turn() else return false
  after.setup == before.setup
    and after.history == before.history + [PlayedTurn { turn, rival: before.setup.rival }]
    and after.is_helped == before.is_helped
    and after.practice_from == before.practice_from
    and before.game.allows(turn)
    and after.game == before.game.after(turn)
}

// The position after this round's first `count` turns.
pub spec fn Round.reached_after(self, count: Int) -> Game? {
  require 0 <= count <= @history.size

  reached(@board, @setup, @history[..count])
}

// The position after these turns, or none if one of them isn't fair.
pub spec fn reached(board: Braid, setup: Setup, history: [PlayedTurn]) -> Game? {
  require deal.is_as_promised(board)

  last = history.last() else return Game.start(board, setup.first_mover())
  before = try reached(board, setup, history[..history.size - 1])
  if is_fair(setup, last.rival, before, last.turn) { before.after(last.turn) } else { none }
}

// A turn is held to the strength that it was taken at. A friend and the page never change places.
pub spec fn is_fair(setup: Setup, rival: Rival, game: Game, turn: Turn) -> Bool {
  if (rival == :friend) != (setup.rival == :friend) { return false }
  must_win =
    setup.is_page(game.mover) and are_few(game.braid.open_count(), rival) and solver.is_won(game)
  if must_win { solver.is_winning(game, turn) } else { game.allows(turn) }
}

proof fn is_fair_throughout(board: Braid, setup: Setup, history: [PlayedTurn], count: Int) {
  require deal.is_as_promised(board) and 0 <= count <= history.size
  claim if reached(board, setup, history) is not none {
    reached(board, setup, history[..count]) is not none
  }

  if count < history.size {
    is_fair_throughout(board, setup, history[..history.size - 1], count)
  }
}

// What players are promised. The numbers are written out, so that a slip in the tables of rivals
// and skills can't change the promise along with the play.
pub spec fn are_few(undecided: Int, rival: Rival) -> Bool {
  undecided <= (if rival == :sharp { 7 } else { 4 })
}

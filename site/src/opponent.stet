// How the page chooses its turns. A hunch puts the turns in order, and near the end of the game the
// exact search has the last word.
import random
import ./braid { Braid, Way }
import ./fraction
import ./game { Game, Side, Turn, fewest_for_lock }
import ./outlook
import ./solver

// Once no more than `foresight` crossings are undecided, the page plays perfectly.
pub table Skill | foresight: Int {
  gentle        | 4
  sharp         | 7
}

// The seed settles which of several equally good turns is played.
pub fn choose(game: Game, skill: Skill, seed: Int) -> Turn {
  require not game.is_over() and game.braid.crossings.size <= outlook.most_searched_crossings
  claim terminates
  claim never panics except ["deep recursion"]
  claim game.allows(result)
  claim if game.braid.open_count() <= skill.foresight and solver.is_won(game) {
    solver.is_winning(game, result)
  }

  turns = by_preference(game, skill, seed)
  if game.braid.open_count() <= skill.foresight {
    if solver.first_winning(game, turns) is some(turn) { return turn }
  }

  turns[0]
}

pub type Hint = lost | play(Turn)

pub fn hint(game: Game) -> Hint {
  require not game.is_over() and game.braid.crossings.size <= outlook.most_searched_crossings
  claim terminates
  claim never panics except ["deep recursion"]
  claim if result is :play(turn) { solver.is_best(game, turn) }
  claim if result is :lost { not solver.is_won(game) }

  turn = solver.best_turn(game) else return :lost
  :play(turn)
}

fn by_preference(game: Game, skill: Skill, seed: Int) -> List<Turn> {
  claim is_permutation(result, game.legal_turns())

  var turns = game.legal_turns(), rng = random.new(seed)
  rng.shuffle(edit turns)
  odds = if skill == :sharp { odds_of_choices(game) } else { Map() }

  // The lock is saved for when it's needed, or for the last turn on which it can be used.
  is_last_chance = game.braid.open_count() < fewest_for_lock + 2
  turns.sort_by(turn => {
    is_untimely = (turn.lock is not none) != is_last_chance
    (is_untimely, -(odds.get((turn.at, turn.way)) else 0))
  })

  turns
}

// For each choice that the mover has, how many of the endings that follow it they would win.
fn odds_of_choices(game: Game) -> Map<(Int, Way), Int> {
  Map.of(game.legal_turns().filter(turn => turn.lock is none), turn => {
    var braid = copy game.after(turn).braid
    ((turn.at, turn.way), endings_won(edit braid, game.mover))
  })
}

// Tries both ways at each undecided crossing, and leaves the braid as it was.
fn endings_won(edit braid: Braid, side: Side) -> Int {
  require braid.crossings.size <= fraction.most_summed_crossings
  claim 0 <= result <= 1 << braid.open_count()
  claim braid == old braid
  claim terminates
  decreases braid.open_count()

  at = braid.crossings.find_where(crossing => crossing.is_open()) else {
    return if fraction.is_knotted(braid) == (side == :knot) { 1 } else { 0 }
  }

  var won = 0
  for way in Way.all {
    braid.crossings[at].way = way
    won += endings_won(edit braid, side)
  }

  braid.crossings[at].way = none
  won
}

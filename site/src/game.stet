// The rules of play: whose turn it is, what they may do, and who has won.
import ./braid { Braid, Crossing, Row, Way, row_after }
import ./fraction

// A player is known by what they hope for.
pub table Side | label: Str {
  knot         | "Knot"
  circle       | "Circle"
}

pub fn Side.other(self) -> Side {
  claim result != self

  if self == :knot { :circle } else { :knot }
}

// A turn decides the crossing at position `at`, and may also lock another.
pub data Turn { at: Int, way: Way, lock: Int? = none }

// No lock comes first, then the lowest locked crossing, then the lowest decided one, then over.
pub spec fn Turn.comes_before(self, other: Turn) -> Bool {
  if @lock != other.lock { return (@lock else -1) < (other.lock else -1) }
  if @at != other.at { return @at < other.at }
  @way == :over and other.way == :under
}

spec fn are_in_order(turns: [Turn]) -> Bool {
  every later in 0..turns.size {
    every earlier in 0..later { turns[earlier].comes_before(turns[later]) }
  }
}

// A lock needs a crossing to decide now, one for the other player, and the one to keep.
pub const fewest_for_lock = 3

pub type Game {
  pub readonly braid: Braid,
  pub readonly mover: Side,
  pub readonly mover_has_lock: Bool = true,
  pub readonly waiter_has_lock: Bool = true,
  // The crossing that the other player has just locked, which the mover must leave alone.
  pub readonly locked: Int? = none,
}
  // The fraction test only speaks of a single loop.
  claim @braid.is_one_loop()
  claim @braid.crossings.size <= fraction.most_summed_crossings
  // A lock is on an undecided crossing, and never leaves the mover without one to play.
  claim if @locked is some(at) {
    0 <= at < @braid.crossings.size and @braid.crossings[at].is_open() and @braid.open_count() >= 2
  }
  // Only the other player's lock can be standing, so they've used it.
  claim @locked is none or not @waiter_has_lock

// Returns none unless the board is a single loop.
pub fn Game.start(board: Braid, first: Side) -> Game? {
  require board.crossings.size <= fraction.most_summed_crossings
  claim (result is none) == (not board.is_one_loop())
  claim if result is some(game) { game.braid == board and game.mover == first }
  claim if result is some(game) { game.locked is none }
  claim if result is some(game) { game.has_lock(:knot) and game.has_lock(:circle) }

  if not board.is_one_loop() { return none }
  Game { braid: board, mover: first }
}

pub fn Game.is_over(self) -> Bool {
  claim result == every crossing in @braid.crossings { crossing.way is not none }

  @braid.open_count() == 0
}

pub fn Game.has_lock(self, side: Side) -> Bool {
  if side == @mover { @mover_has_lock } else { @waiter_has_lock }
}

// Whether the mover may decide this crossing.
pub fn Game.is_free(self, at: Int) -> Bool {
  0 <= at < @braid.crossings.size and @braid.crossings[at].is_open() and @locked != at
}

pub fn Game.can_lock(self) -> Bool { @mover_has_lock and @braid.open_count() >= fewest_for_lock }

pub fn Game.allows(self, turn: Turn) -> Bool {
  // The opponent is held to every reply that this allows, so it mustn't refuse a fair one either.
  spec crossings = @braid.crossings
  claim result
    == (is_there_to_take(self, turn.at) and match turn.lock {
      none => true
      some(lock) => is_there_to_take(self, lock)
        and lock != turn.at
        and @has_lock(@mover)
        and crossings.count(crossing => crossing.way is none) >= 3
    })

  lock = turn.lock else return @is_free(turn.at)
  @is_free(turn.at) and @can_lock() and @is_free(lock) and lock != turn.at
}

spec fn is_there_to_take(game: Game, at: Int) -> Bool {
  game.braid.crossings.get(at) is some(crossing) and crossing.way is none and game.locked != at
}

pub fn Game.after(self, turn: Turn) -> Game {
  require @allows(turn)
  claim result.mover == @mover.other()
  claim result.braid.open_count() == @braid.open_count() - 1
  claim result.braid.crossings[turn.at].way == turn.way

  // No other crossing is touched, so nobody's choice is changed, and a locked one is still there.
  claim every at, crossing in @braid.crossings {
    at == turn.at or result.braid.crossings[at] == crossing
  }

  // The cord keeps its shape.
  claim result.braid.has_shape_of(@braid)

  // Each player has one lock, and never gets it back.
  claim result.has_lock(@mover) == (@has_lock(@mover) and turn.lock is none)
  claim result.has_lock(@mover.other()) == @has_lock(@mover.other())
  claim result.locked == turn.lock

  var braid = copy @braid
  braid.crossings[turn.at].way = turn.way
  proof only_lanes_matter(braid.start.free_row(), @braid.crossings, braid.crossings)

  Game {
    braid,
    mover: @mover.other(),
    mover_has_lock: @waiter_has_lock,
    waiter_has_lock: @mover_has_lock and turn.lock is none,
    locked: turn.lock,
  }
}

// Every turn that the rules allow, with those that keep the lock first.
pub fn Game.legal_turns(self) -> List<Turn> {
  claim result.is_empty() == @is_over()
  claim are_in_order(result)
  claim every turn in result { @allows(turn) }
  claim every turn: Turn {
    if @allows(turn) { result.has(turn) }
  }

  var turns = @turns_locking(none)
  if @can_lock() {
    for lock in 0..@braid.crossings.size {
      invariant are_in_order(turns) and turns.all(turn => (turn.lock else -1) < lock)
      invariant every turn: Turn {
        if @allows(turn) and (turn.lock else -1) < lock { turns.has(turn) }
      }

      turns.append(@turns_locking(lock))
    }
  }

  proof if not @is_over() { is_never_stuck(self) }
  turns
}

fn Game.turns_locking(self, lock: Int?) -> List<Turn> {
  claim every turn in result { @allows(turn) and turn.lock == lock }
  claim are_in_order(result)
  claim every turn: Turn {
    if @allows(turn) and turn.lock == lock { result.has(turn) }
  }

  var turns = List<Turn>()
  for at in 0..@braid.crossings.size {
    invariant are_in_order(turns) and turns.all(turn => turn.lock == lock and turn.at < at)
    invariant every turn: Turn {
      if @allows(turn) and turn.lock == lock and turn.at < at { turns.has(turn) }
    }

    over = Turn { at, way: :over, lock }
    if @allows(over) {
      turns.push(over)
      turns.push(Turn { ..over, way: :under })
    }
  }

  turns
}

// The verdict comes from the fraction alone.
pub fn Game.winner(self) -> Side? {
  claim (result is none) == (not @is_over())
  claim if @is_over() {
    (result == Side.circle) == (fraction.determinant(@braid) == 1)
  }

  if not @is_over() { return none }
  if fraction.is_knotted(@braid) { Side.knot } else { Side.circle }
}

proof fn only_lanes_matter(row: Row, before: [Crossing], after: [Crossing]) {
  require before.size == after.size
  require every at in 0..before.size { before[at].lane == after[at].lane }
  claim row_after(row, before) == row_after(row, after)

  if before.size > 0 {
    only_lanes_matter(row, before[..before.size - 1], after[..after.size - 1])
  }
}

// Whatever has been locked, a game that isn't over can go on.
pub proof fn is_never_stuck(game: Game) {
  require not game.is_over()
  claim any at in 0..game.braid.crossings.size { game.allows(Turn { at, way: :over }) }
}

// Perfect play, by looking ahead to the end of the game.
import ./braid { Braid, Way }
import ./fraction
import ./game { Game, Side, Turn, fewest_for_lock }
import ./numbering { deciding_adds_a_digit, digit, number_of, numbers_differ, place_value }
import ./outlook { LockState, Locks, Outlook, Place, most_searched_crossings }

// Whether the player to move can win, whatever the other does. This is the definition that the
// search is held to, and is never run.
pub spec fn is_won(game: Game) -> Bool {
  decreases game.braid.open_count()

  if game.is_over() {
    return (fraction.determinant(game.braid) == 1) == (game.mover == :circle)
  }

  any turn: Turn { game.allows(turn) and not is_won(game.after(turn)) }
}

pub spec fn is_winning(game: Game, turn: Turn) -> Bool {
  game.allows(turn) and not is_won(game.after(turn))
}

pub fn can_win(game: Game) -> Bool {
  require game.braid.crossings.size <= most_searched_crossings
  claim result == is_won(game)

  var search = Search(game)
  search.can_win(game)
}

// Whether this is the winning turn to advise, out of all that there are.
pub spec fn is_best(game: Game, turn: Turn) -> Bool {
  is_winning(game, turn) and every other: Turn {
    if is_winning(game, other) { other == turn or turn.comes_before(other) }
  }
}

pub fn best_turn(game: Game) -> Turn? {
  require not game.is_over() and game.braid.crossings.size <= most_searched_crossings
  claim if result is some(turn) { is_best(game, turn) } else { not is_won(game) }

  first_winning(game, game.legal_turns())
}

pub fn first_winning(game: Game, turns: [Turn]) -> Turn? {
  require game.braid.crossings.size <= most_searched_crossings
  require every turn in turns { game.allows(turn) }
  claim if result is some(found) { is_winning(game, found) }
  claim if result is none {
    every turn in turns { not is_winning(game, turn) }
  }

  // No turn that comes before it wins.
  claim if result is some(found) {
    any at in 0..turns.size {
      turns[at] == found and every earlier in 0..at { not is_winning(game, turns[earlier]) }
    }
  }

  claim terminates

  // open_ones is called once for each cord whose turns are tried.
  claim if succeeds {
    open_ones.calls.size <= place_value(game.braid.crossings.size)
  }

  var search = Search(game)
  for turn in turns {
    if not search.can_win(game.after(turn)) { return turn }
  }

  none
}

// The outlooks that a search has settled, packed, and each at its cord's number. The rest are 0.
// Most cords can be reached by the same turns in many orders, and the page waits while it searches,
// so none is ever worked out twice.
type Search { origin: Game, known: List<u32> }
  claim @origin.braid.crossings.size <= most_searched_crossings
  claim @known.size == place_value(@origin.braid.crossings.size)
  claim every braid: Braid {
    if braid.has_shape_of(@origin.braid)
        and @known.get(number_of(braid.crossings)) is some(word)
        and word != 0 {
      tells(outlook.unpacked(word), braid, mover_on(braid, @origin))
    }
  }

// The players alternate, so within one search a cord says whose turn it is.
spec fn mover_on(braid: Braid, origin: Game) -> Side {
  if braid.open_count() % 2 == origin.braid.open_count() % 2 {
    origin.mover
  } else {
    origin.mover.other()
  }
}

// Whether the outlook is right about every position with this cord and this mover.
spec fn tells(found: Outlook, braid: Braid, mover: Side) -> Bool {
  opaque

  require braid.crossings.size <= most_searched_crossings

  every game: Game {
    if game.braid == braid and game.mover == mover { found.wins(lock_state(game)) == is_won(game) }
  }
}

fn lock_state(game: Game) -> LockState {
  require game.braid.crossings.size <= most_searched_crossings
  claim never panics

  LockState {
    mover_has_lock: game.mover_has_lock,
    waiter_has_lock: game.waiter_has_lock,
    locked: game.locked,
  }
}

spec fn Search.settled_count(self) -> Int { @known.count(word => word != 0) }

fn Search.new(origin: Game) -> Search {
  Search { origin, known: List.filled(place_value(origin.braid.crossings.size), u32(0)) }
}

fn Search.can_win(edit self, game: Game) -> Bool {
  proved require game.braid.has_shape_of(@origin.braid)
    and game.mover == mover_on(game.braid, @origin)
  claim result == is_won(game) and @origin == old @origin
  claim open_ones.calls.size <= @settled_count() - (old self).settled_count()

  var braid = copy game.braid
  word = @settled(edit braid, number_of(braid.crossings), game.mover)
  outlook.unpacked(word).wins(lock_state(game))
}

fn Search.settled(edit self, edit braid: Braid, number: Int, mover: Side) -> u32 {
  proved require braid.has_shape_of(@origin.braid) and mover == mover_on(braid, @origin)
  proved require number == number_of(braid.crossings)
  claim braid == old braid and @origin == old @origin
  claim tells(outlook.unpacked(result), braid, mover)
  claim terminates

  // Each cord that's worked out is a new one, and is remembered.
  claim open_ones.calls.size <= @settled_count() - (old self).settled_count()
  claim every lower in 0..number { @known[lower] == (old @known)[lower] }
  decreases (braid.open_count(), 1)

  if @known[number] != 0 { return @known[number] }
  found = @work_out(edit braid, number, mover)
  proof packing_loses_nothing(found, braid, mover)
  prove every other: Braid {
    if other.has_shape_of(braid) and number_of(other.crossings) == number { other == braid }
  } by {
    numbers_differ(other.crossings, braid.crossings)
  }

  @known[number] = found.packed()
  @known[number]
}

fn Search.work_out(edit self, edit braid: Braid, number: Int, mover: Side) -> Outlook {
  proved require braid.has_shape_of(@origin.braid) and mover == mover_on(braid, @origin)
  proved require number == number_of(braid.crossings)
  claim braid == old braid and @origin == old @origin
  claim tells(result, braid, mover)
  claim terminates

  // It only settles cords with higher numbers, so this one is still new when its answer is known.
  claim open_ones.calls.size <= @settled_count() - (old self).settled_count() + 1
  claim every lower in 0..=number { @known[lower] == (old @known)[lower] }
  decreases (braid.open_count(), 0)

  open_count = braid.open_count()
  if open_count == 0 {
    return Outlook.certain(fraction.is_knotted(braid) == (mover == :knot))
  }

  open = open_ones(braid)
  var found = Outlook.certain(false)
  for at in 0..braid.crossings.size {
    invariant braid == old braid and @origin == old @origin
    invariant tells_of_first(found, braid, mover, at)

    if not braid.crossings[at].is_open() { continue }
    lockable = if open_count >= fewest_for_lock { outlook.toggled(open, at) } else { 0 }
    over = outlook.unpacked(@settled_after(edit braid, number, mover, at, :over))
    under = outlook.unpacked(@settled_after(edit braid, number, mover, at, :under))
    spec before = found
    found.add_choice(at, over, lockable)
    found.add_choice(at, under, lockable)
    proof one_more_crossing(braid, mover, at, lockable, before, over, under, found)
  }

  found
}

// The other player's outlook once this crossing is decided this way.
fn Search.settled_after(
  edit self,
  edit braid: Braid,
  number: Int,
  mover: Side,
  at: Place,
  way: Way,
) -> u32 {
  proved require braid.has_shape_of(@origin.braid) and mover == mover_on(braid, @origin)
  proved require number == number_of(braid.crossings)
  proved require at < braid.crossings.size and braid.crossings[at].is_open()
  claim braid == old braid and @origin == old @origin
  claim tells(outlook.unpacked(result), braid.supposing(at, way), mover.other())
  claim terminates
  claim open_ones.calls.size <= @settled_count() - (old self).settled_count()
  claim every lower in 0..=number { @known[lower] == (old @known)[lower] }
  decreases (braid.open_count() - 1, 2)

  braid.crossings[at].way = way
  proof deciding_adds_a_digit((old braid).crossings, braid.crossings, at)
  word = @settled(edit braid, number + digit(way) * place_value(at), mover.other())
  braid.crossings[at].way = none
  word
}

fn open_ones(braid: Braid) -> Locks {
  require braid.crossings.size <= most_searched_crossings
  claim not outlook.has(result, none)
  claim every at: Place {
    outlook.has(result, at) == (at < braid.crossings.size and braid.crossings[at].is_open())
  }

  var found: Locks = 0
  for at, crossing in braid.crossings {
    if crossing.is_open() { found = outlook.toggled(found, at) }
  }

  found
}

// Whether the mover can win by deciding one of the first `count` crossings.
spec fn wins_by_first(game: Game, count: Int) -> Bool {
  any turn: Turn { turn.at < count and is_winning(game, turn) }
}

spec fn tells_of_first(found: Outlook, braid: Braid, mover: Side, count: Int) -> Bool {
  require braid.crossings.size <= most_searched_crossings

  every game: Game {
    if game.braid == braid and game.mover == mover {
      found.wins(lock_state(game)) == wins_by_first(game, count)
    }
  }
}

// Whether these are the locks that may go with deciding `at`, unless one is locked already.
spec fn are_lockable(locks: Locks, braid: Braid, at: Int) -> Bool {
  every lock: Place {
    outlook.has(locks, lock)
      == (lock != at
        and lock < braid.crossings.size
        and braid.crossings[lock].is_open()
        and braid.open_count() >= 3)
  }
}

proof fn one_more_crossing(
  braid: Braid,
  mover: Side,
  at: Place,
  lockable: Locks,
  before: Outlook,
  over: Outlook,
  under: Outlook,
  after: Outlook,
) {
  require at < braid.crossings.size <= most_searched_crossings and braid.crossings[at].is_open()
  require are_lockable(lockable, braid, at) and tells_of_first(before, braid, mover, at)
  require tells(over, braid.supposing(at, Way.over), mover.other())
  require tells(under, braid.supposing(at, Way.under), mover.other())
  require every state: LockState {
    after.wins(state)
      == (before.wins(state)
        or outlook.choice_wins(state, at, over, lockable)
        or outlook.choice_wins(state, at, under, lockable))
  }

  claim tells_of_first(after, braid, mover, at + 1)

  prove every game: Game {
    if game.braid == braid and game.mover == mover {
      after.wins(lock_state(game)) == wins_by_first(game, at + 1)
    }
  } by {
    choice_is_right(game, at, :over, over, lockable)
    choice_is_right(game, at, :under, under, lockable)
    wins_by_one_more(game, at)
  }
}

spec fn wins_by(game: Game, at: Int, way: Way) -> Bool {
  any lock: Int? { is_winning(game, Turn { at, way, lock }) }
}

proof fn wins_by_one_more(game: Game, at: Place) {
  claim wins_by_first(game, at + 1)
    == (wins_by_first(game, at) or wins_by(game, at, :over) or wins_by(game, at, :under))
}

proof fn choice_is_right(game: Game, at: Place, way: Way, next: Outlook, lockable: Locks) {
  require at < game.braid.crossings.size <= most_searched_crossings
    and game.braid.crossings[at].is_open()
  require tells(next, game.braid.supposing(at, way), game.mover.other())
  require are_lockable(lockable, game.braid, at)
  claim outlook.choice_wins(lock_state(game), at, next, lockable) == wins_by(game, at, way)

  prove every lock: Place? {
    if game.allows(Turn { at, way, lock }) {
      next.wins(lock_state(game).after(lock)) == is_won(game.after(Turn { at, way, lock }))
    }
  }
}

proof fn packing_loses_nothing(found: Outlook, braid: Braid, mover: Side) {
  require braid.crossings.size <= most_searched_crossings and tells(found, braid, mover)
  claim tells(outlook.unpacked(found.packed()), braid, mover)
}

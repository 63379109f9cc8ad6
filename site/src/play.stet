// The game on the table, and the turn that's being put together.
import router
import ./braid { Braid, Way }
import ./deal
import ./game { Game, Side, Turn }

pub data Round { game: Game, last_turn: Turn? = none }

// Nothing in a draft is part of the game until a way is chosen.
pub data Draft { selected: Int? = none, lock: Int? = none, preview: Way? = none }

pub var round = first_round()
pub var draft = Draft {}

pub live game = @round.game
pub live is_players_turn = not @game.is_over()

fn first_round() -> Round {
  linked = deal.by_code(router.query("board") else "")
  round_on(linked else deal.pick(:medium, none, Random.below(1_000_000)), :knot)
}

fn round_on(board: Braid, first: Side) -> Round {
  Round { game: Game.start(board, first) else panic("only single loops are dealt") }
}

pub fn deal_again() {
  board = deal.pick(:medium, @game.braid.shadow(), Random.below(1_000_000))
  @round = round_on(board, :knot)
  @draft = Draft {}
}

// Selecting the crossing that's already selected lets go of it.
pub fn select(at: Int) {
  if not @is_players_turn or not @game.is_free(at) { return }
  @draft = Draft { selected: if @draft.selected == at { none } else { at }, lock: @draft.lock }
}

pub fn preview(way: Way?) { @draft.preview = way }

// Puts the lock on the selected crossing, or takes it off again.
pub fn toggle_lock() {
  at = @draft.selected else return
  if not @game.can_lock() { return }
  @draft = if @draft.lock == at { Draft { selected: at } } else { Draft { lock: at } }
}

pub fn decide(way: Way) {
  at = @draft.selected else return
  turn = Turn { at, way, lock: @draft.lock }
  if @game.allows(turn) { take_turn(turn) }
}

fn take_turn(turn: Turn) {
  @round = Round { game: @game.after(turn), last_turn: turn }
  @draft = Draft {}
}

// Whose lock is on this crossing, counting one that's only drafted.
pub fn lock_owner(at: Int) -> Side? {
  if @draft.lock == at { return @game.mover }
  if @game.locked == at { return @game.mover.other() }
  none
}

// The game on the table, and the turn that's being put together. Saving the game, and Back
// and Forward, are left to keeping.stet.
import router
import ./braid { Way }
import ./deal
import ./game { Side, Turn }
import ./keeping
import ./opponent { Hint }
import ./record
import ./round { Round }
import ./setup { Rival, Setup }

// Long enough to see one's own turn land before the page answers it.
const thinking_time = 900ms

// Nothing in a draft is part of the game until a way is chosen.
pub data Draft { selected: Int? = none, lock: Int? = none, preview: Way? = none }

pub var draft = Draft {}
pub var hint: Hint? = none

live back_and_forward = keeping.follow_history(on.replace: clear_draft_and_hint())

pub live round = keeping.round
pub live game = @round.game
pub live board = @round.board
pub live is_pages_turn = @round.is_pages_turn()
pub live is_players_turn = @round.is_players_turn()
pub live can_take_back = @round.can_take_back()

pub fn deal_again(setup: Setup) {
  start_game(Round(deal.pick(setup.size, @board, deal.roll()), setup))
}

pub fn replay() { start_game(@round.again(@round.setup)) }

pub fn swap_sides() {
  start_game(@round.again(Setup { ..@round.setup, side: @round.setup.side.other() }))
}

fn start_game(fresh: Round) {
  keeping.replace_game(fresh)
  clear_draft_and_hint()
}

// The draft and any hint stay, since the position does.
pub fn switch_to(rival: Rival) {
  if not @round.can_switch() or rival == @round.setup.rival { return }
  keeping.update_game(@round.switched_to(rival))
  keeping.remember_rival(rival)
}

// Starts practice just before one of this game's turns.
pub fn practice_before(at: Int) {
  keeping.update_game(@round.practice_before(at))
  clear_draft_and_hint()
}

// The address names the board, so that it can be sent to someone.
task name_board_in_address {
  restart on @board

  router.replace("?board={deal.code(@board)}")
}

// A switch doesn't start the wait again. The strength is read once the wait is over.
task answer {
  run while @is_pages_turn and not keeping.is_left
  restart on @game

  await sleep(thinking_time)
  finish_turn(@round.answered(deal.roll()))
}

// Selecting the crossing that's already selected lets go of it.
pub fn select(at: Int) {
  if @draft.selected == at { return let_go() }
  if @is_players_turn and @game.is_free(at) { @draft = Draft { selected: at, lock: @draft.lock } }
}

// Selects the next free crossing clockwise if the direction is 1, or the other way if it's -1.
pub fn select_neighbor(direction: Int) {
  count = @game.braid.crossings.size
  from = @draft.selected else (if direction > 0 { -1 } else { count })
  for distance in 1..=count {
    at = (from + direction * distance).floor_mod(count)
    if @game.is_free(at) and @draft.selected != at { return select(at) }
  }
}

pub fn let_go() { @draft = Draft { lock: @draft.lock } }

pub fn preview(way: Way?) { @draft.preview = way }

// Puts the lock on the selected crossing, or takes it off again.
pub fn toggle_lock() {
  at = @draft.selected else return
  if not @game.can_lock() { return }
  @draft = if @draft.lock == at { Draft { selected: at } } else { Draft { lock: at } }
}

pub fn decide(way: Way) {
  at = @draft.selected else return
  turn = Turn { at, way, lock: @draft.lock }
  before = @round
  if before.is_pages_turn() or not before.game.allows(turn) { return }
  finish_turn(before.after(turn))
}

fn finish_turn(next: Round) {
  keeping.update_game(next)
  clear_draft_and_hint()
  if next.game.is_over() and not next.is_practice() { record.add_game(next) }
}

fn clear_draft_and_hint() {
  @draft = Draft {}
  @hint = none
}

pub fn take_back() {
  if not @can_take_back { return }
  keeping.update_game(@round.taken_back())
  clear_draft_and_hint()
}

// A hint is for a whole turn, so a lock that's only drafted is taken off.
pub fn ask_for_hint() {
  if not @is_players_turn { return }
  @draft.lock = none
  keeping.update_game(@round.hinted())
  @hint = opponent.hint(@game)
}

// Whose lock is on this crossing, counting one that's only drafted.
pub fn lock_owner(at: Int) -> Side? {
  if @draft.lock == at { return @game.mover }
  if @game.locked == at { return @game.mover.other() }
  none
}

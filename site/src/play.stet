// The game on the table, and the turn that's being put together.
import router
import storage
import ./braid { Way }
import ./deal
import ./game { Side, Turn }
import ./keeping { Label }
import ./opponent { Hint }
import ./record
import ./round { Round }
import ./setup { Rival, Setup }

// Long enough to see one's own turn land before the page answers it.
const thinking_time = 900ms

// Nothing in a draft is part of the game until a way is chosen.
pub data Draft { selected: Int? = none, lock: Int? = none, preview: Way? = none }

// Several pages in a tab's history may be showing one game, which they know by its label.
// Practice keeps the label of the game that it replaces.
data Current { label: Label, round: Round }

live saved_setup = storage.slot("setup", Setup {})

var current = first_game(@saved_setup.value)
pub var draft = Draft {}
pub var hint: Hint? = none

// A page that has been left can still run for a moment, and mustn't play on.
var is_left = false

pub live round = @current.round
pub live game = @round.game
pub live board = @round.board
pub live is_pages_turn = @round.is_pages_turn()
pub live is_players_turn = @round.is_players_turn()
pub live can_undo = @round.can_take_back()

fn first_game(setup: Setup) -> Current {
  (label, saved) = keeping.left_in_tab()
  linked = deal.by_code(router.query("board") else "")
  if linked is some(named) and saved?.resume(named) is some(resumed) {
    return Current { label, round: resumed }
  }

  Current { label: Label(), round: Round(linked else deal.pick(setup.size, none, roll()), setup) }
}

fn roll() -> Size { Random.below(1_000_000) }

pub fn deal_again(setup: Setup) { begin(Round(deal.pick(setup.size, @board, roll()), setup)) }

pub fn replay() { begin(@round.again(@round.setup)) }

pub fn swap_sides() {
  begin(@round.again(Setup { ..@round.setup, side: @round.setup.side.other() }))
}

// The draft and any hint stay, since the position does.
pub fn switch_to(rival: Rival) {
  if not @round.can_switch() or rival == @round.setup.rival { return }
  set_round(@round.switched_to(rival))
  @saved_setup.change(setup => setup.rival = rival)
}

// Starts practice just before one of this game's turns.
pub fn practice_before(at: Int) {
  set_round(@round.practice_before(at))
  clear_draft()
}

fn set_round(next: Round) {
  @current.label.version += 1
  @current.round = next
  keeping.save(@current.label, @round)
}

// Puts another game on the table, or a later copy of this one.
fn take_up(label: Label, next: Round) {
  @current = Current { label, round: next }
  keeping.save(@current.label, @round)
  clear_draft()
}

fn begin(fresh: Round) {
  keeping.leave(@current.label, @round)
  take_up(Label(), fresh)
  @saved_setup.set(fresh.setup)
}

// A game is saved before its first turn, since another tab may change the saved setup. Back and
// Forward can show this page again without loading it, after another has played on in its game.
task follow_history {
  loop {
    keeping.save(@current.label, @round)
    await Window.wait_for(["pagehide"])
    @is_left = true
    keeping.leave(@current.label, @round)
    await Window.wait_for(["pageshow"])
    @is_left = false
    if keeping.has_lost_track(@current.label) { start_afresh() }
    catch_up()
    if @game.is_over() { start_afresh() }
  }
}

// On a busy machine, pagehide can come after the next page has loaded, and that would take itself
// for a copy of the tab. This comes before the tab moves, though not in every browser.
task leave_early {
  loop {
    await Window.wait_for(["beforeunload"])
    keeping.leave(@current.label, @round)
  }
}

live late_notes = storage.watch(keeping.note_prefix, on.outside_change: catch_up())

fn catch_up() {
  if @is_left { return }
  note = keeping.newer_than(@current.label) else return
  keeping.leave(@current.label, @round)
  if note.saved?.resume(@board) is some(resumed) {
    take_up(note.label, resumed)
  } else {
    start_afresh()
  }
}

fn start_afresh() {
  @saved_setup.read_again()
  take_up(Label(), @round.again(@saved_setup.value))
}

// The address names the board, so that it can be sent to someone.
task name_board_in_address {
  restart on @board

  router.replace("?board={deal.code(@board)}")
}

// A switch doesn't start the wait again. The strength is read once the wait is over.
task answer {
  run while @is_pages_turn and not @is_left
  restart on @game

  await sleep(thinking_time)
  move_on(@round.answered(roll()))
}

// Selecting the crossing that's already selected lets go of it.
pub fn select(at: Int) {
  if @draft.selected == at { return let_go() }
  if @is_players_turn and @game.is_free(at) { @draft = Draft { selected: at, lock: @draft.lock } }
}

// Selects the next free crossing clockwise if the direction is 1, or the other way if it's -1.
pub fn select_neighbor(direction: Int) {
  count = @game.braid.crossings.size
  from = @draft.selected else (if direction > 0 { -1 } else { count })
  for distance in 1..=count {
    at = (from + direction * distance).floor_mod(count)
    if @game.is_free(at) and @draft.selected != at { return select(at) }
  }
}

pub fn let_go() { @draft = Draft { lock: @draft.lock } }

pub fn preview(way: Way?) { @draft.preview = way }

// Puts the lock on the selected crossing, or takes it off again.
pub fn toggle_lock() {
  at = @draft.selected else return
  if not @game.can_lock() { return }
  @draft = if @draft.lock == at { Draft { selected: at } } else { Draft { lock: at } }
}

pub fn decide(way: Way) {
  at = @draft.selected else return
  turn = Turn { at, way, lock: @draft.lock }
  before = @round
  if before.is_pages_turn() or not before.game.allows(turn) { return }
  move_on(before.after(turn))
}

fn move_on(next: Round) {
  set_round(next)
  clear_draft()
  if next.game.is_over() and not next.is_practice() { record.add_game(next) }
}

fn clear_draft() {
  @draft = Draft {}
  @hint = none
}

pub fn undo_turn() {
  if not @can_undo { return }
  set_round(@round.taken_back())
  clear_draft()
}

// A hint is for a whole turn, so a lock that's only drafted is taken off.
pub fn ask_for_hint() {
  if not @is_players_turn { return }
  @draft.lock = none
  set_round(@round.hinted())
  @hint = opponent.hint(@game)
}

// Whose lock is on this crossing, counting one that's only drafted.
pub fn lock_owner(at: Int) -> Side? {
  if @draft.lock == at { return @game.mover }
  if @game.locked == at { return @game.mover.other() }
  none
}

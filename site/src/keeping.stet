// Keeps the round that's on the table, through reloads, Back and Forward. Only this file can
// replace it, so every change is saved.
//
// The tab's own storage has the game that was shown last. That's not enough for Back, since
// Chromium can go on showing an old copy of that storage to a page that it kept in memory, and to
// any that's loaded after it. So a page also writes a note each time that it saves a game, and when
// it stops showing one.
import json
import router
import storage
import ./deal
import ./notes { Stamp }
import ./round { Round }
import ./saved_game { SavedGame }
import ./setup { Rival, Setup }

const game_key = "game"
const stamp_key = "game_label"

data Current { stamp: Stamp, round: Round }

live saved_setup = storage.slot("setup", Setup {})
live tab_save = storage.slot<SavedGame?>(game_key, none, area: :session)

var current = first_game(@saved_setup.value)
pub live round = @current.round

// Whether there was room for this page's latest note.
var is_noted = false

// A page that has been left can still run for a moment, and mustn't play on.
pub var is_left = false

// The tab's game if the address names its board, and otherwise a new one.
fn first_game(setup: Setup) -> Current {
  (stamp, saved) = found_in_tab()
  linked = deal.by_code(router.query("board") else "")
  if linked is some(named) and saved?.resume(named) is some(resumed) {
    return Current { stamp, round: resumed }
  }

  Current {
    stamp: Stamp(),
    round: Round(linked else deal.pick(setup.size, none, deal.roll()), setup),
  }
}

// The game that the tab showed last. If another page is still showing it, the browser has copied
// the tab, and the copy goes on as a game of its own.
fn found_in_tab() -> (Stamp, SavedGame?) {
  saved = @tab_save.value
  stamp = stamp_in_tab() else return (Stamp(), saved)
  found = notes.on_game(stamp)
  if found.is_empty() or found.any(note => note.is_shown) { return (Stamp(), saved) }
  if notes.newer_than(stamp) is some(note) { (note.stamp, note.saved) } else { (stamp, saved) }
}

fn stamp_in_tab() -> Stamp? { json.try_decode<Stamp>(try Storage.get(:session, stamp_key)) }

// The same game has changed, by a turn, a hint, a switch, Take back or the start of practice.
pub fn update_game(next: Round) {
  @current.stamp.version += 1
  @current.round = next
  save()
}

// Another game takes this one's place, and its setup is remembered for later ones.
pub fn replace_game(fresh: Round) {
  note_leaving()
  @current = Current { stamp: Stamp(), round: fresh }
  save()
  @saved_setup.set(fresh.setup)
}

pub fn remember_rival(rival: Rival) { @saved_setup.change(setup => setup.rival = rival) }

// The last save is removed first, so that it can't bring back an older position if this one fails.
// Chromium would also skip a write that matched its old copy of the storage.
fn save() {
  @is_noted = notes.write(@current.stamp, @round, is_shown: true)
  for key in [stamp_key, game_key] { _ = Storage.set(:session, key, none) }
  _ = Storage.set(:session, stamp_key, json.encode(@current.stamp))
  if not @round.game.is_over() { @tab_save.set(SavedGame(@round)) }
}

fn note_leaving() {
  @is_noted = notes.write(@current.stamp, @round, is_shown: false)
}

// Back and Forward can show this page again without loading it, after another has played on in its
// game. on.replace is called when that brings a later copy of the round, or a fresh one.
pub helper follow_history(on.replace) {
  live late_notes = storage.watch(notes.key_prefix, on.outside_change: catch_up())

  // A game is saved before its first turn, since another tab may change the saved setup.
  task leave_and_return {
    loop {
      save()
      await Window.wait_for(["pagehide"])
      @is_left = true
      note_leaving()
      await Window.wait_for(["pageshow"])
      @is_left = false
      if has_lost_track() { start_afresh() }
      catch_up()
      if @round.game.is_over() { start_afresh() }
    }
  }

  // On a busy machine, pagehide can come after the next page has loaded, and that would take itself
  // for a copy of the tab. This comes before the tab moves, though not in every browser.
  task leave_early {
    loop {
      await Window.wait_for(["beforeunload"])
      note_leaving()
    }
  }

  fn catch_up() {
    if @is_left { return }
    note = notes.newer_than(@current.stamp) else return
    note_leaving()
    resumed = note.saved?.resume(@round.board) else return start_afresh()
    show_instead(note.stamp, resumed)
  }

  fn start_afresh() {
    @saved_setup.read_again()
    show_instead(Stamp(), @round.again(@saved_setup.value))
  }

  fn show_instead(stamp: Stamp, other: Round) {
    @current = Current { stamp, round: other }
    save()
    on.replace()
  }
}

// A game's notes go when they're a day old, or when a page has no room for one. There's then no
// telling whether another page has played on, unless there was nowhere for it to find the game.
fn has_lost_track() -> Bool {
  are_notes_gone = notes.on_game(@current.stamp).is_empty()
  was_saved_nowhere = not @is_noted and @tab_save.has_failed
  are_notes_gone and not was_saved_nowhere
}

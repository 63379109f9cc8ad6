// Keeping a game for the other pages in its tab's history.
//
// The tab's own storage has the game that was shown last. That's not enough for Back, since
// Chromium can go on showing an old copy of that storage to a page that it kept in memory, and to
// any that's loaded after it. So each game also has a note in the storage that tabs share, which
// stays current.
import json { Json }
import page
import storage
import ./round { Round }
import ./saved_game { SavedGame }

const game_key = "game"
const label_key = "game_label"
const note_prefix = "game/"

// Nothing says when a tab has closed. No browser keeps a page in memory for nearly this long.
const note_lifetime = 24h

// Which game is in the tab's storage, and which page put it there.
data Label { id: Text, writer: Text }
Label is Json { is_saved = true }

// How a game last stood. A finished one has no save.
data Note { saved: SavedGame?, writer: Text, is_shown: Bool, written: Moment }
Note is Json { is_saved = true }

live kept = storage.slot<SavedGame?>(game_key, none, area: :session)

var this_page = page.uuid()
var is_noted = false

// Whether this page's game is stored nowhere, so that no other page can have played on in it.
pub live is_only_copy = @kept.has_failed and not @is_noted

fn stored<T: Json + Owned>(area: page.StorageArea, key: Str) -> T? {
  json.try_decode<T>(try Storage.get(area, key))
}

fn note_of(id: Str) -> Note? { stored<Note>(:local, note_prefix + id) }

pub fn latest(id: Str) -> SavedGame? { note_of(id)?.saved }

// The id and the save of the game that a page takes up as it loads. If another page is still
// showing that game, the browser has copied the tab, and the copy goes on under an id of its own.
pub fn left_in_tab() -> (Text, SavedGame?) {
  if stored<Label>(:session, label_key) is some(label)
      and note_of(label.id) is some(note)
      and not note.is_shown {
    return (label.id, if note.writer == label.writer { @kept.value } else { note.saved })
  }

  (page.uuid(), @kept.value)
}

// The last save is removed first, so that it can't bring back an older position if this one fails.
// Chromium would also skip a write that matched its old copy of the storage.
pub fn save(id: Str, round: Round) {
  write_note(id, round, is_shown: true)
  for key in [label_key, game_key] { _ = Storage.set(:session, key, none) }
  _ = Storage.set(:session, label_key, json.encode(Label { id, writer: @this_page }))
  if not round.game.is_over() { @kept.set(SavedGame(round)) }
}

// Call this when the page stops showing a game.
pub fn leave(id: Str, round: Round) { write_note(id, round, is_shown: false) }

// Another page may be reading the note, so the old one is removed only if it can't be replaced.
fn write_note(id: Str, round: Round, is_shown: Bool) {
  saved = if round.game.is_over() { none } else { SavedGame(round) }
  note = Note { saved, writer: @this_page, is_shown, written: Clock.now() }
  @is_noted = Storage.set(:local, note_prefix + id, json.encode(note))
  if not @is_noted { _ = Storage.set(:local, note_prefix + id, none) }
}

task remove_old_notes {
  for key in Storage.keys(:local) {
    if key.starts_with(note_prefix)
        and stored<Note>(:local, key) is some(note)
        and Clock.now() - note.written > note_lifetime {
      _ = Storage.set(:local, key, none)
    }
  }
}

// Keeping a game for the other pages in its tab's history.
//
// The tab's own storage has the game that was shown last. That's not enough for Back, since
// Chromium can go on showing an old copy of that storage to a page that it kept in memory, and to
// any that's loaded after it. So pages also leave notes in the storage that tabs share. Those may
// be written or heard late, so each page writes only its own, and the highest version wins.
import json { Json }
import page
import storage
import ./round { Round }
import ./saved_game { SavedGame }

const game_key = "game"
const label_key = "game_label"
pub const note_prefix = "game/"

// Nothing says when a tab has closed. No browser keeps a page in memory for nearly this long.
const note_lifetime = 24h

// Which game a page has, and how many changes it has been through.
pub data Label { id: Text, version: Int = 0 }
Label is Json { is_saved = true }

pub fn Label.new() -> Label { Label { id: page.uuid() } }

// How a game last stood on one page. A finished one has no save.
pub data Note { label: Label, saved: SavedGame?, is_shown: Bool, written: Moment }
Note is Json { is_saved = true }

live kept = storage.slot<SavedGame?>(game_key, none, area: :session)

var this_page = page.uuid()
var is_noted = false

fn stored<T: Json + Owned>(area: page.StorageArea, key: Str) -> T? {
  json.try_decode<T>(try Storage.get(area, key))
}

fn keys_under(prefix: Str) -> List<Text> {
  Storage.keys(:local).filter(key => key.starts_with(prefix))
}

fn prefix_of(label: Label) -> Text { "{note_prefix}{label.id}/" }

fn notes_on(label: Label) -> List<Note> {
  keys_under(prefix_of(label)).filter_map(key => stored<Note>(:local, key))
}

// The latest note on this game, if another page has taken it further.
pub fn newer_than(label: Label) -> Note? {
  notes_on(label)
    .filter(note => note.label.version > label.version)
    .max_by(note => note.label.version)
}

// Whether another page may have played on in this page's game, with no note to say how. None can
// have if this page saved it nowhere.
pub fn has_lost_track(label: Label) -> Bool {
  notes_on(label).is_empty() and (@is_noted or not @kept.has_failed)
}

// The game that a page takes up as it loads. If another page is still showing it, the browser has
// copied the tab, and the copy goes on as a game of its own.
pub fn left_in_tab() -> (Label, SavedGame?) {
  label = stored<Label>(:session, label_key) else return (Label(), @kept.value)
  notes = notes_on(label)
  if notes.is_empty() or notes.any(note => note.is_shown) { return (Label(), @kept.value) }
  if newer_than(label) is some(note) { (note.label, note.saved) } else { (label, @kept.value) }
}

// The last save is removed first, so that it can't bring back an older position if this one fails.
// Chromium would also skip a write that matched its old copy of the storage.
pub fn save(label: Label, round: Round) {
  write_note(label, round, is_shown: true)
  for key in [label_key, game_key] { _ = Storage.set(:session, key, none) }
  _ = Storage.set(:session, label_key, json.encode(label))
  if not round.game.is_over() { @kept.set(SavedGame(round)) }
}

// Call this when the page stops showing a game.
pub fn leave(label: Label, round: Round) { write_note(label, round, is_shown: false) }

// If there's no room, the older notes go too, so that none is taken for the latest.
fn write_note(label: Label, round: Round, is_shown: Bool) {
  saved = if round.game.is_over() { none } else { SavedGame(round) }
  note = Note { label, saved, is_shown, written: Clock.now() }
  @is_noted = Storage.set(:local, prefix_of(label) + @this_page, json.encode(note))
  if not @is_noted {
    for key in keys_under(prefix_of(label)) { _ = Storage.set(:local, key, none) }
  }
}

task remove_old_notes {
  for key in keys_under(note_prefix) {
    if stored<Note>(:local, key) is some(note) and Clock.now() - note.written > note_lifetime {
      _ = Storage.set(:local, key, none)
    }
  }
}

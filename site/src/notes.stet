// The notes that pages leave on a game, in the storage that tabs share. keeping.stet says why
// they're needed, and is the only file that writes one.
//
// A note may be written or heard late, so each page writes only its own, and the highest version
// wins.
import json { Json }
import page
import ./round { Round }
import ./saved_game { SavedGame }

pub const key_prefix = "game/"

// Nothing says when a tab has closed. No browser keeps a page in memory for nearly this long.
const lifetime = 24h

// Which game a page has, and how many changes it has been through. Several pages in a tab's history
// may be showing one game. Practice keeps the id of the game that it replaces.
pub data Stamp { id: Text, version: Int = 0 }
Stamp is Json { is_saved = true }

pub fn Stamp.new() -> Stamp { Stamp { id: page.uuid() } }

// How a game last stood on one page. A finished one has no save.
pub data Note { stamp: Stamp, saved: SavedGame?, is_shown: Bool, written: Moment }

Note is Json {
  is_saved = true
  stamp as "label"
}

var this_page = page.uuid()

fn note_at(key: Str) -> Note? { json.try_decode<Note>(try Storage.get(:local, key)) }

fn keys_under(prefix: Str) -> List<Text> {
  Storage.keys(:local).filter(key => key.starts_with(prefix))
}

fn prefix_of(stamp: Stamp) -> Text { "{key_prefix}{stamp.id}/" }

// Every page's note on this game, whatever its version.
pub fn on_game(stamp: Stamp) -> List<Note> {
  keys_under(prefix_of(stamp)).filter_map(key => note_at(key))
}

// The latest note on this game, if another page has taken it further.
pub fn newer_than(stamp: Stamp) -> Note? {
  on_game(stamp)
    .filter(note => note.stamp.version > stamp.version)
    .max_by(note => note.stamp.version)
}

// Returns false if there's no room. The game's older notes then go too, so that none is taken for
// the latest.
pub fn write(stamp: Stamp, round: Round, is_shown: Bool) -> Bool {
  saved = if round.game.is_over() { none } else { SavedGame(round) }
  note = Note { stamp, saved, is_shown, written: Clock.now() }
  if Storage.set(:local, prefix_of(stamp) + @this_page, json.encode(note)) { return true }
  for key in keys_under(prefix_of(stamp)) { _ = Storage.set(:local, key, none) }
  false
}

task remove_old_notes {
  for key in keys_under(key_prefix) {
    if note_at(key) is some(note) and Clock.now() - note.written > lifetime {
      _ = Storage.set(:local, key, none)
    }
  }
}

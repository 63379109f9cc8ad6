// What this browser remembers of finished games.
import json { Json }
import storage
import ./game { Side }
import ./knots { Knot }
import ./round { Round }
import ./setup { Setup }

// Only games against the page count as wins and losses.
pub type Record {
  pub readonly wins: Int = 0,
  helped: Int = 0,
  pub readonly losses: Int = 0,
  pub readonly tied: List<Knot> = [],
}

Record is Json

// A record is read from the browser's storage, so these have to cope with any numbers at all.
pub fn Record.has_score(self) -> Bool {
  claim never panics

  @wins > 0 or @losses > 0
}

// How many of the wins were helped.
pub fn Record.helped_wins(self) -> Int {
  claim never panics
  claim result == 0 or 0 < result <= @wins
  claim if 0 <= @helped <= @wins { result == @helped }

  max(0, min(@helped, @wins))
}

fn Record.add(edit self, setup: Setup, winner: Side, knot: Knot?, is_helped: Bool) {
  claim never panics

  // A game against the page adds one to its own column, if there's room, and changes no other.
  spec is_scored = setup.rival != :friend
  claim @wins == counted(old @wins, is_scored and winner == setup.side)
  claim @losses == counted(old @losses, is_scored and winner != setup.side)

  // Only a helped win against the page adds to the helped wins.
  spec is_helped_win = is_scored and winner == setup.side and is_helped
  claim if old @wins >= 0 { @helped_wins() == counted(old @helped_wins(), is_helped_win) }

  // No knot ever leaves the cabinet, and only the one that was tied comes in.
  claim every kind: Knot { @tied.has(kind) == ((old @tied).has(kind) or knot == kind) }

  if knot is some(found) and not @tied.has(found) { @tied.push(found) }
  if setup.is_page(winner) { @losses = @losses.saturating_add(1) }
  if setup.is_page(winner.other()) {
    @helped = @helped_wins().saturating_add(if is_helped { 1 } else { 0 })
    @wins = @wins.saturating_add(1)
  }
}

spec fn counted(count: Int, is_one_more: Bool) -> Int {
  if is_one_more { min(count + 1, Int.max_value()) } else { count }
}

// A saved record whose knots are still just names, some of which this page may not know.
data Unsifted { tied: List<Text> = [], rest: json.Unknown }
Unsifted is Json

fn from_text(text: Str) -> Record? {
  var unsifted = try json.try_decode<Unsifted>(text)
  unsifted.tied.retain(name => Knot.from_name(name) is not none)
  json.try_decode<Record>(json.encode(unsifted))
}

live saved = storage.slot("record", Record {}, from_text: from_text)

pub live latest = @saved.value

// The record as it stood before the last game that this tab added, which gives nothing away about
// that game.
pub var earlier = Record {}

pub fn add_game(finished: Round) {
  // Nothing else writes the record, so practice can't change it.
  proved require not finished.is_practice()

  winner = finished.game.winner() else panic("the game isn't over")
  knot = knots.identify(finished.game.braid)
  @earlier = @latest
  @saved.change(record => record.add(finished.setup, winner, knot, finished.is_helped))
}

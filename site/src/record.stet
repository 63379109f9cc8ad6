// What this browser remembers of finished games.
import json { Json }
import storage
import ./game { Game }
import ./knots { Knot }
import ./setup { Setup }

// Only games against the page count as wins and losses.
pub data Record { wins: Int = 0, losses: Int = 0, tied: List<Knot> = [] }
Record is Json

live saved = storage.slot("record", Record {})

pub live latest = @saved.value

// The record as it stood before this tab's last game, which gives nothing away about that game.
pub var earlier = Record {}

pub fn add_game(setup: Setup, finished: Game) {
  winner = finished.winner() else panic("the game isn't over")
  knot = knots.identify(finished.braid)
  @earlier = @latest
  @saved.change(record => {
    if knot is some(found) and not record.tied.has(found) { record.tied.push(found) }
    if setup.is_page(winner) { record.losses += 1 }
    if setup.is_page(winner.other()) { record.wins += 1 }
  })
}

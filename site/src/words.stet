// The sentences that describe a game.
import ./braid { Braid, Way }
import ./game { Side, Turn }
import ./knots { Knot }
import ./opponent { Hint }
import ./setup { Setup }
import ./tighten { Move }

fn is_you(setup: Setup, side: Side) -> Bool { setup.rival != :friend and side == setup.side }

pub fn whose_turn(setup: Setup, side: Side) -> Text {
  if is_you(setup, side) { "Your turn" } else { "{setup.name_of(side)}’s turn" }
}

pub fn victory(setup: Setup, winner: Side) -> Text {
  if is_you(setup, winner) { "You win" } else { "{setup.name_of(winner)} wins" }
}

pub fn score(wins: Int, helped_wins: Int, losses: Int) -> Text {
  help = if helped_wins > 0 { " ({helped_wins} with help)" } else { "" }
  "Against the page: {wins} won{help}, {losses} lost"
}

pub fn turn_taken(who: Str, turn: Turn) -> Text {
  choice = "{who} put crossing {turn.at + 1} {turn.way.name}"
  lock = turn.lock else return "{choice}."
  "{choice}, and locked crossing {lock + 1}."
}

pub fn hint(hint: Hint, can_take_back: Bool) -> Text {
  match hint {
    :lost => {
      way_out = if can_take_back { ", or take a turn back" } else { "" }
      "No choice wins against perfect play. Hope for a slip{way_out}."
    }
    :play(turn) => "To win, {advice(turn)}."
  }
}

pub fn slip(better: Turn) -> Text { "A slip. Better: {advice(better)}." }

fn advice(turn: Turn) -> Text {
  locking = turn.lock.map(lock => "lock crossing {lock + 1} and ") else ""
  "{locking}put crossing {turn.at + 1} {turn.way.name}"
}

pub fn summary(loser: Str, lost_at: Int?) -> Text {
  at = lost_at else return "{loser} never had a forced win."
  "{loser} lost it at turn {at + 1}."
}

pub fn crossing(at: Int, way: Way?, is_locked: Bool) -> Text {
  if way is some(decided) { return "Crossing {at + 1}, {decided.name}" }
  if is_locked { "Crossing {at + 1}, locked" } else { "Crossing {at + 1}" }
}

pub table move(move: Move) -> Str {
  :unwind_start or :unwind_end => "A twist at the end just unwinds."
  :cancel(_)                   => "An over and an under slide apart."
  :turn_over(_)                => "Turning the end over makes two crossings into one."
}

pub fn ending(tight: Braid) -> Text {
  if tighten.is_bare(tight) { return "Now shake it out…" }
  "The last {tight.crossings.size} crossings won’t budge. Pull!"
}

pub fn knot(tight: Braid, tied_before: [Knot], is_practice: Bool) -> Text {
  found = knots.identify(tight) else return "A knot of {tight.crossings.size} crossings"
  if is_practice or tied_before.has(found) {
    "The {found.title()}"
  } else {
    "The {found.title()}, new to your cabinet"
  }
}

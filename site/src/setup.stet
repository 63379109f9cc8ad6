// What's chosen before a game begins.
import json { Json }
import ./deal { BoardSize }
import ./game { Side }
import ./opponent { Skill }

pub table Rival | label: Str | skill: Skill? {
  gentle        | "Gentle"   | Skill.gentle
  sharp         | "Sharp"    | Skill.sharp
  friend        | "A friend" | none
}

pub type Starter = you | rival

pub data Setup {
  side: Side = :knot,
  rival: Rival = :gentle,
  size: BoardSize = :medium,
  starter: Starter = :you,
}

Setup is Json

pub fn Setup.first_mover(self) -> Side {
  if @starter == :you { @side } else { @side.other() }
}

// Who plays the turn at this position in a game, counting from 0.
pub fn Setup.mover_at(self, at: Int) -> Side {
  if at % 2 == 0 { @first_mover() } else { @first_mover().other() }
}

pub fn Setup.is_page(self, side: Side) -> Bool { @rival != :friend and side != @side }

// What to call a player at the start of a sentence.
pub fn Setup.name_of(self, side: Side) -> Str {
  if @rival == :friend { side.label } else if side == @side { "You" } else { "The page" }
}

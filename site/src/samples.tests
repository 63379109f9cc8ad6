// Boards, games and turns that the tests share.
import random
import ./braid { Braid, Way, from_counts }
import ./deal { BoardSize }
import ./game { Game, Side, Turn }
import ./model

pub fn board_named(code: Str) -> Braid { deal.by_code(code) else panic("no such board") }

// A game on twists of these lengths, which needn't be a board that's dealt.
pub fn start(counts: [Int], first: Side) -> Game {
  model.opening(from_counts(counts).shadow(), first)
}

// A dealt board, with every crossing decided. Any ways that are left over go unused.
pub fn decided(size: BoardSize, roll: Size, ways: [Way]) -> Braid {
  var braid = deal.pick(size, none, roll)
  for at in 0..braid.crossings.size { braid.crossings[at].way = ways[at] }
  braid
}

// Most legal turns use the lock, so with this chance it's kept on purpose.
pub fn random_turn(game: Game, edit rng: random.Rng, keep_lock_chance: F64 = 0.7) -> Turn {
  keeps_lock = rng.chance(keep_lock_chance)
  turns = game.legal_turns().filter(turn => not keeps_lock or turn.lock is none)
  turns[rng.below(turns.size)]
}

// Turns are written as "3u", or as "3u5" to lock crossing 5 too.
pub fn read_turn(word: Str) -> Turn {
  way = if word.has('o') { Way.over } else { Way.under }
  (at, lock) = word.cut(way.name.bytes[0])
  Turn {
    at: (at.to_int() else panic("no crossing")) - 1,
    way,
    lock: lock?.to_int().map(n => n - 1),
  }
}

pub fn write_turn(turn: Turn) -> Text {
  "{turn.at + 1}{turn.way.name.first_bytes(1)}{turn.lock.map(at => "{at + 1}") else ""}"
}

// The cord as it stood just before a turn, with that turn and any better one marked on it.
import icons { Icon }
import ./board_view { MarkedRope }
import ./braid { Braid }
import ./cord { Point, Ring }
import ./game { Game, Turn }
import ./review { Judged }
import ./words

pub view PastBoard(judged: Judged) {
  live braid = judged.before.braid
  live ring = cord.ring_for(@braid.crossings.size)

  <svg class="cord" viewBox="-500 -500 1000 1000" role="img" aria-label="The cord">
    <MarkedRope ring={@ring} braid={@braid} marked={judged.turn.at}/>
  </svg>
  <div class="crossings" role="group" aria-label="Crossings">
    <Marks ring={@ring} braid={@braid} turn={judged.turn} kind={:played}/>
    if judged.better is some(better) {
      <Marks ring={@ring} braid={@braid} turn={better} kind={:better}/>
    }
    for at in 0..@braid.crossings.size { <Number ring={@ring} game={judged.before} at={at}/> }
  </div>
}

// A decided crossing's number goes beside it, so that it doesn't hide which strand is on top.
view Number(ring: Ring, game: Game, at: Int) {
  live way = game.braid.crossings.get(at)?.way
  live is_locked = game.locked == at
  live place = if @way is none {
    cord.crossing_place(ring, game.braid, at)
  } else {
    cord.beside_crossing(ring, game.braid, at)
  }

  <span
    class="number-tag"
    class.decided={@way is not none}
    data-side={if @is_locked { game.mover.other().name } else { none }}
    style.left="{percent(@place.x)}%"
    style.top="{percent(@place.y)}%"
    role="img"
    aria-label={words.crossing(at, @way, @is_locked)}
  >
    "{at + 1}"
    if @is_locked { <span class="padlock"><Icon name={icons.lock}/></span> }
  </span>
}

type Kind = played | better

view Marks(ring: Ring, braid: Braid, turn: Turn, kind: Kind) {
  <Mark
    place={cord.crossing_place(ring, braid, turn.at)}
    kind={kind}
    at={turn.at}
    word={turn.way.name}
  />
  if turn.lock is some(at) {
    <Mark place={cord.crossing_place(ring, braid, at)} kind={kind} at={at} word="lock"/>
  }
}

view Mark(place: Point, kind: Kind, at: Int, word: Str) {
  <span
    class="mark {kind.name}"
    style.left="{percent(place.x)}%"
    style.top="{percent(place.y)}%"
    role="img"
    aria-label="Crossing {at + 1}, {kind.name}: {word}"
  >
    <b>{word}</b>
  </span>
}

fn percent(length: F64) -> F64 { 50.0 + length / 10.0 }

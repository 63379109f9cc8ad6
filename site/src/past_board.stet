// The cord as it stood just before a turn, with that turn and any better one marked on it.
import icons { Icon }
import ./board_view { MarkedRope }
import ./cord { Ring }
import ./game { Game, Turn }
import ./labels { Position, Wanted }
import ./review { Judged }
import ./words

pub view PastBoard(judged: Judged) {
  live braid = judged.before.braid
  live ring = cord.ring_for(@braid.crossings.size)

  <svg class="cord" viewBox="-500 -500 1000 1000" role="img" aria-label="The cord">
    <MarkedRope ring={@ring} braid={@braid} marked={judged.turn.at}/>
  </svg>
  <div class="crossings" role="group" aria-label="Crossings">
    <Marks ring={@ring} judged={judged}/>
    for at in 0..@braid.crossings.size { <Number ring={@ring} game={judged.before} at={at}/> }
  </div>
}

view Number(ring: Ring, game: Game, at: Int) {
  live way = game.braid.crossings.get(at)?.way
  live is_locked = game.locked == at
  live place = labels.number_place(ring, game.braid, at)

  <span
    class="number-tag"
    class.decided={@way is not none}
    data-side={if @is_locked { game.mover.other().name } else { none }}
    style.left="{percent(@place.x)}%"
    style.top="{percent(@place.y)}%"
    role="img"
    aria-label={words.crossing(at, @way, @is_locked)}
  >
    "{at + 1}"
    if @is_locked { <span class="padlock"><Icon name={icons.lock}/></span> }
  </span>
}

table Kind | usual: Position {
  played   | :above
  better   | :below
}

data Mark { kind: Kind, at: Int, word: Text }

fn marks_of(turn: Turn?, kind: Kind) -> List<Mark> {
  taken = turn else return []
  choice = Mark { kind, at: taken.at, word: taken.way.name }
  if taken.lock is some(at) { [choice, Mark { kind, at, word: "lock" }] } else { [choice] }
}

view Marks(ring: Ring, judged: Judged) {
  live braid = judged.before.braid
  live marks = marks_of(judged.turn, :played) + marks_of(judged.better, :better)
  live positions =
    labels.arrange(ring, @braid, @marks.map(mark => Wanted { at: mark.at, usual: mark.kind.usual }))

  for i, mark in @marks key i {
    place = cord.crossing_place(ring, @braid, mark.at)
    <span
      class="mark {mark.kind.name}"
      style.left="{percent(place.x)}%"
      style.top="{percent(place.y)}%"
      role="img"
      aria-label="Crossing {mark.at + 1}, {mark.kind.name}: {mark.word}"
    >
      <b data-position={@positions[i].name}>{mark.word}</b>
    </span>
  }
}

fn percent(length: F64) -> F64 { 50.0 + length / 10.0 }

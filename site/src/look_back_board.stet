// Look back's cord, as it stood just before a turn, with that turn and any better one marked on it.
import icons { Icon }
import ./cord { Ring }
import ./drawing
import ./game { Game, Turn }
import ./labels { Position, Wanted }
import ./review { Judged }
import ./rope_view { MarkedRope }
import ./words

pub view LookBackBoard(judged: Judged) {
  live braid = judged.before.braid
  live ring = cord.ring_for(@braid.crossings.size)

  <svg class="cord" viewBox={drawing.view_box()} role="img" aria-label="The cord">
    <MarkedRope ring={@ring} braid={@braid} marked={judged.turn.at}/>
  </svg>
  <div
    class="crossings"
    role="group"
    aria-label="Crossings"
    style.--least-number="{labels.number_pixels}px"
    style.--least-decided-number="{labels.decided_number_pixels}px"
    style.--least-word-font="{labels.word_font_pixels}px"
    style.--least-reach="{labels.reach_pixels}px"
    style.--word-line-height="{labels.word_line_height}"
    style.--square-scale="{labels.square_scale}"
  >
    <Marks ring={@ring} judged={judged}/>
    for at in 0..@braid.crossings.size { <Number ring={@ring} game={judged.before} at={at}/> }
  </div>
}

view Number(ring: Ring, game: Game, at: Int) {
  live way = game.braid.crossings.get(at)?.way
  live is_locked = game.locked == at
  live place = labels.number_place(ring, game.braid, at)

  <span
    class="number-tag"
    class.decided={@way is not none}
    data-side={if @is_locked { game.mover.other().name } else { none }}
    style.left="{drawing.percent(@place.x)}%"
    style.top="{drawing.percent(@place.y)}%"
    role="img"
    aria-label={words.crossing(at, @way, @is_locked)}
  >
    "{at + 1}"
    if @is_locked { <span class="padlock"><Icon name={icons.lock}/></span> }
  </span>
}

table Kind | usual: Position {
  played   | :above
  better   | :below
}

data Mark { kind: Kind, at: Int, word: Text }

fn marks_of(turn: Turn?, kind: Kind) -> List<Mark> {
  taken = turn else return []
  choice = Mark { kind, at: taken.at, word: taken.way.name }
  if taken.lock is some(at) { [choice, Mark { kind, at, word: "lock" }] } else { [choice] }
}

view Marks(ring: Ring, judged: Judged) {
  live braid = judged.before.braid
  live marks = marks_of(judged.turn, :played) + marks_of(judged.better, :better)
  live positions =
    labels.arrange(ring, @braid, @marks.map(mark => Wanted { at: mark.at, usual: mark.kind.usual }))

  for i, mark in @marks key i {
    place = cord.crossing_place(ring, @braid, mark.at)
    <span
      class="mark {mark.kind.name}"
      style.left="{drawing.percent(place.x)}%"
      style.top="{drawing.percent(place.y)}%"
      role="img"
      aria-label="Crossing {mark.at + 1}, {mark.kind.name}: {mark.word}"
    >
      <b data-usual={mark.kind.usual.name} data-position={@positions[i].name}>{mark.word}</b>
    </span>
  }
}

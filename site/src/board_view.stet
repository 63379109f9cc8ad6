// The cord while it's being played, with a peg on each undecided crossing.
import icons { Icon }
import ./braid { Braid }
import ./cord { Ring }
import ./deal
import ./drawing
import ./play
import ./rope_view { MarkedRope }
import ./words

pub view Board() {
  live braid = play.game.braid
  live ring = cord.ring_for(@braid.crossings.size)
  live shown = if play.draft.selected is some(at) {
    @braid.supposing(at, play.draft.preview)
  } else {
    @braid
  }

  <svg class="cord" viewBox={drawing.view_box()} role="img" aria-label="The cord">
    <MarkedRope ring={@ring} braid={@shown} marked={play.draft.selected}/>
  </svg>
  <div class="pegs" role="group" aria-label="Crossings" key={deal.code(@braid)}>
    for at in 0..@braid.crossings.size {
      <Peg ring={@ring} braid={@braid} at={at}/>
    }
  </div>
}

view Peg(ring: Ring, braid: Braid, at: Int) {
  live way = braid.crossings.get(at)?.way
  live place = cord.crossing_place(ring, braid, at)
  live is_selected = play.draft.selected == at
  live lock_owner = play.lock_owner(at)

  <button
    class="peg plain"
    class.decided={@way is not none}
    class.latest={play.round.last_turn()?.at == at}
    class.lifted={@is_selected and play.draft.preview is not none}
    data-side={@lock_owner?.name}
    style.left="{drawing.percent(@place.x)}%"
    style.top="{drawing.percent(@place.y)}%"
    aria-label={words.crossing(at, @way, @lock_owner is not none)}
    aria-pressed={@is_selected}
    disabled={not play.is_players_turn or not play.game.is_free(at)}
    on.click={play.select(at)}
  >
    if @lock_owner is not none { <Icon name={icons.lock}/> } else if @way is none { "{at + 1}" }
  </button>
}

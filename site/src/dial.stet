// The middle of the ring, where a turn is made.
import icons { Icon }
import ./braid { Way }
import ./cord
import ./play
import ./rope_view { MarkedRope }
import ./words

pub view Dial() {
  if play.draft.selected is some(at) {
    <Chooser at={at}/>
  } else {
    <Prompt/>
  }
}

view Prompt() {
  live mover = play.game.mover
  live setup = play.round.setup

  <h2 data-side={@mover.name}>{words.whose_turn(@setup, @mover)}</h2>
  if play.draft.lock is some(lock) {
    <p>"Crossing {lock + 1} will be locked. Now pick another to decide."</p>
  } else if play.round.last_turn() is some(turn) {
    <p>{words.turn_taken(@setup.name_of(@mover.other()), turn)}</p>
  } else if play.is_players_turn {
    <p>"Pick a numbered crossing, and send its strand over or under."</p>
  }
}

view Chooser(at: Int) {
  live is_locked = play.draft.lock == at

  if @is_locked {
    <p>"Crossing {at + 1} will be kept for your next turn."</p>
  } else {
    <p>"The " <b>"gold strand"</b> " goes"</p>
    <div class="ways">
      for way in Way.all { <WayButton at={at} way={way}/> }
    </div>
  }

  if play.game.can_lock() {
    <button class="lock small ghost" on.click={play.toggle_lock()}>
      <Icon name={if @is_locked { icons.lock_open } else { icons.lock }}/>
      if @is_locked { "Unlock" } else { "Lock it" }
    </button>
  }
}

// Its picture is a close-up of the real cord, so it can't disagree with what the choice does.
view WayButton(at: Int, way: Way) {
  live braid = play.game.braid.supposing(at, way)
  live ring = cord.ring_for(@braid.crossings.size)
  live place = cord.crossing_place(@ring, @braid, at)

  <button
    class="way plain"
    on.click={play.decide(way)}
    on.pointerenter={play.preview(way)}
    on.pointerleave={play.preview(none)}
    on.focus={play.preview(way)}
    on.blur={play.preview(none)}
  >
    <svg viewBox="{@place.x - 62.0} {@place.y - 62.0} 124 124" aria-hidden="true">
      <MarkedRope ring={@ring} braid={@braid} marked={at}/>
    </svg>
    {way.label}
  </button>
}

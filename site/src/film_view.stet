// What's shown once every crossing is decided: the film, its captions and its controls.
import icons { Icon }
import ./braid { Braid }
import ./drawing
import ./film { Film }
import ./look_back
import ./play
import ./playback
import ./record
import ./rope_view { Rope }
import ./words

// The slider stops at this many places in each step.
const notches = 20.0

pub view Picture(film: Film) {
  live frame = film.frame(playback.time)

  <svg class="cord" viewBox={drawing.view_box()} role="img" aria-label="The cord, tightening">
    if not playback.is_waiting and @frame.focus is some(focus) {
      <circle class="focus" cx={focus.x} cy={focus.y} r="150" opacity={@frame.glow}/>
    }
    <Rope points={@frame.points} thickness={@frame.thickness}/>
  </svg>
}

pub view Caption(film: Film) {
  live number = playback.time.floor().to_int_clamped() + 1

  if playback.is_waiting and play.round.last_turn() is some(turn) {
    <h2>"Now pull…"</h2>
    <p>{words.turn_taken(play.round.setup.name_of(play.game.mover.other()), turn)}</p>
  } else if playback.is_at_end {
    <Verdict tight={film.tightening.tight}/>
  } else {
    <p class="muted">"Step {@number} of {film.tightening.steps.size + 1}"</p>
    <p class="caption">
      if film.step_at(playback.time) is some(step) {
        {words.move(step.move)}
      } else {
        {words.ending(film.tightening.tight)}
      }
    </p>
  }
}

view Verdict(tight: Braid) {
  winner = play.game.winner() else return

  <h2 data-side={winner.name}>
    if winner == :knot { "A knot!" } else { "A plain circle!" }
  </h2>
  <p class="caption">"{words.victory(play.round.setup, winner)}."</p>
  if winner == :knot {
    <p class="muted">{words.knot(tight, record.earlier.tied, play.round.is_practice())}</p>
  }
  <button class="primary" on.click={play.deal_again(play.round.setup)}>"Play again"</button>
}

pub view Controls() {
  <section class="controls" aria-label="Tightening">
    <div class="row">
      <button class="icon" aria-label="Step back" on.click={playback.step_back()}>
        <Icon name={icons.step_back}/>
      </button>
      <button
        class="icon"
        aria-label={if playback.is_moving { "Pause" } else { "Play" }}
        on.click={playback.play_or_pause()}
      >
        <Icon name={if playback.is_moving { icons.pause } else { icons.play }}/>
      </button>
      <button class="icon" aria-label="Step forward" on.click={playback.step_forward()}>
        <Icon name={icons.step_forward}/>
      </button>
      <input
        type="range"
        aria-label="How far it's tightened"
        min="0"
        max={playback.length * notches}
        value={(playback.time * notches).round()}
        on.input={playback.jump_to(value / notches)}
      />
      <button
        class="ghost"
        disabled={playback.is_at_end}
        on.click={playback.jump_to(playback.length)}
      >
        "Skip"
      </button>
    </div>
    <div class="row">
      <button on.click={play.replay()}><Icon name={icons.rotate_ccw}/>"Same board"</button>
      <button on.click={play.swap_sides()}>
        <Icon name={icons.arrow_left_right}/>
        "Swap sides"
      </button>
    </div>
    if look_back.can_open {
      <button id="look-back" on.click={look_back.open()}>
        <Icon name={icons.history}/>"Look back"
      </button>
    }
  </section>
}

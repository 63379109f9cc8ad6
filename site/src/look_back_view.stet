// What's shown while looking back, beside the cord and in the middle of its ring.
import icons { Icon }
import ./look_back
import ./play
import ./review { Judged, Review }
import ./words

pub view Summary(review: Review) {
  <section class="summary" aria-label="Looking back">
    <h2 tabindex="-1" autofocus data-side={review.loser.name}>
      {words.summary(play.round.setup.name_of(review.loser), review.lost_at)}
    </h2>
    <div class="row">
      <button class="primary" on.click={look_back.play_from_here()}>"Play from here"</button>
      <button on.click={look_back.close()}>"Back to the verdict"</button>
    </div>
  </section>
}

// This stays with the cord, so that on any screen a turn can be stepped to and read beside it.
pub view PickedTurn(judged: Judged) {
  live mover = judged.before.mover

  <div class="picked-turn">
    <div class="stepper">
      <Step distance={-1} label="Previous turn"><Icon name={icons.chevron_left}/></Step>
      <h2 data-side={@mover.name}>"Turn {look_back.picked + 1}"</h2>
      <Step distance={1} label="Next turn"><Icon name={icons.chevron_right}/></Step>
    </div>
    <p class="played">{words.turn_taken(play.round.setup.name_of(@mover), judged.turn)}</p>
    if judged.better is some(better) { <p class="better">{words.slip(better)}</p> }
  </div>
}

view Step(distance: Int, label: Str, children: view()) {
  <button
    class="icon"
    aria-label={label}
    disabled={not look_back.has_turn(look_back.picked + distance)}
    on.click={look_back.pick(look_back.picked + distance)}
  >
    children()
  </button>
}

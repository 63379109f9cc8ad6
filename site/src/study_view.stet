// What's shown while looking back, beside the cord and in the middle of its ring.
import icons { Icon }
import ./play
import ./review { Judged, Review }
import ./study
import ./words

pub view Summary(review: Review) {
  <section class="summary" aria-label="Looking back">
    <h2 tabindex="-1" autofocus data-side={review.loser.name}>
      {words.summary(play.round.setup.name_of(review.loser), review.lost_at)}
    </h2>
    <div class="row">
      <button class="primary" on.click={study.play_from_here()}>"Play from here"</button>
      <button on.click={study.close()}>"Back to the verdict"</button>
    </div>
  </section>
}

// This stays with the cord, so that on any screen a turn can be stepped to and read beside it.
pub view PastTurn(judged: Judged) {
  live mover = judged.before.mover

  <div class="past-turn">
    <div class="stepper">
      <Step distance={-1} label="Previous turn"><Icon name={icons.chevron_left}/></Step>
      <h2 data-side={@mover.name}>"Turn {study.picked + 1}"</h2>
      <Step distance={1} label="Next turn"><Icon name={icons.chevron_right}/></Step>
    </div>
    <p class="played">{words.turn_taken(play.round.setup.name_of(@mover), judged.turn)}</p>
    if judged.better is some(better) { <p class="better">{words.slip(better)}</p> }
  </div>
}

view Step(distance: Int, label: Str, children: view()) {
  <button
    class="icon"
    aria-label={label}
    disabled={not study.has_turn(study.picked + distance)}
    on.click={study.pick(study.picked + distance)}
  >
    children()
  </button>
}

// The list of the game's turns.
import icons { Icon }
import ./game { Turn }
import ./look_back
import ./play
import ./words

pub view Turns() {
  <section class="turns" aria-labelledby="turns">
    <h2 id="turns">"The turns"</h2>
    if play.round.history.is_empty() { <p class="muted">"None has been played yet."</p> }
    <ol>
      for at, played in play.round.history key at {
        <li data-side={play.round.setup.mover_at(at).name}>
          if look_back.opened?.turns.get(at) is some(judged) {
            <button
              class="turn plain"
              aria-current={look_back.picked == at}
              on.click={look_back.pick(at)}
            >
              <Played at={at} turn={played.turn}/>
              if judged.better is some(better) {
                <span class="slip"><Icon name={icons.triangle_alert}/>" {words.slip(better)}"</span>
              }
            </button>
          } else {
            <div class="turn"><Played at={at} turn={played.turn}/></div>
          }
        </li>
      }
    </ol>
  </section>
}

view Played(at: Int, turn: Turn) {
  live setup = play.round.setup

  <b>"{at + 1}. "</b>
  <span>{words.turn_taken(@setup.name_of(@setup.mover_at(at)), turn)}</span>
}

// The list of the game's turns.
import ./play
import ./words

pub view Turns() {
  live setup = play.round.setup

  <section class="turns" aria-labelledby="turns">
    <h2 id="turns">"The turns"</h2>
    if play.round.turns.is_empty() { <p class="muted">"None has been played yet."</p> }
    <ol>
      for at, turn in play.round.turns key at {
        <li class="turn" data-side={@setup.mover_at(at).name}>
          <b>"{at + 1}. "</b>
          <span>{words.turn_taken(@setup.name_of(@setup.mover_at(at)), turn)}</span>
        </li>
      }
    </ol>
  </section>
}

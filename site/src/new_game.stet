import widgets/dialog
import ./deal { BoardSize }
import ./game { Side }
import ./play
import ./setup { Rival, Setup, Starter }

// Nothing changes until the form is sent, so closing it leaves the game as it was.
pub view NewGame(on.close) {
  var setup = play.round.setup

  fn send() {
    play.deal_again(@setup)
    on.close()
  }

  <dialog.Dialog aria-labelledby="new-game" on.close={on.close()}>
    <h2 id="new-game">"New game"</h2>
    <form on.submit={send()}>
      <Choices legend="You hope for">
        for side in Side.all {
          <Choice is_chosen={@setup.side == side} on.choose={@setup.side = side}>
            if side == :knot { "A knot" } else { "A plain circle" }
          </Choice>
        }
      </Choices>
      <Choices legend="Your opponent" note={describe(@setup.rival)}>
        for rival in Rival.all {
          <Choice is_chosen={@setup.rival == rival} on.choose={@setup.rival = rival}>
            {rival.label}
          </Choice>
        }
      </Choices>
      <Choices legend="Crossings">
        for size in BoardSize.all {
          <Choice is_chosen={@setup.size == size} on.choose={@setup.size = size}>
            "{size.crossings}"
          </Choice>
        }
      </Choices>
      <Choices
        legend="Who starts"
        note="Whoever starts can win every board, if they play well enough."
      >
        for starter in Starter.all {
          <Choice is_chosen={@setup.starter == starter} on.choose={@setup.starter = starter}>
            if starter == :you { "You" } else { "Your opponent" }
          </Choice>
        }
      </Choices>
      <footer>
        <button type="button" class="ghost" on.click={on.close()}>"Cancel"</button>
        <button class="primary">"Lay out the cord"</button>
      </footer>
    </form>
  </dialog.Dialog>
}

fn describe(rival: Rival) -> Text {
  skill = rival.skill else return "Take turns on this screen."
  opening = if skill == :gentle { "guesses" } else { "plays the odds" }
  "The page {opening} at first, and makes no mistakes in the last {skill.foresight} crossings."
}

view Choices(legend: Str, note: Str = "", children: view()) {
  <fieldset>
    <legend>{legend}</legend>
    <div class="choices">children()</div>
    if not note.is_empty() { <small class="muted">{note}</small> }
  </fieldset>
}

view Choice(is_chosen: Bool, on.choose, children: view()) {
  <button type="button" aria-pressed={is_chosen} on.click={on.choose()}>children()</button>
}

// Help for the player whose turn it is.
import icons { Icon }
import ./play
import ./words

pub view Aids() {
  <div class="aids">
    <button disabled={not play.can_take_back} on.click={play.take_back()}>
      <Icon name={icons.undo_2}/>
      "Take back"
    </button>
    <button disabled={not play.is_players_turn} on.click={play.ask_for_hint()}>
      <Icon name={icons.lightbulb}/>
      "Hint"
    </button>
    <p role="status">
      if play.hint is some(hint) { {words.hint(hint, play.can_take_back)} }
    </p>
  </div>
}

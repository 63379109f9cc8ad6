import widgets/dialog
import widgets/shortcuts
import ./keys

pub view Help(on.close) {
  <dialog.Dialog class="help" aria-labelledby="help" on.close={on.close()}>
    <h2 id="help" tabindex="-1" autofocus>"How to play"</h2>
    <p>
      "The cord is one closed loop, and no crossing has been decided. One player hopes that it will "
      "turn out knotted, and the other that it will fall open into a plain circle."
    </p>
    <ol>
      <li>"On your turn, pick any numbered crossing, and send its gold strand over or under."</li>
      <li>
        "Once a game, you may first lock a different crossing. Your opponent can’t touch it, so "
        "it’s still there on your next turn. That needs at least three crossings left."
      </li>
      <li>"When every crossing is decided, the cord is pulled tight to show who has won."</li>
    </ol>
    <p>
      "Against the page, "
      <b>"Gentle"</b>
      " and "
      <b>"Sharp"</b>
      " on its card change how well it plays, from its next turn. You can switch at any point of a "
      "game. It isn’t a turn, and doesn’t count as help."
    </p>
    <h3>"Some advice"</h3>
    <p>
      "A twist is a run of crossings between the same two strands. An over and an under in one "
      "twist cancel, and if the first or last twist cancels completely, the one beside it unwinds. "
      "Crossings that all go the same way hold fast."
    </p>
    <h3>"Learning from a game"</h3>
    <p>
      <b>"Hint"</b>
      " names a winning turn whenever there is one, and makes a win count as helped."
    </p>
    <p>
      "After the verdict, "
      <b>"Look back"</b>
      " marks each slip in the list of turns. A slip is a turn that threw away a forced win. Pick a "
      "turn to see the cord just before it, with a ring on what was played and a dashed square on "
      "what would have won."
    </p>
    <p>
      <b>"Play from here"</b>
      " starts practice at that turn. Practice never changes your score or your cabinet."
    </p>
    <details>
      <summary>"Keys"</summary>
      <shortcuts.Sheet commands={keys.commands}/>
      <h3>"While looking back"</h3>
      <shortcuts.Sheet commands={keys.look_back_commands}/>
    </details>
    <footer><button class="primary" on.click={on.close()}>"Back to the cord"</button></footer>
  </dialog.Dialog>
}

import ./aids { Aids }
import ./board_view { Board }
import ./cabinet { Cabinet }
import ./dial { Dial }
import ./new_game { NewGame }
import ./players { Players }
import ./playback
import ./film_view { Caption, Controls, Picture }
import ./play
import ./working_view { Working }

view Page() {
  var is_choosing = false

  <div class="page">
    <header>
      <h1>
        <span data-side="knot">"Knot"</span>
        " or "
        <span data-side="circle">"Plain Circle"</span>
      </h1>
      <button on.click={@is_choosing = true}>"New game"</button>
    </header>
    <main>
      <Players/>
      <div class="stage">
        if playback.reel is some(film) { <Picture film={film}/> } else { <Board/> }
        <div class="dial" aria-live="polite">
          if playback.reel is some(film) { <Caption film={film}/> } else { <Dial/> }
        </div>
      </div>
      <div class="panel">
        if play.game.is_over() { <Controls/> } else { <Aids/> }
        <Working/>
      </div>
    </main>
    <Cabinet/>
    if @is_choosing { <NewGame on.close={@is_choosing = false}/> }
  </div>
}

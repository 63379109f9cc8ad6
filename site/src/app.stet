import ./board_view { Board }
import ./dial { Dial }
import ./new_game { NewGame }
import ./players { Players }

view Page() {
  var is_choosing = false

  <div class="page">
    <header>
      <h1>
        <span data-side="knot">"Knot"</span>
        " or "
        <span data-side="circle">"Plain Circle"</span>
      </h1>
      <button on.click={@is_choosing = true}>"New game"</button>
    </header>
    <main>
      <Players/>
      <div class="stage">
        <Board/>
        <div class="dial" role="status"><Dial/></div>
      </div>
    </main>
    if @is_choosing { <NewGame on.close={@is_choosing = false}/> }
  </div>
}

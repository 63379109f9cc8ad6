import ./board_view { Board }
import ./dial { Dial }
import ./play
import ./players { Players }

view Page() {
  <div class="page">
    <header>
      <h1>
        <span data-side="knot">"Knot"</span>
        " or "
        <span data-side="circle">"Plain Circle"</span>
      </h1>
      <button on.click={play.deal_again()}>"New game"</button>
    </header>
    <main>
      <Players/>
      <div class="stage">
        <Board/>
        <div class="dial" role="status"><Dial/></div>
      </div>
    </main>
  </div>
}

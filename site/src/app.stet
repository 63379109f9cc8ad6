import icons { Icon }
import widgets/shortcuts
import ./aids { Aids }
import ./board_view { Board }
import ./cabinet { Cabinet }
import ./dial { Dial }
import ./film_view { Caption, Controls, Picture }
import ./help { Help }
import ./keys
import ./look_back
import ./look_back_board { LookBackBoard }
import ./look_back_view { PickedTurn, Summary }
import ./new_game { NewGame }
import ./play
import ./playback
import ./players { Players }
import ./turns_view { Turns }
import ./working_view { Working }

type Popup = help | new_game

view Page() {
  var popup: Popup? = none
  var listener = shortcuts.Listener()

  <div
    class="page"
    on.keydown={if @listener.press(event, keys.available) is some(key) { keys.run(key) }}
  >
    <header>
      <Title/>
      <button class="ghost" aria-label="How to play" on.click={@popup = Popup.help}>
        <Icon name={icons.circle_help}/>
        <span class="wide-only">"How to play"</span>
      </button>
      <button on.click={@popup = Popup.new_game}>"New game"</button>
    </header>
    <main class.looking-back={look_back.is_open}>
      <Players game={look_back.game_shown}/>
      <Stage/>
      <div class="panel">
        if look_back.opened is some(review) {
          <Summary review={review}/>
          <Turns/>
          <Working game={look_back.game_shown}/>
        } else {
          if play.game.is_over() { <Controls/> } else { <Aids/> }
          <Working game={play.game}/>
          <Turns/>
        }
      </div>
    </main>
    <Cabinet/>
    if @popup == Popup.help { <Help on.close={@popup = none}/> }
    if @popup == Popup.new_game { <NewGame on.close={@popup = none}/> }
  </div>
}

view Title() {
  <hgroup>
    <h1>
      <span data-side="knot">"Knot"</span>
      " or "
      <span data-side="circle">"Plain Circle"</span>
    </h1>
    <p class="muted wide-only">"Take turns at over and under. Then pull."</p>
  </hgroup>
}

view Stage() {
  <div id="stage" class="stage">
    if look_back.judged is some(judged) {
      <LookBackBoard judged={judged}/>
    } else if playback.reel is some(film) {
      <Picture film={film}/>
    } else {
      <Board/>
    }
    <p class="practice" role="status">
      if play.round.is_practice() { <b>"Practice"</b> }
    </p>
    <div class="dial" aria-live="polite">
      if look_back.judged is some(judged) {
        <PickedTurn judged={judged}/>
      } else if playback.reel is some(film) {
        <Caption film={film}/>
      } else {
        <Dial/>
      }
    </div>
  </div>
}

// Who hopes for what, whose turn it is, who still has a lock, and how well the page plays.
import icons { Icon }
import ./game { Game, Side }
import ./play
import ./setup { Rival }

pub view Players(game: Game) {
  <ul class="players" aria-label="Players">
    for side in Side.all { <Player game={game} side={side}/> }
  </ul>
}

view Player(game: Game, side: Side) {
  live has_lock = game.has_lock(side)

  <li data-side={side.name} aria-current={not game.is_over() and game.mover == side}>
    <strong>{play.round.setup.name_of(side)}</strong>
    <span>
      if side == :knot { "hoping for a knot" } else { "hoping for a circle" }
    </span>
    <small class.spent={not @has_lock}>
      <Icon name={icons.lock}/>
      if @has_lock { "Lock unused" } else { "Lock used" }
    </small>
    if play.round.setup.is_page(side) {
      <div class="strength">
        if play.round.can_switch() { <Strengths/> }
      </div>
    }
  </li>
}

view Strengths() {
  <div role="group" aria-label="How well the page plays">
    for rival in [Rival.gentle, Rival.sharp] {
      is_marked = play.round.setup.rival == rival
      <button class="small" aria-pressed={is_marked} on.click={play.switch_to(rival)}>
        if is_marked { <Icon name={icons.check}/> }
        {rival.label}
      </button>
    }
  </div>
}

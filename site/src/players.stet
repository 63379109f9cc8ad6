// Who hopes for what, whose turn it is, and who still has a lock.
import icons { Icon }
import ./game { Game, Side }
import ./play

pub view Players(game: Game) {
  <ul class="players" aria-label="Players">
    for side in Side.all { <Player game={game} side={side}/> }
  </ul>
}

view Player(game: Game, side: Side) {
  live has_lock = game.has_lock(side)

  <li data-side={side.name} aria-current={not game.is_over() and game.mover == side}>
    <strong>{play.round.setup.name_of(side)}</strong>
    <span>
      if side == :knot { "hoping for a knot" } else { "hoping for a circle" }
    </span>
    <small class.spent={not @has_lock}>
      <Icon name={icons.lock}/>
      if @has_lock { "Lock unused" } else { "Lock used" }
    </small>
  </li>
}

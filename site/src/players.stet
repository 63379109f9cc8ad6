// Who hopes for what, whose turn it is, and who still has a lock.
import icons { Icon }
import ./game { Side }
import ./play

pub view Players() {
  <ul class="players" aria-label="Players">
    for side in Side.all { <Player side={side}/> }
  </ul>
}

view Player(side: Side) {
  live has_lock = play.game.has_lock(side)

  <li data-side={side.name} aria-current={not play.game.is_over() and play.game.mover == side}>
    <strong>{play.round.setup.name_of(side)}</strong>
    <span>
      if side == :knot { "hoping for a knot" } else { "hoping for a circle" }
    </span>
    <small class.spent={not @has_lock}>
      <Icon name={icons.lock}/>
      if @has_lock { "Lock unused" } else { "Lock used" }
    </small>
  </li>
}

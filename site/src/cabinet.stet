// The knots that have been tied here, and those that are still to find.
import ./cord { Point }
import ./knots { Knot }
import ./play
import ./playback
import ./pull
import ./record
import ./rope_view { Rope }
import ./words

pub view Cabinet() {
  // Practice adds nothing, so there's nothing to hold back.
  live is_suspense =
    play.game.is_over() and not playback.is_revealed and not play.round.is_practice()
  live shown = if @is_suspense { record.earlier } else { record.latest }
  live found = Knot.all.count(knot => @shown.tied.has(knot))

  <section class="cabinet" aria-labelledby="cabinet">
    <header>
      <h2 id="cabinet">"Your knot cabinet"</h2>
      <p class="muted">"{@found} of the {Knot.all.size} simplest knots tied"</p>
      if @shown.has_score() {
        <p class="muted tally">{words.score(@shown.wins, @shown.helped_wins(), @shown.losses)}</p>
      }
    </header>
    <ul>
      for knot in Knot.all { <Specimen knot={knot} is_tied={@shown.tied.has(knot)}/> }
    </ul>
  </section>
}

view Specimen(knot: Knot, is_tied: Bool) {
  var portrait: List<Point>? = none

  // The knots are pulled one after another, so that the board isn't kept waiting.
  task draw {
    await sleep(200ms + 60ms * Int(knot))
    @portrait = pull.portrait(knot.braid())
  }

  <li class.tied={is_tied}>
    <svg viewBox="-340 -520 680 380" aria-hidden="true">
      if @portrait is some(points) { <Rope points={points} thickness={pull.final_thickness}/> }
    </svg>
    <p>
      <b>{knot.symbol}</b>
      if knot.nickname is some(nickname) { " {nickname}" }
    </p>
    if not is_tied { <span class="sr-only">"Not tied yet"</span> }
  </li>
}

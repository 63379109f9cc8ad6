import ./braid { Braid, Way }
import ./fraction { signed }
import ./game { Game }
import ./play
import ./playback
import ./working { Line }

pub view Working(game: Game) {
  live lines = working.lines(game.braid)
  live top = fraction.of(game.braid).top

  // The last line gives the verdict away, so it waits for the cord.
  live sums_shown = if playback.is_revealed { @lines.size } else { @lines.size - 1 }

  <section class="working" aria-labelledby="working">
    <h2 id="working">"The fraction test"</h2>
    <p class="muted">
      "Over counts +1 and under −1. Each twist adds its count to the last fraction, turned upside "
      "down."
    </p>
    <ol>
      for i, line in @lines key i {
        <TwistLine braid={game.braid} line={line} shows_sum={i < @sums_shown}/>
      }
    </ol>
    if @lines[..@sums_shown].any(line => line.is_over_zero) {
      <p class="muted">
        "1/0 isn’t a mistake: it’s 0/1 turned upside down, and adding a count leaves it as it is."
      </p>
    }
    if playback.is_revealed and game.winner() is some(winner) {
      <p class="conclusion" data-side={winner.name}>
        if winner == :knot {
          "The top is {signed(@top)}, not 1 or −1, so no pulling will undo it."
        } else {
          "The top is {signed(@top)}, so it’s a plain circle."
        }
      </p>
    } else {
      <p class="conclusion">"End with 1 or −1 on top, and it’s a plain circle."</p>
    }
  </section>
}

view TwistLine(braid: Braid, line: Line, shows_sum: Bool) {
  <li>
    <span class="beads">
      for at in line.twist.from..line.twist.to {
        <Bead at={at} decided={braid.crossings.get(at)?.way}/>
      }
    </span>
    if shows_sum and line.sum is some(sum) {
      <span class="sum">{sum}</span>
    } else if line.is_decided {
      <span class="sum">"{signed(line.count)} + …"</span>
    } else {
      <span class="sum muted">"{signed(line.count)} so far"</span>
    }
  </li>
}

view Bead(at: Int, decided: Way?) {
  if decided is some(way) {
    <span class="bead">
      if way == :over { "+1" } else { "−1" }
    </span>
  } else {
    <span class="bead open" class.selected={play.draft.selected == at}>"{at + 1}"</span>
  }
}

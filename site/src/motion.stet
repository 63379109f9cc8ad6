// How the strands move during one step of tightening.
//
// Every move is a half turn of some strands about a line that runs along the plait. The turn is
// greater in some places than in others, which is what takes the crossings out. Since the strands
// really turn round each other, they never pass through one another.
import ./braid { Braid, Crossing }
import ./plait { Leg, Spot, ease, mix, pi }
import ./tighten { Move, Step }

// The move takes `width` crossings, starting at `at`, and leaves `kept` in their place.
pub data Span { at: Int, width: Int, kept: Int }

pub fn span_of(step: Step) -> Span {
  match step.move {
    :unwind_start => Span { at: 0, width: 1, kept: 0 }
    :unwind_end => Span { at: step.before.crossings.size - 1, width: 1, kept: 0 }
    :cancel(at) => Span { at, width: 2, kept: 0 }
    :turn_over(at) => Span { at, width: 2, kept: 1 }
  }
}

// Where a place along the plait is once the span has closed up.
fn Span.closed(self, along: F64) -> F64 {
  share = ((along - F64(@at)) / F64(@width)).clamp(0.0, 1.0)
  along - share * F64(@width - @kept)
}

// The three legs, when `progress` of the step has been done.
pub fn legs_during(step: Step, progress: F64) -> List<List<Spot>> {
  after = tighten.apply(step.before, step.move)
  (old_legs, new_legs) = (plait.legs(step.before), plait.legs(after))
  span = span_of(step)

  // The strands turn first, and the slack that this frees is pulled through a little later.
  (turned, closed) = (ease(progress / 0.8), ease((progress - 0.3) / 0.7))
  List.filled_by(3, i => plait.stations(step.before).map(along => {
    from = old_legs[i].spot(step.before, along)
    to = new_legs[i].spot(after, span.closed(along))
    spot = swing(from, to, axis(step), full_turn(step, old_legs[i], along), turned)
    Spot { ..spot, along: mix(from.along, to.along, closed) }
  }))
}

// Turning by `angle` takes `from` close to `to`, and the rest of the way is made up as it goes.
fn swing(from: Spot, to: Spot, axis: F64, angle: F64, share: F64) -> Spot {
  rotated(from.toward(rotated(to, axis, -angle), share), axis, angle * share)
}

// A positive angle lifts what's inside the axis.
fn rotated(spot: Spot, axis: F64, angle: F64) -> Spot {
  offset = spot.across - axis
  Spot {
    along: spot.along,
    across: axis + offset * angle.cos() + spot.height * angle.sin(),
    height: spot.height * angle.cos() - offset * angle.sin(),
  }
}

// Two strands turn about the line between them, and all three about the middle row.
pub fn axis(step: Step) -> F64 {
  if step.move is :turn_over(_) { return 0.0 }
  if step.before.crossings[span_of(step).at].lane == :inner { -0.5 } else { 0.5 }
}

// How far this leg has turned at this place, by the end of the step.
fn full_turn(step: Step, leg: Leg, along: F64) -> F64 {
  at = span_of(step).at
  x = along - F64(at)
  is_in_crossing = leg.shift(at) != 0
  share = match step.move {
    :turn_over(_) => ease(x / 2.0)
    :unwind_start if is_in_crossing => ease(x) - 1.0
    :unwind_end if is_in_crossing => ease(x)
    :cancel(_) if is_in_crossing => ease(x) - ease(x - 1.0)
    else => 0.0
  }

  -spin(step.before.crossings[at]) * share
}

// The angle through which a crossing's two strands go round each other.
fn spin(crossing: Crossing) -> F64 {
  F64(crossing.sign()) * (if crossing.lane == :inner { pi } else { -pi })
}

// Tightening a finished cord, as a list of moves that each take crossings away.
//
// The verdict doesn't come from here. But every move is proved to keep the fraction's top, and the
// moves are proved to end in a circle just when the fraction says that they should.
import ./braid { Braid, Crossing, Way }
import ./fraction { Weights, at_hairpin, crossed, determinant, plaited }

pub type Move =
  // A crossing right beside a hairpin in its own lane unwinds.
  | unwind_start
  | unwind_end
  // An over and an under in the same lane cancel.
  | cancel(at: Int)
  // An over and an under in different lanes become one crossing, when all that follows is turned
  // over.
  | turn_over(at: Int)

pub data Step { before: Braid, move: Move }

pub data Tightening { steps: List<Step>, tight: Braid }

pub fn tighten(braid: Braid) -> Tightening {
  require braid.is_decided() and braid.is_one_loop()
  claim leads_to(braid, result.steps, result.tight)
  claim every step in result.steps { determinant(step.before) == determinant(braid) }
  claim determinant(result.tight) == determinant(braid)
  claim (result.tight.crossings.size <= 1) == (determinant(braid) == 1)
  claim is_bare(result.tight) == (determinant(braid) == 1)
  claim is_tight(result.tight)
  claim terminates

  var steps = List<Step>(), now = copy braid
  while next_move(now) is some(move) {
    decreases now.crossings.size

    // No move changes which knot this is, as far as the fraction's top can tell.
    invariant now.is_decided() and determinant(now) == determinant(braid)

    // The steps so far lead to the cord as it is now.
    invariant leads_to(braid, steps, now)

    steps.push(Step { before: now, move })
    now = apply(now, move)
  }

  proof fraction.one_loop_is_odd(braid)
  proof tight_braids_are_knotted(now)
  Tightening { steps, tight: now }
}

// The first step starts from `from`, each later one from where the one before it ended, and the
// last ends in `to`. With no steps, those two are the same.
pub spec fn leads_to(from: Braid, steps: [Step], to: Braid) -> Bool {
  (steps.first()?.before else to) == from
    and every at, step in steps { ends_in(step, steps.get(at + 1)?.before else to) }
}

// What each move needs, and just what it leaves. This shares nothing with the code that makes them.
pub spec fn ends_in(step: Step, after: Braid) -> Bool {
  before = step.before
  (was, now) = (before.crossings, after.crossings)
  if was.is_empty() or after.start != before.start { return false }

  match step.move {
    :unwind_start => was[0].lane == before.start and now == was[1..] and after.end == before.end
    :unwind_end => was[was.size - 1].lane == before.end
      and now == was[..was.size - 1]
      and after.end == before.end
    :cancel(at) => 0 <= at < was.size - 1
      and was[at].way != was[at + 1].way
      and was[at].lane == was[at + 1].lane
      and now == was[..at] + was[at + 2..]
      and after.end == before.end
    :turn_over(at) => 0 <= at < was.size - 1
      and was[at].way != was[at + 1].way
      and was[at].lane != was[at + 1].lane
      and now.size == was.size - 1
      and now[..at] == was[..at]
      and now[at] == Crossing { lane: was[at + 1].lane, way: was[at].way }
      and after.end != before.end
      and every i in at + 1..now.size {
        now[i].lane != was[i + 1].lane and now[i].way != was[i + 1].way and now[i].way is not none
      }
  }
}

// With at most one crossing left, the cord just shakes out into a circle.
pub fn is_bare(braid: Braid) -> Bool { braid.crossings.size <= 1 }

// Nothing unwinds at either end, and the cord goes over and under by turns all the way round.
pub spec fn is_tight(braid: Braid) -> Bool {
  crossings = braid.crossings
  if crossings.is_empty() { return true }
  crossings[0].lane != braid.start
    and crossings[crossings.size - 1].lane != braid.end
    and every crossing in crossings { crossing.way == crossings[0].way }
}

fn fits(braid: Braid, move: Move) -> Bool {
  match move {
    :unwind_start => braid.crossings.first()?.lane == braid.start
    :unwind_end => braid.crossings.last()?.lane == braid.end
    :cancel(at) => disagree(braid, at) and braid.crossings[at].lane == braid.crossings[at + 1].lane
    :turn_over(at) =>
      disagree(braid, at) and braid.crossings[at].lane != braid.crossings[at + 1].lane
  }
}

// Whether this crossing and the next go different ways.
fn disagree(braid: Braid, at: Int) -> Bool {
  0 <= at < braid.crossings.size - 1 and braid.crossings[at].way != braid.crossings[at + 1].way
}

// The plainest move that fits. Turning over comes last, and as near the end as it can, so that
// little of the cord has to swing.
fn next_move(braid: Braid) -> Move? {
  claim if result is some(move) { fits(braid, move) } else { is_tight(braid) }

  for at in 0..braid.crossings.size {
    if fits(braid, :cancel(at)) { return :cancel(at) }
  }

  if fits(braid, :unwind_start) { return :unwind_start }
  if fits(braid, :unwind_end) { return :unwind_end }
  for at in reverse 0..braid.crossings.size {
    if fits(braid, :turn_over(at)) { return :turn_over(at) }
  }

  none
}

pub fn apply(braid: Braid, move: Move) -> Braid {
  require braid.is_decided() and fits(braid, move)
  claim determinant(result) == determinant(braid)
  claim ends_in(Step { before: braid, move }, result)
  claim result.crossings.size < braid.crossings.size
  claim result.is_decided()

  crossings = braid.crossings
  match move {
    :unwind_start => {
      proof plaits_in_parts(at_hairpin(braid.start), crossings[..1], crossings[1..])
      Braid { ..braid, crossings: crossings[1..] }
    }
    :unwind_end => Braid { ..braid, crossings: crossings[..crossings.size - 1] }
    :cancel(at) => cancel(braid, at)
    :turn_over(at) => turn_over(braid, at)
  }
}

fn cancel(braid: Braid, at: Int) -> Braid {
  require braid.is_decided() and fits(braid, :cancel(at))
  claim determinant(result) == determinant(braid)

  (head, tail) = (braid.crossings[..at], braid.crossings[at + 2..])
  proof plaits_in_parts(at_hairpin(braid.start), braid.crossings[..at + 2], tail)
  proof plaits_in_parts(at_hairpin(braid.start), head, tail)
  Braid { ..braid, crossings: head + tail }
}

fn turn_over(braid: Braid, at: Int) -> Braid {
  require braid.is_decided() and fits(braid, :turn_over(at))
  claim determinant(result) == determinant(braid)

  merged = Crossing { lane: braid.crossings[at + 1].lane, way: braid.crossings[at].way }
  head = braid.crossings[..at] + [merged]
  tail = braid.crossings[at + 2..]
  turned = tail.map(crossing => upside_down(crossing))

  spec start = at_hairpin(braid.start)
  proof plaits_in_parts(start, braid.crossings[..at + 2], tail)

  // The old head and the new one end with their weights swapped, and the two tails keep them so.
  proof plaits_in_parts(start, head, turned)
  proof turning_swaps_weights(
    plaited(start, braid.crossings[..at + 2]),
    plaited(start, head),
    tail,
    turned,
  )
  Braid { start: braid.start, crossings: head + turned, end: braid.end.other() }
}

fn upside_down(crossing: Crossing) -> Crossing {
  Crossing { lane: crossing.lane.other(), way: crossing.way.map(way => way.other()) }
}

proof fn plaits_in_parts(weights: Weights, head: [Crossing], tail: [Crossing]) {
  claim plaited(weights, head + tail) == plaited(plaited(weights, head), tail)

  if tail.size > 0 { plaits_in_parts(weights, head, tail[..tail.size - 1]) }
}

// The lanes have changed places, and one of the two weights has changed its sign.
spec fn are_swapped(a: Weights, b: Weights) -> Bool {
  (b.inner == a.outer and b.outer == -a.inner) or (b.inner == -a.outer and b.outer == a.inner)
}

proof fn turning_swaps_weights(a: Weights, b: Weights, tail: [Crossing], turned: [Crossing]) {
  require are_swapped(a, b) and turned.size == tail.size
  require every at in 0..tail.size { turned[at] == upside_down(tail[at]) }
  claim are_swapped(plaited(a, tail), plaited(b, turned))

  if tail.size > 0 {
    turning_swaps_weights(a, b, tail[..tail.size - 1], turned[..tail.size - 1])
  }
}

proof fn tight_braids_are_knotted(braid: Braid) {
  require braid.is_decided() and is_tight(braid)
  claim if is_bare(braid) { determinant(braid) <= 1 } else { determinant(braid) > 1 }

  if braid.crossings.size > 1 { like_crossings_add_up(braid, braid.crossings.size - 1) }
}

// While the crossings all go one way, nothing is ever taken away, so neither weight returns to 0.
proof fn like_crossings_add_up(braid: Braid, count: Int) {
  require braid.is_decided() and is_tight(braid) and 1 <= count <= braid.crossings.size

  spec weights = plaited(at_hairpin(braid.start), braid.crossings[..count])
  claim weights.inner != 0 and weights.outer != 0
  claim ((weights.inner > 0) == (weights.outer > 0)) == (braid.crossings[0].way == Way.over)

  if count > 1 { like_crossings_add_up(braid, count - 1) }
}

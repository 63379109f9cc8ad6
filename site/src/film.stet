// The tightening as a film, in which any moment can be drawn. Each step takes one unit of time, and
// one more unit ends it, by pulling a knot snug or shaking a bare loop out into a circle.
import ./braid { Braid }
import ./cord { Point, Ring }
import ./fraction
import ./motion
import ./plait { Spot, ease, mix }
import ./pull
import ./tighten { Step, Tightening }

// `focus` is where crossings are coming out, and `glow` is how strongly to light that place.
pub data Frame { points: List<Point>, thickness: F64, focus: Point? = none, glow: F64 = 0.0 }

// `knot_poses` is empty if the cord is a plain circle.
pub type Film { pub readonly tightening: Tightening, ring: Ring, knot_poses: List<List<Point>> }

pub fn Film.new(braid: Braid) -> Film {
  claim tighten.leads_to(braid, result.tightening.steps, result.tightening.tight)
  claim tighten.is_tight(result.tightening.tight)

  // It ends by shaking out a circle just when Circle has won.
  claim result.knot_poses.is_empty() == (fraction.determinant(braid) == 1)

  tightening = tighten.tighten(braid)
  ring = cord.ring_for(braid.crossings.size)
  if tighten.is_bare(tightening.tight) { return Film { tightening, ring, knot_poses: [] } }
  knot_poses = pull.snug(cord.at_rest(ring, tightening.tight), ring.thickness)
  Film { tightening, ring, knot_poses }
}

pub fn Film.length(self) -> F64 { F64(@tightening.steps.size + 1) }

// The step that's under way, which is none during the ending.
pub fn Film.step_at(self, time: F64) -> Step? {
  @tightening.steps.get(time.floor().to_int_clamped())
}

pub fn Film.frame(self, time: F64) -> Frame {
  if @step_at(time) is some(step) { return during(step, @ring, time - time.floor()) }

  progress = time - F64(@tightening.steps.size)
  thickness = mix(@ring.thickness, pull.final_thickness, ease(progress))
  if @knot_poses.is_empty() {
    spots = cord.join(@ring, plait.at_rest(@tightening.tight))
    points = shaken_out(spots, @ring, ease(progress)).map(spot => @ring.place(spot))
    return Frame { points, thickness }
  }

  last = @knot_poses.size - 1
  Frame { points: @knot_poses[(progress * F64(last)).round().to_int_clamped(0, last)], thickness }
}

fn during(step: Step, ring: Ring, progress: F64) -> Frame {
  span = motion.span_of(step)
  middle = Spot {
    along: F64(span.at) + F64(span.width) / 2.0,
    across: motion.axis(step),
    height: 0.0,
  }

  Frame {
    points: cord.join(ring, motion.legs_during(step, progress)).map(spot => ring.place(spot)),
    thickness: ring.thickness,
    focus: ring.place_in(step.before, middle),
    glow: 1.0 - ease((progress - 0.4) / 0.5),
  }
}

// Draws each point toward where it would be if the cord were spread evenly round the ring. A last
// curl shrinks toward the middle of the cord, so one whole half is kept above the other.
fn shaken_out(spots: [Spot], ring: Ring, share: F64) -> List<Spot> {
  var walked: List<F64> = [0.0]
  for i in 1..spots.size {
    along = (spots[i].along - spots[i - 1].along) * ring.crossing_length
    across = (spots[i].across - spots[i - 1].across) * ring.row_gap
    walked.push(walked[i - 1] + along.hypot(across))
  }

  last = spots.size - 1
  rise = spots.first_where(spot => spot.height.abs() > 0.4)?.height else 0.0
  List.filled_by(spots.size, i => {
    along = mix(spots[0].along, spots[last].along, walked[i] / walked[last])
    height = if i <= last / 2 { rise } else { -rise }
    Spot { ..spots[i].toward(Spot { along, across: 0.0, height }, share), height }
  })
}

// Pulls a knot snug, by treating the cord as a string of beads under tension that can't overlap.
// This is only for the picture. Nothing is decided from it.
import ./braid { Braid }
import ./cord { Point, Ring }
import ./plait { ease, mix }

// The cord is drawn thicker at the end, as if the viewer had leaned in.
pub const final_thickness = 44.0
pub const final_radius = 385.0

const tugs_per_pose = 6
const bead_spacing = 24.0

// Beads this near each other along the cord always touch, so they don't push.
const neighbors = 5

// A row of height counts for this much distance.
const height_scale = 70.0

// The shapes that the cord goes through, from the one that it's given to a snug one.
pub fn snug(start: [Point], thickness: F64, poses: Int = 80) -> List<List<Point>> {
  var beads = cord.evenly_spaced(start, bead_spacing)
  var shapes: List<List<Point>> = [start]
  for pose in 1..=poses {
    share = F64(pose) / F64(poses)
    room = 1.55 * mix(thickness, final_thickness, ease(share))
    for _ in 0..tugs_per_pose {
      tug(edit beads, share)
      push_apart(edit beads, room)
    }

    beads = cord.evenly_spaced(rounded(beads), bead_spacing)
    shapes.push(rounded(rounded(beads)))
  }

  shapes
}

// Just the snug knot. It starts from a cord that has little slack, so it takes few tugs.
pub fn portrait(braid: Braid) -> List<Point> {
  ring = Ring { radius: final_radius, row_gap: 80.0, crossing_length: 100.0, thickness: 40.0 }
  snug(cord.at_rest(ring, braid), ring.thickness, poses: 28).last() else panic("there are poses")
}

// Each bead is drawn toward its neighbors, and more gently toward the ring, its top and the table.
fn tug(edit beads: List<Point>, strength: F64) {
  beads = List.filled_by(beads.size, i => {
    between = cord.wrapped(beads, i - 1).toward(cord.wrapped(beads, i + 1), 0.5)
    bead = beads[i].toward(between, 0.5 * strength)
    distance = bead.x.hypot(bead.y)
    outward = mix(1.0, final_radius / distance, 0.008 * strength)
    upward = 0.0015 * strength * bead.x / distance
    Point {
      x: (bead.x + bead.y * upward) * outward,
      y: (bead.y - bead.x * upward) * outward,
      height: bead.height * (1.0 - 0.04 * strength),
    }
  })
}

fn push_apart(edit beads: List<Point>, room: F64) {
  for i in 0..beads.size {
    var j = i + neighbors + 1
    while j < min(beads.size, beads.size + i - neighbors) {
      (a, b) = (beads[i], beads[j])
      (dx, dy, dz) = (b.x - a.x, b.y - a.y, (b.height - a.height) * height_scale)
      distance = (dx * dx + dy * dy + dz * dz).sqrt()
      if distance < room {
        overlap = (room / distance - 1.0) / 2.0
        beads[i] = a.toward(b, -overlap)
        beads[j] = b.toward(a, -overlap)
      }

      // If this bead is far away, so are the next few.
      j += ((distance - room) / (2.0 * bead_spacing)).to_int_clamped(1, beads.size)
    }
  }
}

// Cuts every corner, which doubles the points.
fn rounded(beads: [Point]) -> List<Point> {
  List.filled_by(2 * beads.size, i => {
    beads[i / 2].toward(cord.wrapped(beads, i / 2 + 1), if i % 2 == 0 { 0.25 } else { 0.75 })
  })
}

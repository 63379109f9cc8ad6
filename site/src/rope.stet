// Turns a line of points into SVG paths that look like laid rope.
//
// SVG has no depth, so the rope is cut into layers by height, which are painted from the bottom up.
// That shows what's over what at any moment of a move, with no need to know where the crossings
// are.
import ./cord { Point, evenly_spaced, wrapped }

// Two strands that cross differ in height by more than this, so they never share a layer.
pub const layer_depth = 0.3

const top_level = 4

// The body and the grooves run on past a layer's shadow, so that no seam shows between layers.
pub data Layer { key level: Int, shadow: Text, body: Text, grooves: Text, marked: Text }

// The points from `from` up to and including `to` are all in one layer.
data Run { level: Int, from: Int, to: Int }

// `marked` is a stretch of the same rope that's to have another color.
pub fn layers(outline: [Point], thickness: F64, marked: [Point] = []) -> List<Layer> {
  points = evenly_spaced(outline, thickness / 4.0)
  written = points.map(point => coordinates(point.x, point.y))
  var found = List.filled_by(2 * top_level + 1, i => {
    Layer { level: i - top_level, shadow: "", body: "", grooves: "", marked: "" }
  })

  for run in runs(points) {
    edit layer = found[run.level + top_level]
    layer.shadow += "M{halfway(points, run.from - 1)} {stretch(written, run.from, run.to)} "
    layer.shadow += halfway(points, run.to)
    layer.body += "M{stretch(written, run.from - 2, run.to + 2)}"
    for i in run.from - 4..=run.to + 4 {
      if i % 2 == 0 { layer.grooves += groove(points, i, thickness) }
    }
  }

  for run in runs(marked) {
    around = marked[max(run.from - 2, 0)..min(run.to + 3, marked.size)]
    found[run.level + top_level].marked += "M{around.map(p => coordinates(p.x, p.y)).join(" ")}"
  }

  found.filter(layer => not layer.body.is_empty())
}

fn runs(points: [Point]) -> List<Run> {
  var found = List<Run>()
  for i, point in points {
    level = (point.height / layer_depth).round().to_int_clamped(-top_level, top_level)
    if found.last()?.level == level {
      found[found.size - 1].to = i
    } else {
      found.push(Run { level, from: i, to: i })
    }
  }

  found
}

// An S-shaped line that slants across the rope, where two of its plies meet.
fn groove(points: [Point], i: Int, thickness: F64) -> Text {
  side = thickness * 0.47
  start = beside(points, i - 2, -side)
  end = beside(points, i + 2, side)
  "M{start}C{beside(points, i, -side * 0.75)} {beside(points, i, side * 0.75)} {end}"
}

// The place that's this far to one side of a point.
fn beside(points: [Point], i: Int, offset: F64) -> Text {
  (before, here, after) = (wrapped(points, i - 1), wrapped(points, i), wrapped(points, i + 1))
  scale = offset / max(before.distance(after), 0.001)
  coordinates(here.x - (after.y - before.y) * scale, here.y + (after.x - before.x) * scale)
}

fn halfway(points: [Point], i: Int) -> Text {
  point = wrapped(points, i).toward(wrapped(points, i + 1), 0.5)
  coordinates(point.x, point.y)
}

fn stretch(written: [Text], from: Int, to: Int) -> Text {
  List.filled_by(to - from + 1, i => written[(from + i).floor_mod(written.size)]).join(" ")
}

pub fn coordinates(x: F64, y: F64) -> Text { "{x.to_fixed(1)},{y.to_fixed(1)}" }

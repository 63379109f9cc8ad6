import ./braid { from_counts }
import ./cord
import ./survey

// The layers that pass close to this place, from the bottom up.
fn levels_near(found: [Layer], place: Point) -> List<Int> {
  found
    .filter(layer => survey.points_in(layer.shadow).any(point => point.distance(place) < 5.0))
    .map(layer => layer.level)
}

test "at each crossing, the two strands are in different layers" {
  ring = cord.ring_for(7)
  points = cord.at_rest(ring, from_counts([2, -1, 2, -2]))
  found = layers(points, ring.thickness)
  for crossing in survey.crossings_in(points) {
    levels = levels_near(found, crossing.place)
    expect levels[0] < 0 < levels[levels.size - 1]
  }

  expect found.map(layer => layer.level) == [-2, -1, 0, 1, 2]
}

test "a cord with nothing decided lies flat" {
  ring = cord.ring_for(7)
  found = layers(cord.at_rest(ring, from_counts([3, 1, 3]).shadow()), ring.thickness)
  expect found.map(layer => layer.level) == [0]
}

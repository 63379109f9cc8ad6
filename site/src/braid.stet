// The shape of every board.
//
// Three strands run side by side round a ring, in rows 0 (the innermost), 1 and 2, and are plaited
// as they go. At each end of the plait a hairpin joins two neighboring strands. The two ends that
// are left over meet across the gap. Whatever the crossings are, that makes a rational knot or
// link, which is the family that the fraction test decides.

// A pair of neighboring rows: inner is rows 0 and 1, and outer is rows 1 and 2.
pub type Lane = inner | outer

// At each crossing one strand moves into the middle row. A Way says how that strand passes.
pub table Way | sign: Int | label: Str {
  over        | 1         | "Over"
  under       | -1        | "Under"
}

pub type Row = Int where 0 <= it <= 2

// The way is none while the crossing is undecided.
pub data Crossing { lane: Lane, way: Way? = none }

// The crossings are in clockwise order, between a hairpin in the lane `start` and one in `end`.
pub data Braid { start: Lane, crossings: List<Crossing>, end: Lane }

pub fn Lane.other(self) -> Lane {
  if self == :inner { :outer } else { :inner }
}

// The lane's row that isn't the middle one.
pub fn Lane.edge(self) -> Row {
  if self == :inner { 0 } else { 2 }
}

// The row that the lane leaves out.
pub fn Lane.free_row(self) -> Row { 2 - @edge() }

// Where a crossing or a hairpin in this lane takes the strand that's in `row`.
pub fn Lane.swap(self, row: Row) -> Row {
  if row == 1 { @edge() } else if row == @edge() { 1 } else { row }
}

pub fn Way.other(self) -> Way {
  if self == :over { :under } else { :over }
}

pub fn Crossing.is_open(self) -> Bool { @way is none }

// What the crossing adds to its twist's count.
pub fn Crossing.sign(self) -> Int { @way?.sign else 0 }

pub fn Braid.open_count(self) -> Int { @crossings.count(crossing => crossing.is_open()) }

pub fn Braid.is_decided(self) -> Bool { @crossings.all(crossing => not crossing.is_open()) }

// The row in which the strand that set out in `row` comes out of the crossings.
pub fn row_after(row: Row, crossings: [Crossing]) -> Row {
  last = crossings.last() else return row
  last.lane.swap(row_after(row, crossings[..crossings.size - 1]))
}

// If the strand that comes in from the gap went straight out again, it would close up by itself,
// and leave the two hairpins on a second loop.
pub fn Braid.is_one_loop(self) -> Bool {
  row_after(@start.free_row(), @crossings) != @end.free_row()
}

// Builds nested twists from their counts, each in the other lane from the one before. A count of
// -2 is two crossings that both go under. The hairpins are placed so that neither end just unwinds.
pub fn from_counts(counts: [Int]) -> Braid {
  claim if counts.all(count => count > 0) { result.crossings.size == counts.sum() }
  claim if counts.all(count => 1 <= count <= 4) { has_short_twists(result.crossings) }

  var crossings = List<Crossing>(), lane = Lane.outer
  for count in counts {
    invariant if counts.all(length => 1 <= length <= 4) {
      has_short_twists(crossings) and crossings.last()?.lane != lane
    }

    way = if count > 0 { Way.over } else { Way.under }
    crossings.extend(List.filled(count.abs(), Crossing { lane, way }))
    lane = lane.other()
  }

  Braid { start: :inner, crossings, end: lane }
}

// No five crossings in a row are in the same lane.
pub spec fn has_short_twists(crossings: [Crossing]) -> Bool {
  every at in 4..crossings.size {
    lane = crossings[at].lane
    crossings[at - 1].lane != lane
      or crossings[at - 2].lane != lane
      or crossings[at - 3].lane != lane
      or crossings[at - 4].lane != lane
  }
}

// The same shape, with every crossing undecided.
pub fn Braid.shadow(self) -> Braid {
  Braid { ..self, crossings: @crossings.map(crossing => Crossing { lane: crossing.lane }) }
}

pub spec fn Braid.has_shape_of(self, other: Braid) -> Bool {
  @start == other.start
    and @end == other.end
    and @crossings.size == other.crossings.size
    and every at, crossing in @crossings { crossing.lane == other.crossings[at].lane }
}

// The braid as it would be with one crossing decided this way.
pub fn Braid.supposing(self, at: Int, way: Way?) -> Braid {
  var braid = copy self
  braid.crossings[at].way = way
  braid
}

// A run of crossings in one lane, from position `from` up to but not including `to`.
pub data Twist { from: Int, to: Int }

pub fn Braid.twists(self) -> List<Twist> {
  var twists = List<Twist>(), from = 0
  for at, crossing in @crossings {
    if @crossings.get(at + 1)?.lane != crossing.lane {
      twists.push(Twist { from, to: at + 1 })
      from = at + 1
    }
  }

  twists
}

// Overs minus unders.
pub fn Braid.count_of(self, twist: Twist) -> Int {
  @crossings[twist.from..twist.to].sum(crossing => crossing.sign())
}

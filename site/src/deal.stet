// The boards that are dealt.
import ./braid { Braid, from_counts, has_short_twists }

// The counts are odd, so whoever moves first also moves last.
pub table BoardSize | crossings: Int {
  small             | 7
  medium            | 9
  large             | 11
}

const longest_twist = 4
const most_twists = 6

// What players are promised of a board. The numbers are written out, so that a slip in the
// constants can't change the promise along with the boards.
pub spec fn is_as_promised(board: Braid) -> Bool {
  board.is_one_loop()
    and board.crossings.size is 7 | 9 | 11
    and board.crossings.all(crossing => crossing.is_open())
    and has_short_twists(board.crossings)
}

// Every board of this size, with its crossings undecided.
pub fn boards(size: BoardSize) -> List<Braid> {
  claim every board in result {
    is_as_promised(board) and board.crossings.size == size.crossings
  }

  splits(size.crossings, most_twists)
    .filter(counts => is_worth_playing(counts))
    .map(counts => from_counts(counts).shadow())
    .filter(board => board.is_one_loop())
}

// Picks a board by a random number. It's never the one that was just played.
pub fn pick(size: BoardSize, previous: Braid?, roll: Size) -> Braid {
  claim is_as_promised(result) and result.crossings.size == size.crossings
  claim previous != result

  fresh = boards(size).filter(board => previous != board)
  fresh[roll % fresh.size]
}

// A random number, for picking a board or settling the page's choice of turn.
pub fn roll() -> Size { Random.below(1_000_000) }

// A board is named by the lengths of its twists, as in "313".
pub fn code(board: Braid) -> Text {
  board.twists().map(twist => "{twist.to - twist.from}").join("")
}

// A code that comes from a link can only name a board that might have been dealt.
pub fn by_code(wanted: Str) -> Braid? {
  claim if result is some(board) { is_as_promised(board) and code(board) == wanted }

  for size in BoardSize.all {
    if boards(size).first_where(board => code(board) == wanted) is some(board) { return board }
  }

  none
}

// A lone crossing at either end is really part of the twist beside it. And with no lone crossing
// in between, there are boards on which Knot can't win even by moving first.
fn is_worth_playing(counts: [Int]) -> Bool {
  counts.first() != 1 and counts.last() != 1 and counts.has(1)
}

// Every way to share out the crossings among at most this many twists.
fn splits(crossings: Int, twists: Int) -> List<List<Int>> {
  claim every counts in result {
    counts.sum() == crossings and counts.all(count => 1 <= count <= longest_twist)
  }

  if crossings == 0 { return [[]] }

  var found = List<List<Int>>()
  if twists == 0 { return found }
  for first in 1..=min(longest_twist, crossings) {
    for rest in splits(crossings - first, twists - 1) { found.push([first] + rest) }
  }

  found
}

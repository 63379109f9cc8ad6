import ./fraction
import ./game { Game, Side }
import ./model

fn lengths(board: Braid) -> List<Int> { board.twists().map(twist => twist.to - twist.from) }

test "the small boards are the ones worked out by hand" {
  expect boards(:small).map(board => lengths(board))
    == [[2, 1, 1, 1, 2], [2, 1, 2, 2], [2, 2, 1, 2], [3, 1, 3]]
}

test "every board has the size that was asked for, and could go either way" {
  size = each(BoardSize.small, BoardSize.medium, BoardSize.large)
  for board in boards(size) {
    expect board.crossings.size == size.crossings and board.open_count() == size.crossings
    expect fraction.is_knotted(from_counts(lengths(board)))
  }
}

test "a new board is never the last one again" (size: BoardSize, first: u16, second: u16) {
  previous = pick(size, none, first)
  expect pick(size, previous, second) != previous
}

test "on every board, whoever moves first can win" {
  set_time_limit(120s)

  size = each(BoardSize.small, BoardSize.medium, BoardSize.large)
  first = each(Side.knot, Side.circle)
  for board in boards(size) {
    expect model.mover_wins(Game.start(board, first) else panic("it's one loop"))
  }
}

test "a code finds its board, and nothing that wouldn't be dealt" {
  expect by_code("2122") == from_counts([2, 1, 2, 2]).shadow()
  expect by_code(each("", "3", "4113", "223", "2122 ", "knot")) is none
}

test "twists have one to four crossings, and every board can be linked to" {
  every_board = BoardSize.all.flat_map(size => boards(size))
  found = Set.of(every_board.flat_map(board => lengths(board)))
  expect found.size == 4 and [1, 2, 3, 4].all(length => found.has(length))
  expect every_board.all(board => by_code(code(board)) == board)

  // These would be dealt, but for their twists of five.
  expect by_code(each("513", "315", "5123")) is none
}

test "every board of a size comes up" {
  size = each(BoardSize.small, BoardSize.medium, BoardSize.large)
  all = boards(size)
  expect List.filled_by(all.size, roll => pick(size, none, roll)) == all
}

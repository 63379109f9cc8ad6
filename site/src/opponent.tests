import sim
import ./braid { from_counts }
import ./samples { start, write_turn }

// Tries every reply to every turn of the page's, which is about to move.
fn beats_every_defense(game: Game, skill: Skill, seed: Int) -> Bool {
  if game.winner() is some(winner) { return winner == game.mover }
  next = game.after(choose(game, skill, seed))
  if next.winner() is some(winner) { return winner == game.mover }
  next.legal_turns().all(reply => beats_every_defense(next.after(reply), skill, seed))
}

test "from a won position, the page wins against every defense" {
  expect beats_every_defense(start([2, 3], each(Side.knot, Side.circle)), :sharp, each(1, 2))
}

test "even the gentle page doesn't let a win slip at the end" (seed: Int) {
  expect beats_every_defense(start([2, 2], :circle), :gentle, seed)
}

test "a page that's lost still plays by the rules" (seed: Int) {
  game = start([3], :knot)
  expect game.allows(choose(game, :sharp, seed))
}

test "early on, the sharp page takes the best odds and keeps its lock" (seed: Int) {
  game = start([4, 1, 2, 2], :circle).after(Turn { at: 0, way: :over })
  odds = odds_of_choices(game)
  turn = choose(game, :sharp, seed)
  expect turn.lock is none
  expect odds.get((turn.at, turn.way)) == odds.values().max()
}

test "two of the eight ways to decide the trefoil's shadow are knots" {
  var braid = from_counts([3]).shadow()
  expect endings_won(edit braid, :knot) == 2
  expect endings_won(edit braid, :circle) == 6
  expect braid == from_counts([3]).shadow()
}

test "a hint says when all is lost, and what wins" {
  expect hint(start([2, 1, 1, 3, 2], :knot)) == :play(Turn { at: 2, way: :over })
  expect hint(start([3], :knot)) == :lost

  game = start([3], :knot).after(Turn { at: 0, way: :under })
  expect hint(game) == :play(Turn { at: 1, way: :over })
}

// Copying is what would slow a search down in a browser, and bytes measure that whatever the
// machine's speed. solver.tests counts the cords that it settles, which depend only on how many
// crossings are undecided.
const search_budget = 15_000_000

test "with seven of nine crossings left, searches stay short" {
  (counts, first, second) = each(
    ([2, 1, 1, 3, 2][..], Turn { at: 0, way: :over }, Turn { at: 1, way: :under }),
    ([4, 1, 1, 1, 2][..], Turn { at: 4, way: :over }, Turn { at: 7, way: :over }),
    ([4, 2, 1, 2][..], Turn { at: 5, way: :under }, Turn { at: 7, way: :under }),
  )

  game = start(counts, :knot).after(first).after(second)
  expect sim.bytes_allocated(() => { _ = hint(game) }) < search_budget
  expect sim.bytes_allocated(() => { _ = choose(game, :sharp, 1) }) < search_budget
}

test "with seven of eleven crossings left, searches stay short" {
  (counts, ways) = each(([2, 4, 1, 4][..], "ou.......uu"), ([2, 4, 1, 2, 2][..], "ou.....oo.."))
  var game = start(counts, :knot)
  for at, letter in ways.bytes {
    if letter == '.' { continue }
    game = game.after(Turn { at, way: if letter == 'o' { :over } else { :under } })
  }

  seed = each(1..=3)
  expect sim.bytes_allocated(() => { _ = hint(game) }) < search_budget
  expect sim.bytes_allocated(() => { _ = choose(game, :sharp, seed) }) < search_budget
}

test "Sharp's first turn on the largest board stays short too, and so does a hint" {
  game = start([2, 1, 1, 2, 1, 4], :knot)
  expect sim.bytes_allocated(() => { _ = hint(game) }) < search_budget
  expect sim.bytes_allocated(() => { _ = choose(game, :sharp, 1) }) < search_budget
}

// A whole game of the page against itself, with turns such as "3o", or "3o5" to lock crossing 5.
fn self_play(counts: [Int], first: Side, skill: Skill, seed: Int) -> Text {
  var game = start(counts, first), turns = List<Text>()
  while not game.is_over() {
    turn = choose(game, skill, seed + turns.size)
    turns.push(write_turn(turn))
    game = game.after(turn)
  }

  turns.join(" ")
}

// These pin the page's choices, so that a change to the search or the odds can't alter them unseen.
test self_play {
  [3, 1, 3], :knot, :sharp, 1             => "4u 1o 3u2 5o6 2u 6o 7o"
  [2, 1, 2, 2], :circle, :sharp, 2        => "2u 1u 3o 5o6 4u7 6o 7u"
  [2, 1, 2, 2], :knot, :gentle, 3         => "6u 3u 5u 7o2 1o4 2o 4u"
  [2, 1, 1, 3, 2], :knot, :sharp, 4       => "4u 3o 8u9 1u 9u 6u2 5u 2u 7u"
  [4, 1, 2, 2], :circle, :sharp, 5        => "7u 6u 5o 2o 1u3 4o9 3u 8o 9u"
  [4, 1, 2, 2], :knot, :gentle, 6         => "3u 6u 7o 5u 4o 2u1 8u9 1o 9o"
  [2, 2, 2, 1, 2, 2], :knot, :sharp, 7    => "7u 5o 9u 8o 6o 2u 3o4 1u10 4o 11o 10o"
  [2, 4, 1, 4], :circle, :sharp, 8        => "10o 11o 9u 8o 7u 6u 4o 5u2 3o1 2o 1u"
  [2, 1, 1, 2, 1, 4], :circle, :gentle, 9 => "5o 4o 9o 10o 3u 11u 1o 7u8 2o6 8o 6o"
}

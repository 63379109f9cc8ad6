// Whole games against the page. Each of its turns is read off the screen, and judged by the model.
import random
import test_tabs { wait }
import ./deal
import ./game { Side }
import ./model
import ./samples { board_named, random_turn }
import ./steps { dial_lines, enter, open_board, reported_turn }

with test_tabs

// A turn of the page's, from a position that it could win.
data Chance { undecided: Int, is_taken: Bool, needed_lock: Bool }

// Plays a few games at random against the page, and lists the chances that it had.
fn chances_given(code: Str, rival: Str, side: Side, starter: Str, games: Int) -> List<Chance> {
  tab = open_board(code, [rival, if side == :knot { "A knot" } else { "A plain circle" }, starter])
  board = board_named(code)
  var rng = random.new(1), chances = List<Chance>()
  for _ in 0..games {
    var game = model.opening(board, if starter == "You" { side } else { side.other() })
    while not game.is_over() {
      if game.mover == side {
        turn = random_turn(game, edit rng)
        enter(tab, turn)
        game = game.after(turn)
      } else {
        wait(1s)
        next = game.after(reported_turn(tab))
        if model.mover_wins(game) { chances.push(judged(game, next)) }
        game = next
      }
    }

    tab.click("Skip")
    expect dial_lines(tab)[1]
      == if model.mover_wins(game) == (game.mover == side) { "You win." } else { "The page wins." }

    tab.click("Same board")
  }

  chances
}

fn judged(before: Game, after: Game) -> Chance {
  plain_turns = before.legal_turns().filter(turn => turn.lock is none)
  Chance {
    undecided: before.braid.open_count(),
    is_taken: not model.mover_wins(after),
    needed_lock: plain_turns.all(turn => model.mover_wins(before.after(turn))),
  }
}

test "with seven crossings left, Sharp takes every win, even one that needs its lock" {
  set_time_limit(120s)

  chances = chances_given("2122", "Sharp", :circle, "Your opponent", 5)
    + chances_given("21132", "Sharp", :knot, "Your opponent", 5)
    + chances_given("21132", "Sharp", :circle, "Your opponent", 5)
  late = chances.filter(chance => chance.undecided <= 7)
  expect late.all(chance => chance.is_taken)
  expect late.any(chance => chance.undecided == 7) and late.any(chance => chance.needed_lock)
}

test "Gentle takes every win with four crossings left, and lets some go before that" {
  set_time_limit(120s)

  chances = chances_given("2122", "Gentle", :circle, "You", 8)
    + chances_given("313", "Gentle", :knot, "You", 4)
    + chances_given("2122", "Gentle", :circle, "Your opponent", 4)
  late = chances.filter(chance => chance.undecided <= 4)
  expect late.all(chance => chance.is_taken)
  expect late.any(chance => chance.undecided == 4) and late.any(chance => chance.needed_lock)
  expect chances.any(chance => not chance.is_taken)
}

test "taking back goes to where the round stood before a person's last turn" (
  setup: Setup,
  seed: u16,
  is_practice: Bool,
) {
  var rng = random.new(seed), round = Round(deal.pick(setup.size, none, seed), setup)
  if is_practice {
    while not round.game.is_over() {
      round = if round.is_pages_turn() {
        round.answered(seed)
      } else {
        round.after(round.game.legal_turns()[0])
      }
    }

    round = round.practice_before(rng.below(round.history.size))
  }

  var earlier = List<Round>()
  while not round.game.is_over() {
    expect round.can_take_back() == not earlier.is_empty()
    if rng.chance(0.2) and earlier.pop() is some(before) {
      round = round.taken_back()
      expect round == Round { ..before, is_helped: true }
    } else if round.is_pages_turn() {
      round = round.answered(seed)
    } else {
      earlier.push(round)
      turns = round.game.legal_turns()
      round = round.after(turns[rng.below(turns.size)])
    }
  }

  expect not round.can_take_back()
}

test "however often it's switched, the page plays at the marked strength, and the past stands" (
  setup: Setup,
  seed: u16,
) {
  var rng = random.new(seed), marked = Rival.gentle, positions = List<Game>()
  var round = Round(deal.pick(setup.size, none, seed), Setup { ..setup, rival: marked })
  while not round.game.is_over() {
    before = round.game
    if rng.chance(0.4) {
      marked = if marked == :sharp { :gentle } else { :sharp }
      round = round.switched_to(marked)
      expect round.game == before
    } else if round.can_take_back() and rng.chance(0.2) {
      round = round.taken_back()
      positions.truncate(round.history.size)
    } else if round.is_pages_turn() {
      positions.push(before)
      round = round.answered(seed)
      expect round.last_turn()
        == opponent.choose(before, if marked == :sharp { :sharp } else { :gentle }, seed)
    } else {
      positions.push(before)
      turns = before.legal_turns()
      round = round.after(turns[rng.below(turns.size)])
    }

    expect round.setup.rival == marked
  }

  expect not round.can_switch() and positions.size == round.history.size
  for at, position in positions {
    practice = round.practice_before(at)
    expect practice.game == position and practice.setup.rival == marked
  }
}

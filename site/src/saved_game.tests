import random
import sim
import ./braid { Way }
import ./model
import ./samples { board_named, random_turn }

fn over(at: Int, lock: Int? = none) -> Turn { Turn { at, way: :over, lock } }

fn all_against(rival: Rival, turns: [Turn]) -> List<PlayedTurn> {
  turns.map(turn => PlayedTurn { turn, rival })
}

fn between_friends(turns: [Turn]) -> SavedGame {
  SavedGame { ..SavedGame(Round(board_named("313"), Setup { rival: :friend })), turns }
}

test "a game comes back as it stood after any turn but its last" (setup: Setup, seed: u16) {
  var rng = random.new(seed), round = Round(deal.pick(setup.size, none, seed), setup)
  while not round.game.is_over() {
    if round.can_switch() and rng.chance(0.3) {
      round = round.switched_to(if round.setup.rival == :sharp { :gentle } else { :sharp })
    }

    expect json.decode<SavedGame>(json.encode(SavedGame(round))).resume(round.board) == round

    if round.is_pages_turn() {
      round = round.answered(seed)
    } else {
      round = round.after(random_turn(round.game, edit rng, keep_lock_chance: 0.6))
    }
  }

  expect SavedGame(round).resume(round.board) is none
}

test "practice comes back as practice, from wherever it began" {
  round = Round.replayed(
    board_named("313"),
    Setup { rival: :friend },
    all_against(:friend, [over(0), over(1, lock: 4), over(2)]),
    false,
  ) else panic("they're fair")
  practice = round.practice_before(each(0..3)).after(over(6))
  expect json.decode<SavedGame>(json.encode(SavedGame(practice))).resume(round.board) == practice
}

test "practice can't have begun at a turn that the game hasn't reached" {
  count = each(Int.min_value(), -1, 0, 1, 2, Int.max_value())
  saved = SavedGame { ..between_friends([over(0)]), practice_from: count }
  expect (saved.resume(board_named("313")) is not none) == (count is 0 | 1)
}

test "a game only comes back on its own board" {
  expect between_friends([over(0)]).resume(board_named("313")) is not none
  expect between_friends([over(0)]).resume(board_named("2122")) is none
}

test "turns that break a rule are refused" {
  unfair: List<List<Turn>> = [
    [over(-1)],
    [over(7)],
    [over(Int.max_value())],
    [over(0), over(0)],
    [over(0, lock: 0)],
    [over(0, lock: 7)],
    [over(0), over(1, lock: 0)],
    [over(0, lock: 3), over(3)],
    [over(0, lock: 3), over(1, lock: 3)],
    [over(0, lock: 6), over(1), over(2, lock: 6)],
    [over(0), over(1), over(2), over(3), over(4), over(5, lock: 6)],
  ]

  for turns in unfair {
    expect between_friends(turns).resume(board_named("313")) is none
  }
}

test "a saved game can't have the page throw away a win that it would have seen" {
  set_time_limit(120s)

  rival = each(Rival.gentle, Rival.sharp, Rival.friend)
  opening = Round(board_named("2122"), Setup { rival, side: :circle, starter: :rival })
  turns = opening.game.legal_turns().filter(turn => turn.lock is none)
  blunders = turns.filter(turn => model.mover_wins(opening.game.after(turn)))
  expect 0 < blunders.size < turns.size
  for turn in turns {
    resumed = SavedGame { ..SavedGame(opening), turns: [turn] }.resume(opening.board)
    expect (resumed is none) == (rival == :sharp and blunders.has(turn))
  }
}

test "a saved turn is held to the strength that it was taken at, whichever is marked now" {
  (then, now) = (each(Rival.all), each(Rival.all))
  opening = Round(board_named("2122"), Setup { rival: now, side: :circle, starter: :rival })
  blunder =
    opening.game.legal_turns().first_where(turn => model.mover_wins(opening.game.after(turn)))
  saved = SavedGame {
    ..SavedGame(opening),
    turns: [blunder else panic("there is one")],
    rivals: [then],
  }

  expect (saved.resume(opening.board) is not none)
    == ((then, now) is (:gentle, :gentle) | (:gentle, :sharp) | (:friend, :friend))
}

// Only Sharp's last turn here is late enough to be checked. The limit is twice opponent.tests'
// budget.
test "checking a saved turn on a large board takes no more than two searches' work" {
  (code, third, way) = each(("2414", 9, Way.under), ("24122", 7, Way.over))
  turns = [
    over(0),
    Turn { at: 1, way: :under },
    Turn { at: third, way },
    Turn { at: third + 1, way },
  ]
  setup = Setup { side: :circle, rival: :sharp, starter: :rival }
  round = Round.replayed(board_named(code), setup, all_against(:sharp, turns), false)
    else panic("they're fair")
  saved = SavedGame(round.answered(1))
  expect sim.bytes_allocated(() => { _ = saved.resume(round.board) }) < 30_000_000
}

// Playing on from a turn of a finished game.
import test_tabs { BrowserTab, css, open_tab, wait }
import ./steps {
  decide, decide_all, dial_lines, follow_hints, friends, listed, lock, open_board, open_count,
  opening, pick_turn, play_out_carelessly, skip_and_look_back, slips, summary, win,
}

with test_tabs

fn play_from(tab: BrowserTab, number: Int) {
  pick_turn(tab, number)
  tab.click("Play from here")
}

fn is_practice(tab: BrowserTab) -> Bool { tab.is_visible("Practice") }

// The score, and then the knots that have been tied.
fn score_and_knots(tab: BrowserTab) -> List<Text> { tab.texts(css(".tally, .tied p")) }

fn put_over(tab: BrowserTab, crossings: [Int]) {
  for crossing in crossings { decide(tab, crossing, "Over") }
}

// Practice from turn 3 of a game that tied the trefoil.
fn after_the_trefoil() -> BrowserTab {
  tab = friends("313")
  decide_all(tab, "oououoo")
  skip_and_look_back(tab)
  expect not is_practice(tab)
  play_from(tab, 3)
  tab
}

test "practice keeps the earlier turns and their locks" {
  tab = friends("2122")
  lock(tab, 5)
  for (crossing, way) in [
    (3, "Under"), (4, "Over"), (1, "Under"), (2, "Under"), (7, "Over"), (6, "Under"), (5, "Under"),
  ] {
    decide(tab, crossing, way)
  }

  skip_and_look_back(tab)
  play_from(tab, 2)
  expect is_practice(tab) and dial_lines(tab)[0] == "Circle’s turn"
  expect listed(tab) == ["1. Knot put crossing 3 under, and locked crossing 5."]
  expect tab.texts(css(".players small")) == ["Lock used", "Lock unused"]
  expect tab.is_disabled("Crossing 5, locked") and tab.is_disabled("Take back")
  tab.press("z")
  expect open_count(tab) == 6
}

test "practice survives a reload, counts for nothing, and can be practiced on in turn" {
  tab = after_the_trefoil()
  decide(tab, 3, "Over")
  tab.reload()
  expect is_practice(tab) and listed(tab).size == 3
  tab.click("Take back")
  expect listed(tab).size == 2 and tab.is_disabled("Take back")

  // The cabinet is the same while the film plays, as well as after it.
  put_over(tab, [3, 4, 5, 6, 7])
  expect is_practice(tab) and score_and_knots(tab) == ["3₁ trefoil"]
  tab.click("Skip")
  expect dial_lines(tab) == ["A knot!", "Knot wins.", "The endless knot"]
  expect is_practice(tab) and score_and_knots(tab) == ["3₁ trefoil"]

  tab.click("Look back")
  expect is_practice(tab) and summary(tab) == "Circle lost it at turn 2."
  tab.click("Play from here")
  lock(tab, 2)
  decide(tab, 3, "Under")
  decide(tab, 4, "Over")
  decide(tab, 2, "Under")
  put_over(tab, [5, 6, 7])
  tab.click("Skip")
  expect dial_lines(tab)[0] == "A plain circle!"
    and tab.texts(css(".working .sum"))[2] == "3 + 1/0 = 1/0"
  expect tab.has_text(css(".working"), "1/0 isn’t a mistake")
  tab.click("Look back")
  expect slips(tab) == ["1: put crossing 4 over."] and summary(tab) == "Knot lost it at turn 1."

  tab.reload()
  expect not is_practice(tab) and listed(tab) == [] and score_and_knots(tab) == ["3₁ trefoil"]
}

test "against the page, neither losing nor winning at practice changes the score" {
  set_time_limit(120s)

  tab = open_board("313", ["Sharp"])
  decide(tab, 1, "Over")
  play_out_carelessly(tab)
  skip_and_look_back(tab)
  expect summary(tab) == "You lost it at turn 1." and slips(tab) == ["1: put crossing 4 over."]
  expect score_and_knots(tab) == ["Against the page: 0 won, 1 lost"]

  play_from(tab, 2)
  expect open_count(tab) == 6
    and dial_lines(tab)[0] == "The page’s turn"
    and tab.is_disabled("Take back")
  wait(1s)
  expect open_count(tab) == 5 and tab.is_disabled("Take back")
  play_out_carelessly(tab)
  expect score_and_knots(tab) == ["Against the page: 0 won, 1 lost"]

  skip_and_look_back(tab)
  play_from(tab, 1)
  tab.reload()
  follow_hints(tab)
  tab.click("Skip")
  expect tab.is_visible("You win.") and score_and_knots(tab) == ["Against the page: 0 won, 1 lost"]

  tab.click("Same board")
  win(tab, opening(tab))
  expect score_and_knots(tab)[0] == "Against the page: 1 won, 1 lost"
}

test "every other way on starts an ordinary game" {
  tab = after_the_trefoil()
  put_over(tab, [3, 4, 5, 6, 7])
  tab.click("Skip")
  way_on = each("New game", "Play again", "Same board", "Swap sides")
  tab.click(way_on)
  if way_on == "New game" { tab.click("Lay out the cord") }
  expect not is_practice(tab) and listed(tab) == []
  tab.reload()
  expect not is_practice(tab)
}

test "practice in one tab neither hides nor undoes a game that another tab finishes" {
  practicing = after_the_trefoil()
  other = open_tab("/?board=2122")
  put_over(practicing, [3, 4, 5, 6])
  decide_all(other, "ooooooo")
  put_over(practicing, [7])
  expect not is_practice(other) and score_and_knots(practicing) == ["3₁ trefoil", "7₆"]
  expect score_and_knots(open_tab("/")) == ["3₁ trefoil", "7₆"]
}

test "a game that was saved before there was practice is an ordinary one" {
  tab = open_tab("/?board=313")
  tab.store(
    :session,
    "game",
    `{"board":"313","setup":{"side":"knot","rival":"friend","size":"medium","starter":"you"},"turns":[{"at":0,"way":"over"}],"is_helped":false}`,
  )
  tab.reload()
  expect listed(tab) == ["1. Knot put crossing 1 over."] and not is_practice(tab)
  put_over(tab, [2, 3, 4, 5, 6, 7])
  tab.click("Skip")
  expect score_and_knots(tab) == ["7₄ endless"]
}

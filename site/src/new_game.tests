import test_tabs { css, open_tab, role, wait }
import ./steps { decide, dial_lines, friends, lock, open_board, open_count, play_out_carelessly }

with test_tabs

test "the page answers a turn, and the board is left alone while it thinks" {
  tab = open_tab("/?board=313")
  expect dial_lines(tab)[0] == "Your turn"
  decide(tab, 1, "Over")
  expect dial_lines(tab) == ["The page’s turn", "You put crossing 1 over."]
  expect tab.count(css(".peg:enabled")) == 0
  wait(1s)
  expect dial_lines(tab)[0] == "Your turn"
    and dial_lines(tab)[1].starts_with("The page put crossing")
  wait(10s)
  expect open_count(tab) == 5 and tab.count(css(".peg:enabled")) == 5
}

test "the form's choices are played, and remembered" {
  tab = open_tab("/")
  tab.click("New game")
  for choice in ["A plain circle", "11", "Your opponent"] { tab.click(role(:button, choice)) }
  tab.click("Lay out the cord")
  expect open_count(tab) == 11 and dial_lines(tab) == ["The page’s turn"]
  expect tab.texts(css(".players strong")) == ["The page", "You"]
  expect tab.texts(css(".players [data-side=circle] strong")) == ["You"]
  expect tab.texts(css(".players li > span")) == ["hoping for a knot", "hoping for a circle"]

  address = tab.address()
  tab.reload()
  wait(1s)
  expect open_count(tab) == 10 and tab.address() == address

  // With no board in the address, the size has to come from what was saved.
  expect open_count(open_tab("/")) == 11
}

test "the form says how well each opponent plays" {
  tab = open_tab("/")
  tab.click("New game")
  expect tab.is_visible("The page guesses at first, and makes no mistakes in the last 4 crossings.")
  tab.click("Sharp")
  expect tab.has_text(role(:dialog), "plays the odds at first, and makes no mistakes in the last 7")
}

test "closing the form leaves the game and the choices as they were" {
  tab = friends("313")
  decide(tab, 1, "Over")
  tab.click("New game")
  tab.click("Sharp")
  tab.press("escape")
  wait(2s)
  expect dial_lines(tab)[0] == "Circle’s turn" and open_count(tab) == 6
  tab.click("New game")
  expect tab.attribute("A friend", "aria-pressed") == "true"
}

test "a new game begun while the page is thinking gets no stray turn" {
  tab = open_tab("/?board=313")
  decide(tab, 1, "Over")
  tab.click("New game")
  tab.click("Lay out the cord")
  wait(5s)
  expect open_count(tab) == 9 and dial_lines(tab)[0] == "Your turn"
  expect not tab.address().ends_with("=313")
}

test "the page takes its full time over a game that was begun while it was thinking" {
  tab = open_board("313", ["Your opponent"])
  wait(600ms)
  tab.click("New game")
  tab.click("Lay out the cord")
  wait(600ms)
  expect open_count(tab) == 9
  wait(400ms)
  expect open_count(tab) == 8
}

test "a choice in another tab doesn't change the game in this one" {
  tab = open_tab("/?board=313")
  _ = friends("2122")
  decide(tab, 1, "Over")
  wait(1s)
  expect open_count(tab) == 5
}

test "the sharp page wins a small board that it starts, on either side" {
  tab = open_board("2122", [each("A knot", "A plain circle"), "Sharp", "Your opponent"])
  play_out_carelessly(tab)
  tab.click("Skip")
  expect tab.is_visible("The page wins.")
}

test "a smaller board can replace a large one while a crossing is selected and another locked" {
  tab = friends("211214")
  lock(tab, 10)
  tab.click("Crossing 11")
  tab.click("New game")
  tab.click(role(:button, "7"))
  tab.click("Lay out the cord")
  expect open_count(tab) == 7 and tab.count(css(".peg[data-side]")) == 0
  expect dial_lines(tab)[0] == "Knot’s turn"
}

test "each way to play on keeps the opponent, and who starts" {
  tab = open_board("2122", ["Sharp", "Your opponent"])
  play_out_carelessly(tab)
  tab.click("Skip")
  button = each("Same board", "Swap sides", "Play again")
  tab.click(button)
  expect dial_lines(tab) == ["The page’s turn"]

  tab.click("New game")
  side = if button == "Swap sides" { "A plain circle" } else { "A knot" }
  expect tab.texts(css("dialog [aria-pressed=true]")) == [side, "Sharp", "9", "Your opponent"]
}

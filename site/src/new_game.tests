import test_tabs { css, open_tab, role, wait }
import ./steps { decide, dial_lines, friends, lock, open_board, open_count, play_out_carelessly }

with test_tabs

test "the form's choices are played, and remembered" {
  tab = open_tab("/")
  tab.click("New game")
  for choice in ["A plain circle", "11", "Your opponent"] { tab.click(role(:button, choice)) }
  tab.click("Lay out the cord")
  expect open_count(tab) == 11 and dial_lines(tab) == ["The page’s turn"]
  expect tab.texts(css(".players strong")) == ["The page", "You"]
  expect tab.texts(css(".players [data-side=circle] strong")) == ["You"]
  expect tab.texts(css(".players li > span")) == ["hoping for a knot", "hoping for a circle"]

  address = tab.address()
  tab.reload()
  wait(1s)
  expect open_count(tab) == 10 and tab.address() == address

  // With no board in the address, the size has to come from what was saved.
  expect open_count(open_tab("/")) == 11
}

test "the form says how well each opponent plays" {
  tab = open_tab("/")
  tab.click("New game")
  expect tab.is_visible("The page guesses at first, and makes no mistakes in the last 4 crossings.")
  tab.click("Sharp")
  expect tab.has_text(role(:dialog), "plays the odds at first, and makes no mistakes in the last 7")
}

test "closing the form leaves the game and the choices as they were" {
  tab = friends("313")
  decide(tab, 1, "Over")
  tab.click("New game")
  tab.click("Sharp")
  tab.press("escape")
  wait(2s)
  expect dial_lines(tab)[0] == "Circle’s turn" and open_count(tab) == 6
  tab.click("New game")
  expect tab.attribute("A friend", "aria-pressed") == "true"
}

test "a choice in another tab doesn't change the game in this one" {
  tab = open_tab("/?board=313")
  _ = friends("2122")
  decide(tab, 1, "Over")
  wait(1s)
  expect open_count(tab) == 5
}

test "a smaller board can replace a large one while a crossing is selected and another locked" {
  tab = friends("211214")
  lock(tab, 10)
  tab.click("Crossing 11")
  tab.click("New game")
  tab.click(role(:button, "7"))
  tab.click("Lay out the cord")
  expect open_count(tab) == 7 and tab.count(css(".peg[data-side]")) == 0
  expect dial_lines(tab)[0] == "Knot’s turn"
}

test "each way to play on keeps the opponent, and who starts" {
  tab = open_board("2122", ["Sharp", "Your opponent"])
  play_out_carelessly(tab)
  tab.click("Skip")
  button = each("Same board", "Swap sides", "Play again")
  tab.click(button)
  expect dial_lines(tab) == ["The page’s turn"]

  tab.click("New game")
  side = if button == "Swap sides" { "A plain circle" } else { "A knot" }
  expect tab.texts(css("dialog [aria-pressed=true]")) == [side, "Sharp", "9", "Your opponent"]
}

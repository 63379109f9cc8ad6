// Making a turn, and the page's answer to it.
import test_tabs { css, open_tab, role, wait }
import ./steps {
  decide_all, dial_lines, friends, listed, lock, open_board, open_count, play_out_carelessly,
}

with test_tabs

test "players take turns, and each is told what the other did" {
  tab = friends("313")
  expect open_count(tab) == 7 and dial_lines(tab)[0] == "Knot’s turn"
  steps.decide(tab, 4, "Under")
  expect dial_lines(tab) == ["Circle’s turn", "Knot put crossing 4 under."]
  expect tab.texts(css(".players [aria-current=true] strong")) == ["Circle"]
  expect open_count(tab) == 6 and tab.is_disabled("Crossing 4, under")
}

test "a crossing can be let go of, or swapped for another, before it's decided" {
  tab = friends("313")
  tab.click("Crossing 2")
  tab.hover("Over")
  tab.click("Crossing 2")
  expect dial_lines(tab)[0] == "Knot’s turn" and not tab.is_visible(role(:button, "Over"))
  tab.click("Crossing 2")
  steps.decide(tab, 5, "Over")
  expect dial_lines(tab)[1] == "Knot put crossing 5 over." and open_count(tab) == 6
}

test "a lock keeps a crossing from the other player for one turn, and can't be used twice" {
  tab = friends("313")
  lock(tab, 2)
  steps.decide(tab, 1, "Over")
  expect dial_lines(tab)[1] == "Knot put crossing 1 over, and locked crossing 2."
  expect tab.is_disabled("Crossing 2, locked")
  expect tab.attribute("Crossing 2, locked", "data-side") == "knot"
  expect tab.texts(css(".players small")) == ["Lock used", "Lock unused"]

  steps.decide(tab, 7, "Over")
  tab.click("Crossing 2")
  expect tab.is_visible(role(:button, "Over")) and not tab.is_visible("Lock it")
}

test "a lock can be moved or taken off until the turn is made" {
  tab = friends("313")
  lock(tab, 2)
  lock(tab, 3)
  tab.click("Crossing 3, locked")
  expect not tab.is_visible(role(:button, "Over"))
  tab.click("Unlock")
  tab.click("Over")
  expect dial_lines(tab)[1] == "Knot put crossing 3 over."
  expect tab.texts(css(".players small")) == ["Lock unused", "Lock unused"]
}

test "a picked crossing's bead is marked, and letting go of it keeps the drafted lock" {
  tab = friends("313")
  lock(tab, 2)
  tab.click("Crossing 1")
  expect tab.texts(css(".bead.selected")) == ["1"]
  tab.press("escape")
  expect tab.texts(css(".bead.selected")) == []
  expect dial_lines(tab)[1] == "Crossing 2 will be locked. Now pick another to decide."
  steps.decide(tab, 5, "Under")
  expect listed(tab) == ["1. Knot put crossing 5 under, and locked crossing 2."]
  expect tab.name_of(css(".peg.latest")) == "Crossing 5, under"
}

test "there's no lock to offer with two crossings left" {
  tab = friends("313")
  decide_all(tab, "oooo")
  tab.click("Crossing 5")
  expect tab.is_visible("Lock it")
  tab.click("Over")
  tab.click("Crossing 6")
  expect not tab.is_visible("Lock it")
}

test "the page answers a turn, and the board is left alone while it thinks" {
  tab = open_tab("/?board=313")
  expect dial_lines(tab)[0] == "Your turn"
  steps.decide(tab, 1, "Over")
  expect dial_lines(tab) == ["The page’s turn", "You put crossing 1 over."]
  expect tab.count(css(".peg:enabled")) == 0
  wait(1s)
  expect dial_lines(tab)[0] == "Your turn"
    and dial_lines(tab)[1].starts_with("The page put crossing")
  wait(10s)
  expect open_count(tab) == 5 and tab.count(css(".peg:enabled")) == 5
}

test "a new game begun while the page is thinking gets no stray turn" {
  tab = open_tab("/?board=313")
  steps.decide(tab, 1, "Over")
  tab.click("New game")
  tab.click("Lay out the cord")
  wait(5s)
  expect open_count(tab) == 9 and dial_lines(tab)[0] == "Your turn"
  expect not tab.address().ends_with("=313")
}

test "the page takes its full time over a game that was begun while it was thinking" {
  tab = open_board("313", ["Your opponent"])
  wait(600ms)
  tab.click("New game")
  tab.click("Lay out the cord")
  wait(600ms)
  expect open_count(tab) == 9
  wait(400ms)
  expect open_count(tab) == 8
}

test "the sharp page wins a small board that it starts, on either side" {
  tab = open_board("2122", [each("A knot", "A plain circle"), "Sharp", "Your opponent"])
  play_out_carelessly(tab)
  tab.click("Skip")
  expect tab.is_visible("The page wins.")
}

import test_tabs { BrowserTab, css, open_tab, wait }
import ./steps {
  ask_for_hint, decide, decide_all, dial_lines, follow_hints, friends, hint_shown, lock, open_board,
  open_count,
}

with test_tabs

test "taking back a turn gives back its lock too" {
  tab = friends("313")
  expect tab.is_disabled("Take back")
  lock(tab, 2)
  decide(tab, 1, "Over")
  tab.click("Take back")
  expect open_count(tab) == 7
    and dial_lines(tab)[0] == "Knot’s turn"
    and tab.is_disabled("Take back")
  expect tab.texts(css(".players small")) == ["Lock unused", "Lock unused"]
}

test "against the page, it goes back to one's own turn, whether or not the page has answered" {
  tab = open_tab("/?board=313")
  decide(tab, 1, "Over")
  wait(each(100ms, 2s))
  tab.click("Take back")
  wait(5s)
  expect open_count(tab) == 7 and dial_lines(tab)[0] == "Your turn"
}

test "nothing can be taken back from a finished game, or from the one before" {
  tab = friends("313")
  decide_all(tab, "ooooooo")
  expect not tab.is_visible("Take back")
  tab.click("Same board")
  expect tab.is_disabled("Take back")
}

test "a hint answers on the first turn of the largest board, and goes away with the turn" {
  tab = open_board("222122", ["A friend", "A plain circle"])
  for _ in 0..2 { expect ask_for_hint(tab) == "To win, put crossing 7 over." }
  decide(tab, 1, "Over")
  expect hint_shown(tab) == ""
}

test "taking back a turn takes away its hint, and what was half chosen" {
  tab = friends("313")
  decide_all(tab, "ooooou")
  expect ask_for_hint(tab) == "To win, put crossing 7 over."
  tab.click("Crossing 7")
  tab.click("Take back")
  expect hint_shown(tab) == "" and dial_lines(tab)[0] == "Circle’s turn"
}

test "a hint says when there's no way to win" {
  tab = friends("313")

  // Only a count of -1 in the last twist makes a circle. Circle can put one more under, but then
  // Knot puts the last one over.
  decide_all(tab, "ooooo")
  expect ask_for_hint(tab).starts_with("No choice wins")
  decide(tab, 6, "Under")
  expect ask_for_hint(tab) == "To win, put crossing 7 over."
}

test "a hint doesn't say to take a turn back before one has been taken" {
  tab = open_board("313", ["Sharp", "Your opponent"])
  wait(1s)
  expect tab.is_disabled("Take back")
  expect ask_for_hint(tab) == "No choice wins against perfect play. Hope for a slip."
}

test "a hint answers the second player's first turn too" {
  tab = open_board("21132", ["A friend"])
  decide(tab, 3, "Over")
  expect ask_for_hint(tab)
    == "No choice wins against perfect play. Hope for a slip, or take a turn back."
}

test "all through a game, a hint only advises what the player can do" {
  tab = open_board(each("313", "21132"), [each("Sharp", "A friend"), each("You", "Your opponent")])
  wait(1s)
  while open_count(tab) > 0 {
    said = ask_for_hint(tab)
    is_lost = said.starts_with("No choice wins")
    expect said.contains("take a turn back") == (is_lost and tab.is_enabled("Take back"))
    expect is_lost or said.starts_with("To win, ")
    decide(tab, tab.texts(css(".peg:enabled"))[0].to_int() else panic("it has a number"), "Over")
    wait(1s)
  }
}

test "a hint takes off a lock that hasn't been played, which might spoil it" {
  tab = friends("313")
  lock(tab, 2)
  expect tab.is_visible("Crossing 2, locked")
  tab.click("Hint")
  expect tab.is_enabled("Crossing 2")
}

test "following the hints beats the sharp page" {
  tab = open_board("2122", [each("A knot", "A plain circle"), "Sharp"])
  follow_hints(tab)
  tab.click("Skip")
  expect tab.is_visible("You win.")
  expect tab.is_visible("Against the page: 1 won (1 with help), 0 lost")
}

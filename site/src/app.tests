import test_tabs { css, role }
import ./steps { decide, decide_all, dial_lines, friends, listed, lock, open_count }

with test_tabs

test "players take turns, and each is told what the other did" {
  tab = friends("313")
  expect open_count(tab) == 7 and dial_lines(tab)[0] == "Knot’s turn"
  decide(tab, 4, "Under")
  expect dial_lines(tab) == ["Circle’s turn", "Knot put crossing 4 under."]
  expect tab.texts(css(".players [aria-current=true] strong")) == ["Circle"]
  expect open_count(tab) == 6 and tab.is_disabled("Crossing 4, under")
}

test "a crossing can be let go of, or swapped for another, before it's decided" {
  tab = friends("313")
  tab.click("Crossing 2")
  tab.hover("Over")
  tab.click("Crossing 2")
  expect dial_lines(tab)[0] == "Knot’s turn" and not tab.is_visible(role(:button, "Over"))
  tab.click("Crossing 2")
  decide(tab, 5, "Over")
  expect dial_lines(tab)[1] == "Knot put crossing 5 over." and open_count(tab) == 6
}

test "a lock keeps a crossing from the other player for one turn, and can't be used twice" {
  tab = friends("313")
  lock(tab, 2)
  decide(tab, 1, "Over")
  expect dial_lines(tab)[1] == "Knot put crossing 1 over, and locked crossing 2."
  expect tab.is_disabled("Crossing 2, locked")
  expect tab.attribute("Crossing 2, locked", "data-side") == "knot"
  expect tab.texts(css(".players small")) == ["Lock used", "Lock unused"]

  decide(tab, 7, "Over")
  tab.click("Crossing 2")
  expect tab.is_visible(role(:button, "Over")) and not tab.is_visible("Lock it")
}

test "a lock can be moved or taken off until the turn is made" {
  tab = friends("313")
  lock(tab, 2)
  lock(tab, 3)
  tab.click("Crossing 3, locked")
  expect not tab.is_visible(role(:button, "Over"))
  tab.click("Unlock")
  tab.click("Over")
  expect dial_lines(tab)[1] == "Knot put crossing 3 over."
  expect tab.texts(css(".players small")) == ["Lock unused", "Lock unused"]
}

test "a picked crossing's bead is marked, and letting go of it keeps the drafted lock" {
  tab = friends("313")
  lock(tab, 2)
  tab.click("Crossing 1")
  expect tab.texts(css(".bead.selected")) == ["1"]
  tab.press("escape")
  expect tab.texts(css(".bead.selected")) == []
  expect dial_lines(tab)[1] == "Crossing 2 will be locked. Now pick another to decide."
  decide(tab, 5, "Under")
  expect listed(tab) == ["1. Knot put crossing 5 under, and locked crossing 2."]
  expect tab.name_of(css(".peg.latest")) == "Crossing 5, under"
}

test "there's no lock to offer with two crossings left" {
  tab = friends("313")
  decide_all(tab, "oooo")
  tab.click("Crossing 5")
  expect tab.is_visible("Lock it")
  tab.click("Over")
  tab.click("Crossing 6")
  expect not tab.is_visible("Lock it")
}

test "a link to a board that isn't dealt gets an ordinary one" {
  expect open_count(friends("4113")) == 9
}

test "nothing that's pressed at random breaks the page" {
  set_time_limit(120s)

  tab = friends("313")
  tab.set_frame_rate(4)
  decide_all(tab, each("", "oouou", "oououuo"))
  tab.run_random_steps(30)
}

test "the largest board fits a phone, and its pegs don't overlap" {
  tab = friends("211214")
  tab.resize(360, 700)
  expect not tab.overflows_horizontally(css("html"))
  boxes = List.filled_by(11, i => tab.bounding_box("Crossing {i + 1}"))
  for i in 1..11 {
    expect (boxes[i].x - boxes[i - 1].x).hypot(boxes[i].y - boxes[i - 1].y) > boxes[i].width
  }
}

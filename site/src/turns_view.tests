import test_tabs { wait }
import ./steps { decide, dial_lines, friends, listed, lock, open_board }

with test_tabs

test "the list has each turn and its lock, and follows Take back and reloads" {
  tab = friends("2122")
  expect listed(tab) == [] and tab.is_visible("None has been played yet.")
  lock(tab, 5)
  decide(tab, 3, "Under")
  decide(tab, 4, "Over")
  both: List<Text> = [
    "1. Knot put crossing 3 under, and locked crossing 5.",
    "2. Circle put crossing 4 over.",
  ]
  expect listed(tab) == both and not tab.is_visible("None has been played yet.")
  tab.reload()
  expect listed(tab) == both
  tab.click("Take back")
  expect listed(tab) == [both[0]]
}

test "against the page, the list says whose turns were the page's" {
  tab = open_board("313", ["A plain circle", "Your opponent"])
  wait(1s)
  first = dial_lines(tab)[1]
  tab.press("right")
  tab.press("u")
  expect first.starts_with("The page put")
    and listed(tab) == ["1. {first}", "2. {dial_lines(tab)[1]}"]
  expect listed(tab)[1].starts_with("2. You put")
}

import test_tabs { BrowserTab, css, role, wait }
import ./steps {
  decide, decide_all, dial_lines, friends, listed, lock, open_board, pick_turn, play_out_carelessly,
  skip_and_look_back, slips, summary,
}

with test_tabs

// How each crossing stands, as in "1, over".
fn crossings(tab: BrowserTab) -> List<Text> {
  tab.texts(css(".number-tag")).map(number => {
    tab.name_of(css(".number-tag", text: number)).replace("Crossing ", "")
  })
}

fn marks(tab: BrowserTab) -> List<Text> {
  var found = List<Text>()
  for nth in 1..=tab.count(css(".mark")) { found.push(tab.name_of(css(".mark:nth-child({nth})"))) }
  found
}

fn locks(tab: BrowserTab) -> List<Text> { tab.texts(css(".players small")) }

fn lost_at_four() -> BrowserTab {
  tab = friends("313")
  decide_all(tab, "oououoo")
  tab
}

test "nothing is judged until the verdict has been shown" {
  tab = lost_at_four()
  tab.set_frame_rate(5)
  wait(2s)
  expect listed(tab).size == 7 and slips(tab) == [] and not tab.is_visible("Look back")
  wait(30s)
  tab.click("Look back")
  expect slips(tab).size == 4
}

test "it opens where the game was lost, and marks both players' slips" {
  tab = lost_at_four()
  skip_and_look_back(tab)
  expect summary(tab) == "Circle lost it at turn 4."
  expect crossings(tab) == ["1, over", "2, over", "3, under", "4", "5", "6", "7"]
  expect tab.texts(css(".bead")) == ["+1", "+1", "−1", "4", "5", "6", "7"]
  expect tab.texts(css(".working .sum")) == ["1 = 1/1", "0 so far", "0 so far"]
  expect dial_lines(tab)
    == ["Turn 4", "Circle put crossing 4 over.", "A slip. Better: put crossing 4 under."]
  expect marks(tab) == ["Crossing 4, played: over", "Crossing 4, better: under"]
  expect slips(tab) == [
    "1: put crossing 4 over.",
    "2: lock crossing 2 and put crossing 3 under.",
    "3: put crossing 3 over.",
    "4: put crossing 4 under.",
  ]
}

test "the arrows move one turn and stop at the ends, and Escape leaves" {
  tab = lost_at_four()
  skip_and_look_back(tab)
  for _ in 0..5 { tab.press("left") }
  expect dial_lines(tab)[0] == "Turn 1" and tab.is_disabled("Previous turn")
  expect crossings(tab) == ["1", "2", "3", "4", "5", "6", "7"]
  tab.press("right")
  expect tab.texts(css(".turn[aria-current=true] b")) == ["2."]
  for _ in 0..9 { tab.press("right") }
  expect dial_lines(tab) == ["Turn 7", "Knot put crossing 7 over."] and tab.is_disabled("Next turn")
  expect marks(tab) == ["Crossing 7, played: over"]
  tab.click("Previous turn")
  expect dial_lines(tab)[0] == "Turn 6"
  tab.press("escape")
  expect dial_lines(tab)[0] == "A knot!" and tab.is_focused("Look back")
}

test "locks count, and show as they stood" {
  tab = friends("2122")
  lock(tab, 5)
  for (crossing, way) in [
    (3, "Under"), (4, "Over"), (1, "Under"), (2, "Under"), (7, "Over"), (6, "Under"), (5, "Under"),
  ] {
    decide(tab, crossing, way)
  }

  skip_and_look_back(tab)
  expect summary(tab) == "Circle lost it at turn 4."
  expect slips(tab) == ["1: put crossing 3 over.", "4: lock crossing 2 and put crossing 5 under."]
  expect marks(tab)
    == ["Crossing 2, played: under", "Crossing 5, better: under", "Crossing 2, better: lock"]

  pick_turn(tab, 1)
  expect locks(tab) == ["Lock unused", "Lock unused"]
  expect marks(tab)
    == ["Crossing 3, played: under", "Crossing 5, played: lock", "Crossing 3, better: over"]
  pick_turn(tab, 2)
  expect crossings(tab) == ["1", "2", "3, under", "4", "5, locked", "6", "7"]
  expect locks(tab) == ["Lock used", "Lock unused"]
  expect tab.texts(css(".players [aria-current=true] strong")) == ["Circle"]
}

test "with no slips, it opens at the first turn" {
  tab = friends("313")
  for crossing in [4, 1, 2, 3, 5, 6, 7] { decide(tab, crossing, "Over") }
  skip_and_look_back(tab)
  expect summary(tab) == "Circle never had a forced win."
  expect slips(tab) == [] and dial_lines(tab)[0] == "Turn 1"
}

test "on the largest board, slips are found from the first turn to the last" {
  tab = open_board("222122", ["A friend", "A plain circle"])
  decide_all(tab, "oouuoouoouu")
  skip_and_look_back(tab)
  expect summary(tab) == "Circle lost it at turn 11."
  expect slips(tab) == [
    "1: put crossing 7 over.",
    "8: lock crossing 10 and put crossing 11 over.",
    "11: put crossing 11 over.",
  ]
  tab.click("Back to the verdict")
  expect dial_lines(tab)[2] == "The figure-eight knot, new to your cabinet"
}

test "against the page, the summary says You" {
  tab = open_board("313", ["Sharp", "Your opponent"])
  play_out_carelessly(tab)
  skip_and_look_back(tab)
  expect summary(tab) == "You never had a forced win."
}

test "nothing can be decided, locked or saved while looking back" {
  tab = lost_at_four()
  skip_and_look_back(tab)
  (screen, saved) = (tab.screen(), tab.stored(:local, "record"))
  for key in "o u l h z s".words() { tab.press(key) }
  tab.click(css(".number-tag", text: "5"))
  expect tab.screen() == screen and not tab.is_visible(role(:button, "Over"))
  expect tab.stored(:local, "record") == saved and tab.stored(:session, "game") is none
}

test "it goes back to the verdict, even if the film had been set going again" {
  tab = lost_at_four()
  tab.click("Skip")
  tab.click("Play")
  tab.click("Look back")
  tab.click("Back to the verdict")
  expect dial_lines(tab)[0] == "A knot!"
}

test "a new game ends the look back, and the next one waits for its own verdict" {
  tab = lost_at_four()
  skip_and_look_back(tab)
  tab.click("New game")
  tab.click("Lay out the cord")
  expect dial_lines(tab)[0] == "Knot’s turn" and listed(tab) == []
  decide_all(tab, "ooooooooo")
  expect dial_lines(tab)[0] == "Now pull…" and slips(tab) == [] and not tab.is_visible("Look back")
}

test "nothing that's pressed at random breaks the look back, or the practice after it" {
  set_time_limit(120s)

  tab = lost_at_four()
  tab.set_frame_rate(4)
  skip_and_look_back(tab)
  if each(false, true) { tab.click("Play from here") }
  tab.run_random_steps(30)
}

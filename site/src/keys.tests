import test_tabs { BrowserTab, css, open_tab, role }
import ./steps {
  decide, decide_all, dial_lines, friends, hint_shown, listed, open_count, skip_and_look_back,
}

with test_tabs

fn press_all(tab: BrowserTab, keys: Str) {
  for key in keys.words() { tab.press(key) }
}

fn selected(tab: BrowserTab) -> List<Text> { tab.texts(css(".peg[aria-pressed=true]")) }

test "a whole game can be played from the keyboard" {
  tab = friends("313")
  press_all(tab, "left l right o")
  expect dial_lines(tab)[1] == "Knot put crossing 1 over, and locked crossing 7."
  press_all(tab, "right o right o right o right o right u right u s")
  expect dial_lines(tab) == ["A plain circle!", "Circle wins."]
}

test "the arrows go round the ring, past what's decided or locked" {
  tab = friends("313")
  press_all(tab, "left l right o left")
  expect selected(tab) == ["6"]
  tab.press("right")
  expect selected(tab) == ["2"]
  tab.press("escape")
  expect selected(tab) == []
}

test "the last crossing stays selected when there's nowhere else to go" {
  tab = friends("313")
  decide_all(tab, "oooooo")
  press_all(tab, "right right")
  expect selected(tab) == ["7"]
}

test "keys do nothing without a crossing, on one's own lock, or on the page's turn" {
  tab = open_tab("/?board=313")
  press_all(tab, "o u l z s right l right o")
  expect open_count(tab) == 7
  press_all(tab, "right o right o h")
  expect open_count(tab) == 6 and dial_lines(tab)[0] == "The page’s turn"
}

test "H asks for a hint, and Z takes a turn back" {
  tab = friends("313")
  tab.press("h")
  expect hint_shown(tab) == "To win, put crossing 4 over."
  decide(tab, 4, "Over")
  tab.press("z")
  expect listed(tab) == [] and dial_lines(tab)[0] == "Knot’s turn" and hint_shown(tab) == ""
}

test "keys pressed in the rules don't reach the board" {
  tab = friends("313")
  tab.click("Crossing 1")
  tab.click("How to play")
  expect tab.is_visible(role(:dialog))
  tab.press("o")
  tab.click("Back to the cord")
  expect open_count(tab) == 7 and selected(tab) == ["1"]
}

test "the rules describe looking back and its keys, and closing them doesn't end it" {
  tab = friends("313")
  decide_all(tab, "oououoo")
  skip_and_look_back(tab)
  tab.click("How to play")
  tab.click("Keys")
  for words in [
    "Look back",
    "Play from here",
    "Next turn",
    "Previous turn",
    "Back to the verdict",
  ] {
    expect tab.has_text(role(:dialog), words)
  }

  press_all(tab, "left escape")
  expect not tab.is_visible(role(:dialog)) and dial_lines(tab)[0] == "Turn 4"
}

// Switching between Gentle and Sharp in the middle of a game.
import test_tabs { BrowserTab, css, open_tab, role, wait }
import ./steps {
  ask_for_hint, decide, dial_lines, friends, hint_shown, listed, lock, open_board, open_count,
  opening, pick_turn, play_out_carelessly, play_well, reported_turn, score, skip_and_look_back,
  slips, win,
}

with test_tabs

fn offered(tab: BrowserTab) -> List<Text> { tab.texts(css(".players button")) }

// The mark is a tick, as well as a color.
fn marked(tab: BrowserTab) -> Text {
  expect tab.count(css(".players button svg")) == 1
  expect tab.count(css(".players [aria-pressed=true] svg")) == 1
  tab.texts(css(".players [aria-pressed=true]")).join("")
}

fn choices(tab: BrowserTab) -> List<Text> {
  tab.click("New game")
  chosen = tab.texts(css("dialog [aria-pressed=true]"))
  tab.click("Cancel")
  chosen
}

// After crossing 1 is put over on 313, only these turns win.
fn has_answered_sharply(tab: BrowserTab) -> Bool {
  turn = reported_turn(tab)
  listed(tab).size == 2 and turn.at is 1 | 2 and turn.way == :under and turn.lock is not none
}

test "a switch isn't a turn, and the page plays at the new strength" {
  tab = open_tab("/?board=313")
  expect offered(tab) == ["Gentle", "Sharp"] and marked(tab) == "Gentle"
  tab.click("Sharp")
  expect marked(tab) == "Sharp" and listed(tab) == [] and tab.is_disabled("Take back")
  decide(tab, 1, "Over")
  wait(1s)
  expect has_answered_sharply(tab)
  expect ask_for_hint(tab)
    == "No choice wins against perfect play. Hope for a slip, or take a turn back."
}

test "a switch while the page is thinking counts for that turn, and for later games" {
  tab = open_tab("/?board=313")
  decide(tab, 1, "Over")
  tab.click("Sharp")
  wait(10s)
  expect has_answered_sharply(tab)
  play_out_carelessly(tab)
  expect offered(tab) == []
  tab.click("Skip")
  expect score(tab) == "Against the page: 0 won, 1 lost"

  tab.click(each("Same board", "Swap sides", "Play again"))
  expect marked(tab) == "Sharp" and choices(tab)[1] == "Sharp"
  other = open_tab("/")
  expect marked(other) == "Sharp" and choices(other)[1] == "Sharp"
}

test "switching back and forth neither holds up the page's turn nor repeats it" {
  tab = open_tab("/?board=313")
  decide(tab, 1, "Over")
  for rival in ["Sharp", "Gentle", "Sharp"] {
    wait(250ms)
    tab.click(rival)
    expect listed(tab).size == 1
  }

  wait(250ms)
  expect has_answered_sharply(tab)
  tab.click("Gentle")
  wait(10s)
  expect has_answered_sharply(tab) and dial_lines(tab)[0] == "Your turn"
}

test "Take back doesn't undo a switch" {
  tab = open_board("313", ["Sharp"])
  decide(tab, 1, "Over")
  wait(1s)
  tab.click("Gentle")
  tab.click("Take back")
  expect listed(tab) == [] and marked(tab) == "Gentle"
  decide(tab, 1, "Over")
  wait(1s)
  expect listed(tab).size == 2 and reported_turn(tab).lock is none
  expect ask_for_hint(tab).starts_with("To win")
}

test "a switch isn't help, and practice keeps it and can be switched too" {
  tab = open_board("313", ["Sharp"])
  game = play_well(tab, opening(tab))
  expect listed(tab)[0] == "1. You put crossing 4 over."
  tab.click("Gentle")
  win(tab, game)
  expect score(tab) == "Against the page: 1 won, 0 lost"

  tab.click("Look back")
  pick_turn(tab, 1)
  expect offered(tab) == []
  tab.click("Play from here")
  expect tab.is_visible("Practice") and marked(tab) == "Gentle"
  tab.click("Sharp")
  expect tab.is_visible("Practice") and marked(tab) == "Sharp"
  tab.reload()
  expect tab.is_visible("Practice") and marked(tab) == "Sharp"
}

test "a switch leaves the hint, the drafted lock and the picked crossing" {
  tab = open_tab("/?board=21132")
  tab.click("Hint")
  lock(tab, 5)
  tab.click("Crossing 3")
  tab.click("Sharp")
  expect hint_shown(tab) == "To win, put crossing 3 over."
  tab.click("Over")
  expect listed(tab) == ["1. You put crossing 3 over, and locked crossing 5."]
}

test "switched to Sharp with seven crossings left, the page makes no more slips" {
  tab = open_tab("/?board=222122")
  for _ in 0..2 {
    tab.click("Crossing {tab.texts(css(".peg:enabled"))[0]}")
    tab.click(each("Over", "Under"))
    wait(1s)
  }

  expect open_count(tab) == 7
  tab.click("Sharp")
  play_out_carelessly(tab)
  skip_and_look_back(tab)
  expect listed(tab).size == 11
  expect not slips(tab).any(slip => slip.cut(':').0 is "6" | "8" | "10")
}

test "a slip that Gentle made survives a switch to Sharp, through reloads and practice" {
  tab = open_tab("/?board=313")
  decide(tab, 1, "Over")
  wait(1s)
  turns = listed(tab)
  tab.click("Sharp")
  tab.reload()
  expect listed(tab) == turns and marked(tab) == "Sharp"

  play_out_carelessly(tab)
  skip_and_look_back(tab)
  expect slips(tab).any(slip => slip.starts_with("2:"))
  pick_turn(tab, 3)
  tab.click("Play from here")
  tab.reload()
  expect listed(tab) == turns and marked(tab) == "Sharp" and tab.is_visible("Practice")
}

test "a game that was saved before there was switching had one strength throughout" {
  rival = each("gentle", "sharp")
  tab = open_tab("/?board=313")

  // The page's turn here is a slip, which only Gentle could have made.
  saved = `{"board":"313","setup":{"side":"knot","rival":"RIVAL","size":"medium","starter":"you"},"turns":[{"at":0,"way":"over"},{"at":1,"way":"over"}],"is_helped":false}`
  tab.store(:session, "game", saved.replace("RIVAL", rival))
  tab.reload()
  tab.click("Sharp")
  tab.reload()
  expect listed(tab).size == if rival == "gentle" { 2 } else { 0 }
}

test "a switch is saved at once, and leaves another tab's game and other choices alone" {
  tab = open_tab("/?board=313")
  other = open_board("2122", ["A plain circle", "11"])
  tab.click("Sharp")
  expect marked(other) == "Gentle"

  // Pressing the marked one does nothing, so it doesn't undo the first tab's choice.
  other.click("Gentle")
  expect choices(open_tab("/")) == ["A plain circle", "Sharp", "11", "You"]
  tab.reload()
  other.reload()
  expect marked(tab) == "Sharp" and marked(other) == "Gentle"
}

test "only the page's card has the buttons" {
  tab = open_board("313", ["A plain circle"])
  expect tab.texts(css(".players li:has(button) strong")) == ["The page"]
  expect offered(friends("313")) == []
}

test "the buttons work from the keyboard, and keep the focus" {
  tab = open_tab("/?board=313")
  tab.focus("New game")
  tab.press("tab")
  expect tab.is_focused("Gentle")
  tab.press("tab")
  tab.press(each("enter", "space"))
  expect marked(tab) == "Sharp" and tab.is_focused("Sharp")
}

test "How to play mentions switching" {
  tab = open_tab("/")
  tab.click("How to play")
  expect tab.has_text(role(:dialog), "Gentle and Sharp on its card change how well it plays")
}

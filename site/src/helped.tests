// Which wins the score shows as helped.
import test_tabs { BrowserTab, css, open_tab, wait }
import ./steps {
  ask_for_hint, decide, decide_all, friends, open_board, open_count, opening, play_out_carelessly,
  play_well, score, win,
}

with test_tabs

fn take_one_back(tab: BrowserTab) {
  decide(tab, 1, "Over")
  tab.click("Take back")
}

test "hints make a win helped, and a reload doesn't wash that off" {
  tab = open_board("313", ["Sharp"])
  tab.store(:local, "record", `{"wins":3,"losses":5,"tied":[]}`)
  var game = opening(tab)
  for _ in 0..3 {
    tab.click("Hint")
    expect tab.has_text(css(".aids"), "To win")
    game = play_well(tab, game)
  }

  tab.reload()
  win(tab, game)
  expect score(tab) == "Against the page: 4 won (1 with help), 5 lost"
  expect tab.count(css(".tied")) == 1
  tab.reload()
  expect score(tab) == "Against the page: 4 won (1 with help), 5 lost" and open_count(tab) == 7
}

test "a hint on the first turn is help, and so is taking back" {
  tab = open_tab("/?board=21132")
  expect ask_for_hint(tab) == "To win, put crossing 3 over."
  win(tab, opening(tab))
  expect score(tab) == "Against the page: 1 won (1 with help), 0 lost"

  tab.click("Same board")
  take_one_back(tab)
  win(tab, opening(tab))
  expect score(tab) == "Against the page: 2 won (2 with help), 0 lost"
}

test "help is saved at once, even with no turn on the board" {
  tab = open_tab("/?board=313")
  if each(true, false) { tab.click("Hint") } else { take_one_back(tab) }
  tab.reload()
  win(tab, opening(tab))
  expect score(tab) == "Against the page: 1 won (1 with help), 0 lost"
}

test "a reload isn't help, and nor is the key for Take back when there's nothing to take" {
  tab = open_tab("/?board=313")
  tab.press("z")
  game = play_well(tab, opening(tab))
  tab.reload()
  win(tab, game)
  expect score(tab) == "Against the page: 1 won, 0 lost"
}

test "every new game starts clean" {
  tab = open_tab("/?board=313")
  tab.click("Hint")
  win(tab, opening(tab))
  way_on = each("Same board", "Swap sides", "Play again", "reload")
  if way_on == "reload" { tab.reload() } else { tab.click(way_on) }
  win(tab, opening(tab, side: if way_on == "Swap sides" { :circle } else { :knot }))
  expect score(tab) == "Against the page: 2 won (1 with help), 0 lost"
}

test "a loss, a friend's game and an abandoned game take no account of help" {
  tab = open_board("313", ["Sharp", "Your opponent"])
  tab.store(:local, "record", `{"wins":3,"losses":5}`)
  wait(1s)
  tab.click("Hint")
  play_out_carelessly(tab)
  tab.click("Same board")
  wait(1s)
  tab.click("Hint")
  tab.visit("/")

  other = friends("313")
  other.click("Hint")
  decide_all(other, "ooooooo")
  expect score(tab) == "Against the page: 3 won, 6 lost"
}

test "two tabs' games are counted apart, each with its own help" {
  (first, second) = (open_tab("/?board=313"), open_tab("/?board=313"))
  first.click("Hint")
  games = (play_well(first, opening(first)), play_well(second, opening(second)))
  first.reload()
  second.reload()
  win(second, games.1)
  expect score(first) == "Against the page: 1 won, 0 lost"
  win(first, games.0)
  expect score(second) == "Against the page: 2 won (1 with help), 0 lost"
}

test "helped wins don't outnumber wins, whatever was saved" {
  tab = open_tab("/?board=313")
  tab.store(:local, "record", `{"wins":2,"helped":9,"losses":5,"tied":["granny"]}`)
  expect score(tab) == "Against the page: 2 won (2 with help), 5 lost"
  win(tab, opening(tab))
  expect score(tab) == "Against the page: 3 won (2 with help), 5 lost"
}

import test_tabs { BrowserTab, css, open_tab }
import ./steps { decide_all, dial_lines, friends, open_board, play_out_carelessly, score }

with test_tabs

fn tied(tab: BrowserTab) -> List<Text> { tab.texts(css(".cabinet .tied p")) }

test "a knot goes in the cabinet when it's been shown, and only once" {
  tab = friends("313")
  decide_all(tab, "ooooooo")
  expect tied(tab) == []
  tab.click("Skip")
  expect tied(tab) == ["7₄ endless"]
  expect dial_lines(tab) == ["A knot!", "Knot wins.", "The endless knot, new to your cabinet"]

  tab.click("Same board")
  decide_all(tab, "uuuuuuu")
  tab.click("Skip")
  expect dial_lines(tab)[2] == "The endless knot"
  expect tab.texts(css(".cabinet header p")) == ["1 of the 14 simplest knots tied"]
  expect tab.stored(:local, "record") == `{"wins":0,"helped":0,"losses":0,"tied":["endless"]}`
}

test "leaving before the film ends loses nothing" {
  tab = friends("313")

  // The counts are 1, 1 and 1, which makes 3/2.
  decide_all(tab, "oououoo")
  tab.reload()
  expect tied(tab) == ["3₁ trefoil"]
}

test "a knot that's too large for the cabinet is described by its crossings" {
  tab = friends("23112")
  decide_all(tab, "ooooooooo")
  tab.click("Skip")
  expect dial_lines(tab)[2] == "A knot of 9 crossings" and tied(tab) == []
}

test "a game against the page is counted once, however often its film is played" {
  tab = open_board("313", ["Sharp", "Your opponent"])
  play_out_carelessly(tab)
  expect tab.count(css(".tally")) == 0
  tab.click("Skip")
  tab.click("Play")
  tab.click("Skip")
  expect score(tab) == "Against the page: 0 won, 1 lost"
}

test "a game is added to the score and the knots that were saved" {
  tab = open_board("313", ["Sharp", "Your opponent"])
  tab.store(:local, "record", `{"wins":3,"losses":5,"tied":["stevedore"]}`)
  play_out_carelessly(tab)
  tab.reload()
  expect score(tab) == "Against the page: 3 won, 6 lost"
  expect tied(tab) == ["6₁ stevedore"]
}

test "the knots have their usual names" {
  expect open_tab("/").texts(css(".cabinet li p")) == [
    "3₁ trefoil",
    "4₁ figure-eight",
    "5₁ cinquefoil",
    "5₂ three-twist",
    "6₁ stevedore",
    "6₂ Miller Institute",
    "6₃",
    "7₁ septafoil",
    "7₂ five-twist",
    "7₃",
    "7₄ endless",
    "7₅",
    "7₆",
    "7₇",
  ]
}

test "two tabs add to the same cabinet" {
  (first, second) = (friends("313"), friends("2122"))
  decide_all(first, "ooooooo")
  decide_all(second, "ooooooo")
  expect tied(open_tab("/")) == ["7₄ endless", "7₆"]
}

test "a damaged record doesn't stop the page" {
  tab = friends("313")
  tab.store(:local, "record", each(`{"tied":["granny"]}`, `{"tied":[`))
  tab.reload()
  decide_all(tab, "ooooooo")
  tab.click("Skip")
  expect tied(tab) == ["7₄ endless"]
}

test "a record that can't be read starts again from nothing, and its text is kept" {
  unreadable = `{"wins":3,"tied":["trefoil",7]}`
  tab = friends("313")
  tab.store(:local, "record", unreadable)
  tab.reload()
  expect tab.count(css(".tally")) == 0 and tied(tab) == []
  decide_all(tab, "ooooooo")
  tab.click("Skip")
  expect tied(tab) == ["7₄ endless"] and tab.stored(:local, "record.unread") == unreadable
}

fn heading(tab: BrowserTab) -> List<Text> { tab.texts(css(".cabinet header p")) }

test "a knot's name that the page doesn't know is passed over" {
  tab = friends("313")
  tab.store(:local, "record", `{"wins":3,"losses":5,"tied":["stevedore","granny"]}`)
  tab.reload()
  expect heading(tab) == ["1 of the 14 simplest knots tied", "Against the page: 3 won, 5 lost"]

  decide_all(tab, "oououoo")
  tab.reload()
  expect heading(tab) == ["2 of the 14 simplest knots tied", "Against the page: 3 won, 5 lost"]
  expect tied(tab) == ["3₁ trefoil", "6₁ stevedore"]
}

test "a score that's been edited to the largest number doesn't stop the page" {
  tab = open_board("313", ["Sharp", "Your opponent"])
  wins = each(0, 1)
  tab.store(:local, "record", "\{\"wins\":{wins},\"losses\":{Int.max_value()}}")
  play_out_carelessly(tab)
  tab.click("Skip")
  expect tab.is_visible("The page wins.")
  expect score(tab) == "Against the page: {wins} won, {Int.max_value()} lost"
}

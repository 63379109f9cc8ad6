import test_tabs { BrowserTab, css }
import ./braid { from_counts }
import ./deal
import ./steps { decide, decide_all, friends }

fn sums(braid: Braid) -> List<Text> { lines(braid).filter_map(line => line.sum) }

test "each line adds its count to the line before, upside down" {
  expect sums(from_counts([-2, 1, -3])) == ["−2 = −2/1", "1 − 1/2 = 1/2", "−3 + 2/1 = −1/1"]
}

test "a twist that cancels makes a fraction with 0 below, which then counts for nothing" {
  var braid = from_counts([-2, -1, 2, 2])
  braid.crossings[0].way = :over
  expect sums(braid) == ["0 = 0/1", "−1 + 1/0 = 1/0", "2 + 0/1 = 2/1", "2 + 1/2 = 5/2"]
}

fn shown(tab: BrowserTab) -> List<Text> { tab.texts(css(".working .sum")) }

test "the page works the sum as far as it's decided" with test_tabs {
  tab = friends("313")
  decide(tab, 4, "Under")
  decide(tab, 1, "Over")
  expect shown(tab) == ["1 so far", "−1 + …", "0 so far"]
  expect tab.texts(css(".bead")) == ["+1", "2", "3", "−1", "5", "6", "7"]

  decide(tab, 2, "Over")
  decide(tab, 3, "Over")
  expect shown(tab) == ["3 = 3/1", "−1 + 1/3 = −2/3", "0 so far"]
}

test "the last line waits until the cord has been pulled" with test_tabs {
  tab = friends("313")
  decide_all(tab, "ooouuuu")
  expect shown(tab)[2] == "−3 + …"
  tab.click("Skip")
  expect shown(tab)[2] == "−3 − 3/2 = −9/2"
  expect tab.is_visible("The top is −9, not 1 or −1, so no pulling will undo it.")

  tab.click("Same board")
  decide_all(tab, "ooooouu")
  expect shown(tab)[2] == "−1 + …"
  tab.click("Skip")
  expect tab.is_visible("The top is −1, so it’s a plain circle.")
}

fn explains_one_over_zero(tab: BrowserTab) -> Bool {
  tab.has_text(css(".working"), "1/0 isn’t a mistake")
}

test "1/0 is explained as soon as it shows" with test_tabs {
  tab = friends("2122")
  decide_all(tab, "ou")
  expect shown(tab)[0] == "0 = 0/1" and not explains_one_over_zero(tab)
  decide(tab, 3, "Over")
  expect shown(tab)[1] == "1 + 1/0 = 1/0" and explains_one_over_zero(tab)
}

test "a last line of 1/0 isn't given away by its explanation" with test_tabs {
  tab = friends("313")
  decide_all(tab, "ouuoooo")
  expect not explains_one_over_zero(tab)
  tab.click("Skip")
  expect shown(tab)[2] == "3 + 1/0 = 1/0" and explains_one_over_zero(tab)
}

test "the lines that get the explanation are the ones that show 1/0" (roll: u16, ways: u16) {
  var braid = deal.pick(:large, none, roll)
  for at in 0..11 {
    braid.crossings[at].way = if (ways >> at) & 1 == 0 { :over } else { :under }
  }

  for line in lines(braid) {
    expect line.is_over_zero == (line.sum else "").contains("1/0")
  }
}

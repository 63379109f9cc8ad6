import test_tabs { css, wait }
import ./steps { decide_all, dial_lines, friends, listed, open_count, summary }

with test_tabs

test "the first game in README.md goes just as it's shown" {
  tab = friends("313")
  tab.set_frame_rate(5)
  decide_all(tab, "oououoo")
  expect listed(tab) == [
    "1. Knot put crossing 1 over.",
    "2. Circle put crossing 2 over.",
    "3. Knot put crossing 3 under.",
    "4. Circle put crossing 4 over.",
    "5. Knot put crossing 5 under.",
    "6. Circle put crossing 6 over.",
    "7. Knot put crossing 7 over.",
  ]

  wait(10s)
  expect dial_lines(tab) == ["A knot!", "Knot wins.", "The trefoil knot, new to your cabinet"]
  expect tab.texts(css(".working .sum")).last() == "1 + 1/2 = 3/2"
  tab.click("Look back")
  expect summary(tab) == "Circle lost it at turn 4."
  expect dial_lines(tab)[2] == "A slip. Better: put crossing 4 under."
  tab.click("Play from here")
  expect dial_lines(tab)[0] == "Circle’s turn" and tab.is_enabled("Crossing 4")
}

test "a link to a board that isn't dealt gets an ordinary one" {
  expect open_count(friends("4113")) == 9
}

test "nothing that's pressed at random breaks the page" {
  set_time_limit(120s)

  tab = friends("313")
  tab.set_frame_rate(4)
  decide_all(tab, each("", "oouou", "oououuo"))
  tab.run_random_steps(30)
}

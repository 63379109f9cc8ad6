import test_tabs { css, role }
import ./steps { decide_all, friends, open_count }

with test_tabs

test "a link to a board that isn't dealt gets an ordinary one" {
  expect open_count(friends("4113")) == 9
}

test "nothing that's pressed at random breaks the page" {
  set_time_limit(120s)

  tab = friends("313")
  tab.set_frame_rate(4)
  decide_all(tab, each("", "oouou", "oououuo"))
  tab.run_random_steps(30)
}

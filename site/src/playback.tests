import random
import test_tabs { BrowserTab, css, wait }
import ./steps { decide_all, dial_lines, friends, open_count }
import ./survey

with test_tabs

// The counts are 3, 1 and -1, which makes -1 + 1/(1 + 1/3) = -1/4.
fn finished_circle() -> BrowserTab {
  tab = friends("313")
  tab.set_frame_rate(5)
  decide_all(tab, "ooooouu")
  tab
}

fn picture(tab: BrowserTab) -> Text? { tab.attribute(css(".cord .rope g:first-child .body"), "d") }

test "a knot is pulled tight before the winner is named" {
  tab = friends("313")
  tab.set_frame_rate(5)
  decide_all(tab, "ooooooo")
  expect dial_lines(tab) == ["Now pull…", "Knot put crossing 7 over."]
  wait(2s)
  expect dial_lines(tab) == ["Step 1 of 1", "The last 7 crossings won’t budge. Pull!"]
  wait(4s)
  expect dial_lines(tab) == ["A knot!", "Knot wins.", "The endless knot, new to your cabinet"]
}

test "a circle comes undone a step at a time" {
  tab = finished_circle()
  tab.click("Step back")
  var captions = List<Text>()
  while not tab.is_visible("Play again") {
    captions.push(dial_lines(tab)[1])
    tab.click("Step forward")
    wait(3s)
  }

  expect captions == [
    "An over and an under slide apart.",
    "Turning the end over makes two crossings into one.",
    "A twist at the end just unwinds.",
    "A twist at the end just unwinds.",
    "A twist at the end just unwinds.",
    "A twist at the end just unwinds.",
    "Now shake it out…",
  ]
  expect dial_lines(tab) == ["A plain circle!", "Circle wins."]
}

test "skipping, pausing and winding back don't change the verdict" {
  tab = finished_circle()
  start = picture(tab)
  wait(3s)
  tab.click("Pause")
  paused = picture(tab)
  wait(5s)
  expect picture(tab) == paused and paused != start

  tab.click("Skip")
  expect dial_lines(tab)[0] == "A plain circle!"
  tab.type("How far it's tightened", "45")
  expect dial_lines(tab)[0] == "Step 3 of 7"
  tab.click("Play")
  wait(10s)
  expect dial_lines(tab)[0] == "A plain circle!"
}

test "stepping back goes to the start of the step, and then one step at a time" {
  tab = finished_circle()
  tab.type("How far it's tightened", "70")
  for notch in ["60", "40"] {
    tab.click("Step back")
    wait(10s)
    expect tab.value("How far it's tightened") == notch
  }
}

// A trefoil, whose film has three steps.
fn finished_trefoil() -> BrowserTab {
  tab = friends("313")
  tab.set_frame_rate(5)
  decide_all(tab, "oououoo")
  tab
}

// Returns where the film comes to rest.
fn press_quickly(tab: BrowserTab, button: Str, times: Int) -> Text {
  for _ in 0..times {
    tab.click(button)
    wait(300ms)
  }

  wait(6s)
  dial_lines(tab)[0]
}

test "a quick second press of a step button is a second step" {
  tab = finished_trefoil()
  expect press_quickly(tab, "Step forward", 2) == "Step 3 of 3"
  tab.click("Skip")
  expect press_quickly(tab, "Step back", 2) == "Step 2 of 3"
  expect press_quickly(tab, "Step forward", 5) == "A knot!"
  expect press_quickly(tab, "Step back", 1) == "Step 3 of 3"
}

table Press | button: Str    | direction: Int {
  forward   | "Step forward" | 1
  back      | "Step back"    | -1
}

table Gap | time: Duration {
  at_once | 0ms
  quick   | 300ms
  midway  | 900ms
  slow    | 2s
}

fn notch(tab: BrowserTab) -> Int {
  tab.value("How far it's tightened").to_int() else panic("it's a number")
}

// The circle's film has seven steps of 20 notches, and each press goes on to the next whole one.
fn expect_every_press_counts(tab: BrowserTab, presses: [(Press, Gap)]) {
  var expected = notch(tab)
  for (press, gap) in presses {
    tab.click(press.button)
    wait(gap.time)
    expected += press.direction
    while expected % 20 != 0 { expected += press.direction }
    expected = expected.clamp(0, 140)
  }

  wait(15s)
  expect notch(tab) == expected and tab.is_visible("Play")
}

type Start = waiting | playing_by_itself | played | paused_midway | at_end

fn get_to(tab: BrowserTab, start: Start) {
  match start {
    :waiting => {}
    :playing_by_itself => wait(5500ms)
    :played => {
      tab.click("Step forward")
      wait(2s)
      tab.click("Play")
      wait(2500ms)
    }
    :paused_midway => tab.type("How far it's tightened", "110")
    :at_end => tab.click("Skip")
  }
}

// Each run draws every frame of a film, so there are only a few from each start.
test "every press is one step, however soon it comes" {
  set_time_limit(120s)

  run = each(0..25)
  var rng = random.new(run), presses = List<(Press, Gap)>()
  for _ in 0..=rng.below(10) {
    presses.push((Press.all[rng.below(Press.all.size)], Gap.all[rng.below(Gap.all.size)]))
  }

  tab = finished_circle()
  get_to(tab, Start.all[run % Start.all.size])
  expect_every_press_counts(tab, presses)
}

test "with reduced motion too, every press is one step" {
  set_time_limit(120s)

  tab = finished_circle()
  tab.set_reduced_motion(true)
  get_to(tab, each(Start.waiting, Start.playing_by_itself))
  second = each(Press.forward, Press.back)
  expect_every_press_counts(tab, [(:forward, :quick), (second, :quick), (:forward, :quick)])
}

test "what's on the table at the end is a round circle" {
  tab = finished_circle()
  tab.click("Skip")
  points = survey.points_in(picture(tab) else "")
  expect points.size > 100 and points.all(point => point.x.hypot(point.y).is_near(358.0, 1.0))
}

test "playing from the end starts over" {
  tab = finished_circle()
  tab.click("Skip")
  wait(5s)
  tab.click("Play")
  expect dial_lines(tab)[0] == "Step 1 of 7"
}

test "with reduced motion, it goes by whole steps" {
  tab = finished_circle()
  tab.set_reduced_motion(true)
  wait(3s)
  expect tab.value("How far it's tightened") == "0"
  wait(1s)
  expect tab.value("How far it's tightened") == "20"
  wait(10s)
  expect dial_lines(tab)[0] == "A plain circle!"
}

test "with reduced motion, the first step is described before it's made" {
  tab = finished_circle()
  tab.set_reduced_motion(true)
  wait(2s)
  expect dial_lines(tab) == ["Step 1 of 7", "An over and an under slide apart."]
}

// Watches until the verdict, and lists the steps that stayed up for long enough to be read.
fn steps_read(tab: BrowserTab) -> List<Text> {
  var glances = List<Text>()
  while not tab.is_visible("Play again") {
    glances.push(dial_lines(tab)[0])
    wait(400ms)
  }

  Set.of(glances.filter(seen => seen.starts_with("Step") and glances.count(it => it == seen) >= 3))
    .map(seen => seen)
}

fn expect_every_step_is_read(tab: BrowserTab) {
  // The first is a knot that's already tight, and the second a trefoil with two pairs to cancel.
  (ways, count) = each(("ooooooo", 1), ("oououoo", 3))
  tab.set_frame_rate(5)
  decide_all(tab, ways)
  for button in each("", "Play", "Skip Play").words() { tab.click(button) }
  expect steps_read(tab) == List.filled_by(count, i => "Step {i + 1} of {count}")
}

test "however the film is started, there's time to read every step, in order" {
  expect_every_step_is_read(friends("313"))
}

test "with reduced motion too, there's time to read every step" {
  set_time_limit(120s)

  tab = friends("313")
  tab.set_reduced_motion(true)
  expect_every_step_is_read(tab)
}

test "with reduced motion, the step buttons answer at once, but don't pass the first step unseen" {
  tab = finished_circle()
  tab.set_reduced_motion(true)
  tab.click("Step forward")
  wait(1s)
  expect dial_lines(tab)[0] == "Step 1 of 7"
  wait(5s)
  for (button, number) in [("Step forward", 3), ("Step forward", 4), ("Step back", 3)] {
    tab.click(button)
    wait(500ms)
    expect dial_lines(tab)[0] == "Step {number} of 7"
  }
}

test "a game begun in the middle of the film gets a film of its own" {
  tab = finished_circle()
  wait(5s)
  tab.click("Same board")
  expect open_count(tab) == 7 and dial_lines(tab)[0] == "Knot’s turn"
  decide_all(tab, "ooooooo")
  expect dial_lines(tab)[0] == "Now pull…"
  wait(2s)
  expect dial_lines(tab)[0] == "Step 1 of 1"
}

test "swapping sides keeps the board, and playing again deals another" {
  tab = finished_circle()
  tab.click("Swap sides")
  expect dial_lines(tab)[0] == "Circle’s turn" and tab.address().ends_with("=313")
  decide_all(tab, "ooooooo")
  tab.click("Skip")
  tab.click("Play again")
  expect open_count(tab) == 9
}

// The smallest screens that README.md names.
import test_tabs { BoundingBox, BrowserTab, css }
import ./steps {
  decide_all, friends, listed, look_back, on_touch_screen, pick_turn, play_out_carelessly,
}

with test_tabs

// Scrolling goes by whole pixels, and the cord's size doesn't.
fn is_on_screen(tab: BrowserTab, target: Str, width: Int, height: Int) -> Bool {
  tab.bounding_boxes(target).all(box => {
    box.x > -1.0
      and box.x + box.width < F64(width) + 1.0
      and box.y > -1.0
      and box.y + box.height < F64(height) + 1.0
  })
}

// Unlike a click, this fails if something else is at the target's middle.
fn touch(tab: BrowserTab, target: Str) {
  box = tab.bounding_box(target)
  tab.finger_down(target, box.width / 2.0, box.height / 2.0)
  tab.finger_up()
}

fn practice_from_turn_two(width: Int, height: Int) -> BrowserTab {
  tab = on_touch_screen(width, height, "222122", ["A friend"])
  decide_all(tab, "ooooooooooo")
  look_back(tab)
  pick_turn(tab, 2)
  tab.tap("Play from here")
  tab
}

test "on a small phone held sideways, practice starts with the whole cord in view" {
  set_time_limit(120s)

  tab = practice_from_turn_two(640, 280)
  expect is_on_screen(tab, css(".cord, .practice b"), 640, 280)
  for target in ["Crossing 11", "Lock it", "Crossing 2", "Under"] { touch(tab, target) }
  expect listed(tab)[1] == "2. Circle put crossing 2 under, and locked crossing 11."
}

test "on any screen, the whole cord and all that a turn needs are in view at once" {
  set_time_limit(120s)

  (width, height) =
    each((640, 280), (568, 320), (915, 340), (844, 447), (900, 448), (320, 568), (360, 640))
  tab = practice_from_turn_two(width, height)
  needed = css(".cord, .practice b, .peg:enabled, .dial button, .dial p")
  for crossing in 2..=11 {
    touch(tab, "Crossing {crossing}")
    expect is_on_screen(tab, needed, width, height)
  }

  touch(tab, "Over")
  expect listed(tab)[1] == "2. Circle put crossing 11 over."
}

fn expect_no_wider(tab: BrowserTab, width: Int) {
  expect not tab.overflows_horizontally(css("html"))
  expect not tab.overflows_horizontally(css("button:not(.peg)"))
  for box in tab.bounding_boxes(css("button:not(.decided), input")) {
    expect box.x >= 0.0 and box.x + box.width <= F64(width)
  }
}

test "at 320 wide, the film, the verdict and the look back are no wider than the screen" {
  set_time_limit(120s)

  tab = on_touch_screen(320, 568, "313", ["A friend"])
  decide_all(tab, "ooooooo")
  expect tab.is_visible("Skip") and tab.is_visible("Swap sides")
  expect_no_wider(tab, 320)
  for press in ["Skip", "Look back"] {
    tab.click(press)
    expect_no_wider(tab, 320)
  }
}

test "from 320 wide, nothing that the page can show is wider than the screen" {
  set_time_limit(120s)

  (width, height) = each((320, 568), (345, 640), (640, 280), (897, 600))
  tab = on_touch_screen(width, height, "222122", ["Sharp"])
  tab.set_frame_rate(4)
  tab.store(:local, "record", `{"wins":1000,"helped":1000,"losses":1000,"tied":["stevedore"]}`)
  for press in [
    "How to play", "Keys", "Back to the cord", "New game", "Cancel", "Hint", "Crossing 1",
  ] {
    tab.click(if press == "Keys" { css("summary") } else { press })
    expect_no_wider(tab, width)
  }

  tab.press("escape")
  play_out_carelessly(tab)
  for press in ["Step forward", "Skip", "Look back", "Play from here"] {
    tab.click(press)
    expect_no_wider(tab, width)
  }
}

type Placing = inside | beside | below | elsewhere

fn placing(box: BoundingBox, drawing: BoundingBox) -> Placing {
  if box.x > drawing.x + drawing.width - 1.0 { return :beside }
  if box.y > drawing.y + drawing.height - 1.0 { return :below }
  if box.overlaps(drawing) { :inside } else { :elsewhere }
}

test "the screen settles the cord's width, and where Look back's arrows and list go" {
  set_time_limit(120s)

  (width, height, cord_width, arrows, list) = each(
    (1280, 800, 704.0, Placing.inside, Placing.beside),
    (900, 448, 352.0, Placing.below, Placing.beside),
    (900, 447, 447.0, Placing.beside, Placing.below),
    (768, 1024, 749.0, Placing.inside, Placing.below),
    (360, 640, 341.0, Placing.below, Placing.below),
  )

  tab = friends("313")
  tab.resize(width, height)
  decide_all(tab, "oououoo")
  look_back(tab)
  drawing = tab.bounding_box(css(".cord"))
  expect drawing.width.round() == cord_width
  for arrow in ["Previous turn", "Next turn"] {
    expect placing(tab.bounding_box(arrow), drawing) == arrows
  }

  expect placing(tab.bounding_box(css(".turns")), drawing) == list
}

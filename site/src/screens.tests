// That the page fits and can be read, from the smallest screens that README.md names to large ones.
// Every test that sets a screen's size is here.
import json
import random
import test_tabs { BoundingBox, BrowserTab, css, open_tab }
import ./braid { Braid }
import ./cord { Point }
import ./deal { BoardSize }
import ./round { Round }
import ./samples { random_turn }
import ./saved_game { SavedGame }
import ./setup { Setup }
import ./steps {
  decide, decide_all, dial_lines, enter, friends, listed, on_touch_screen, open_board, pick_turn,
  play_out_carelessly, skip_and_look_back,
}

with test_tabs

// Scrolling goes by whole pixels, and the cord's size doesn't.
fn is_on_screen(tab: BrowserTab, target: Str, width: Int, height: Int) -> Bool {
  boxes = tab.bounding_boxes(target)
  not boxes.is_empty() and boxes.all(box => {
    box.x > -1.0
      and box.x + box.width < F64(width) + 1.0
      and box.y > -1.0
      and box.y + box.height < F64(height) + 1.0
  })
}

// Unlike a click, this fails if something else is at the target's middle.
fn touch(tab: BrowserTab, target: Str) {
  box = tab.bounding_box(target)
  tab.finger_down(target, box.width / 2.0, box.height / 2.0)
  tab.finger_up()
}

test "the largest board fits a phone, and its pegs don't overlap" {
  tab = friends("211214")
  tab.resize(360, 700)
  expect not tab.overflows_horizontally(css("html"))
  boxes = List.filled_by(11, i => tab.bounding_box("Crossing {i + 1}"))
  for i in 1..11 {
    expect (boxes[i].x - boxes[i - 1].x).hypot(boxes[i].y - boxes[i - 1].y) > boxes[i].width
  }
}

test "on a phone, the whole cord fits under the buttons, and stays put when they go" {
  set_time_limit(120s)

  tab = open_tab("/?board=222122")
  tab.resize(each(320, 360), 640)
  drawing = tab.bounding_box(css(".cord"))
  expect drawing.y >= 0.0 and drawing.y + drawing.height <= 640.0
  expect not tab.overflows_horizontally(css("html"))
  expect not tab.overflows_horizontally(css(".players [aria-pressed=true]"))
  play_out_carelessly(tab)
  expect tab.count(css(".players button")) == 0 and tab.bounding_box(css(".cord")) == drawing
}

fn practice_from_turn_two(width: Int, height: Int) -> BrowserTab {
  tab = on_touch_screen(width, height, "222122", ["A friend"])
  decide_all(tab, "ooooooooooo")
  skip_and_look_back(tab)
  pick_turn(tab, 2)
  tab.tap("Play from here")
  tab
}

test "on a small phone held sideways, practice starts with the whole cord in view" {
  set_time_limit(120s)

  tab = practice_from_turn_two(640, 280)
  expect is_on_screen(tab, css(".cord, .practice b"), 640, 280)
  for target in ["Crossing 11", "Lock it", "Crossing 2", "Under"] { touch(tab, target) }
  expect listed(tab)[1] == "2. Circle put crossing 2 under, and locked crossing 11."
}

test "on any screen, the whole cord and all that a turn needs are in view at once" {
  set_time_limit(120s)

  (width, height) =
    each((640, 280), (568, 320), (915, 340), (844, 447), (900, 448), (320, 568), (360, 640))
  tab = practice_from_turn_two(width, height)
  needed = css(".cord, .practice b, .peg:enabled, .dial button, .dial p")
  for crossing in 2..=11 {
    touch(tab, "Crossing {crossing}")
    expect is_on_screen(tab, needed, width, height)
  }

  touch(tab, "Over")
  expect listed(tab)[1] == "2. Circle put crossing 11 over."
}

test "on a phone, Play from here stays in reach, and practice starts with the cord in view" {
  set_time_limit(120s)

  (width, height) = each((360, 640), (390, 760), (640, 360), (932, 430))
  tab = friends("222122")
  tab.resize(width, height)
  decide_all(tab, "ooooooooooo")
  skip_and_look_back(tab)
  for number in [11, 1, 8] {
    pick_turn(tab, number)
    button = tab.bounding_box("Play from here")
    expect is_on_screen(tab, "Play from here", width, height)
    expect not button.overlaps(tab.bounding_box(css(".cord")))
    expect not button.overlaps(tab.bounding_box(css(".turn[aria-current=true]")))
  }

  // Unlike a click, this fails if the button is covered.
  tab.point_at("Play from here", 20.0, 10.0)
  tab.pointer_down()
  tab.pointer_up()
  expect tab.is_visible("Practice") and listed(tab).size == 7
  expect is_on_screen(tab, css(".cord"), width, height)
    and is_on_screen(tab, css(".practice b"), width, height)
}

fn expect_no_wider(tab: BrowserTab, width: Int) {
  expect not tab.overflows_horizontally(css("html"))
  expect not tab.overflows_horizontally(css("button:not(.peg)"))
  for box in tab.bounding_boxes(css("button:not(.decided), input")) {
    expect box.x >= 0.0 and box.x + box.width <= F64(width)
  }
}

test "at 320 wide, the film, the verdict and the look back are no wider than the screen" {
  set_time_limit(120s)

  tab = on_touch_screen(320, 568, "313", ["A friend"])
  decide_all(tab, "ooooooo")
  expect tab.is_visible("Skip") and tab.is_visible("Swap sides")
  expect_no_wider(tab, 320)
  for press in ["Skip", "Look back"] {
    tab.click(press)
    expect_no_wider(tab, 320)
  }
}

test "from 320 wide, nothing that the page can show is wider than the screen" {
  set_time_limit(120s)

  (width, height) = each((320, 568), (345, 640), (640, 280), (897, 600))
  tab = on_touch_screen(width, height, "222122", ["Sharp"])
  tab.set_frame_rate(4)
  tab.store(:local, "record", `{"wins":1000,"helped":1000,"losses":1000,"tied":["stevedore"]}`)
  for press in [
    "How to play", "Keys", "Back to the cord", "New game", "Cancel", "Hint", "Crossing 1",
  ] {
    tab.click(if press == "Keys" { css("summary") } else { press })
    expect_no_wider(tab, width)
  }

  tab.press("escape")
  play_out_carelessly(tab)
  for press in ["Step forward", "Skip", "Look back", "Play from here"] {
    tab.click(press)
    expect_no_wider(tab, width)
  }
}

type Placing = inside | beside | below | elsewhere

fn placing(box: BoundingBox, drawing: BoundingBox) -> Placing {
  if box.x > drawing.x + drawing.width - 1.0 { return :beside }
  if box.y > drawing.y + drawing.height - 1.0 { return :below }
  if box.overlaps(drawing) { :inside } else { :elsewhere }
}

test "the screen settles the cord's width, and where Look back's arrows and list go" {
  set_time_limit(120s)

  (width, height, cord_width, arrows, list) = each(
    (1280, 800, 704.0, Placing.inside, Placing.beside),
    (900, 448, 352.0, Placing.below, Placing.beside),
    (900, 447, 447.0, Placing.beside, Placing.below),
    (768, 1024, 749.0, Placing.inside, Placing.below),
    (360, 640, 341.0, Placing.below, Placing.below),
  )

  tab = friends("313")
  tab.resize(width, height)
  decide_all(tab, "oououoo")
  skip_and_look_back(tab)
  drawing = tab.bounding_box(css(".cord"))
  expect drawing.width.round() == cord_width
  for arrow in ["Previous turn", "Next turn"] {
    expect placing(tab.bounding_box(arrow), drawing) == arrows
  }

  expect placing(tab.bounding_box(css(".turns")), drawing) == list
}

test "on a phone, each turn can be stepped to and read, and nothing covers a number" {
  set_time_limit(120s)

  tab = open_board("222122", ["A friend", "A plain circle"])
  tab.resize(360, 640)
  decide_all(tab, "oouuoouoouu")
  skip_and_look_back(tab)

  // Picking from the foot of the list scrolls the page, and the cord has to stay in view.
  pick_turn(tab, 11)
  for number in reverse 1..=11 {
    expect dial_lines(tab)[0] == "Turn {number}" and not tab.overflows_horizontally(css("html"))
    for box in tab.bounding_boxes(css(".cord, .dial p, .dial button")) {
      expect box.y >= 0.0 and box.y + box.height <= 640.0
    }

    numbers = tab.bounding_boxes(css(".number-tag"))
    others = tab.bounding_boxes(css(".mark b, .dial button"))
    expect numbers.size == 11
    expect numbers.all(box => (numbers + others).count(other => other.overlaps(box)) == 1)
    if number > 1 { tab.click("Previous turn") }
  }
}

const screens: List<(Int, Int)> = [
  (640, 280), (320, 568), (360, 640), (430, 740), (565, 900), (768, 1024), (932, 430), (1280, 800),
]

test "on a phone, the arrows hide neither word on a crossing that has both marks" {
  set_time_limit(120s)

  tab = on_touch_screen(each(360, 390, 430), 640, "2122", ["A friend"])
  for crossing in [1, 2, 4, 5, 6, 7] { decide(tab, crossing, "Over") }
  decide(tab, 3, "Under")
  skip_and_look_back(tab)
  expect dial_lines(tab)[0] == "Turn 7" and tab.texts(css(".mark b")) == ["under", "over"]
  buttons = tab.bounding_boxes(css(".dial button"))
  for box in tab.bounding_boxes(css(".mark, .mark b")) {
    expect not buttons.any(button => button.overlaps(box))
  }
}

// Plays a game at random, locks and all, and looks back at it.
fn look_back_at_random(width: Int, height: Int, board: Braid, seed: Int) -> BrowserTab {
  var rng = random.new(seed), round = Round(board, Setup { rival: :friend })
  while round.game.braid.open_count() > 1 {
    round = round.after(random_turn(round.game, edit rng, keep_lock_chance: 0.6))
  }

  tab = on_touch_screen(width, height, deal.code(board), [])
  tab.store(:session, "game", json.encode(SavedGame(round)))
  tab.reload()
  enter(tab, round.game.legal_turns()[rng.below(2)])
  skip_and_look_back(tab)
  tab
}

// A box of this size on the screen, around a point of the drawing.
fn around(point: Point, width: F64, height: F64, drawing: BoundingBox) -> BoundingBox {
  BoundingBox {
    x: drawing.x + drawing.width * (0.5 + point.x / 1000.0) - width / 2.0,
    y: drawing.y + drawing.height * (0.5 + point.y / 1000.0) - height / 2.0,
    width,
    height,
  }
}

fn is_clear_of_cord(box: BoundingBox, board: Braid, drawing: BoundingBox) -> Bool {
  ring = cord.ring_for(board.crossings.size)
  thickness = ring.thickness * drawing.width / 1000.0
  not cord.at_rest(ring, board)
    .any(point => around(point, thickness, thickness, drawing).overlaps(box))
}

// Whether a button misses every board's cord, and a box of this size around any of its crossings.
fn is_clear_on_every_board(
  button: BoundingBox,
  width: F64,
  height: F64,
  drawing: BoundingBox,
) -> Bool {
  BoardSize.all.flat_map(size => deal.boards(size)).all(board => {
    ring = cord.ring_for(board.crossings.size)
    places = List.filled_by(board.crossings.size, at => cord.crossing_place(ring, board, at))
    is_clear_of_cord(button, board, drawing)
      and not places.any(place => around(place, width, height, drawing).overlaps(button))
  })
}

test "the arrows are clear of every board's cord, and of wherever a mark or its word can be" {
  set_time_limit(120s)

  (width, height) = each(screens)
  tab = on_touch_screen(width, height, "313", ["A friend"])
  decide_all(tab, "oououoo")
  skip_and_look_back(tab)
  (mark, word) = (tab.bounding_box(css(".mark.better")), tab.bounding_box(css(".mark.better b")))
  drawing = tab.bounding_box(css(".cord"))
  for arrow in tab.bounding_boxes(css(".dial button")) {
    expect arrow.width >= 44.0 and arrow.height >= 44.0
    expect is_clear_on_every_board(arrow, mark.width, mark.height + 2.0 * word.height, drawing)
  }
}

test "so are the buttons that make a turn, and of wherever a peg can be" {
  set_time_limit(120s)

  (width, height) = each(screens)
  tab = on_touch_screen(width, height, "313", ["A friend"])
  peg = tab.bounding_box("Crossing 1")
  tab.click("Crossing 2")
  drawing = tab.bounding_box(css(".cord"))
  for button in tab.bounding_boxes(css(".dial button")) {
    expect is_clear_on_every_board(button, peg.width, peg.height, drawing)
  }
}

test "at every turn, nothing covers a word or a number, and the arrows stay put" {
  set_time_limit(120s)

  (width, height) = each(screens)
  board = deal.pick(:large, none, width + height)
  tab = look_back_at_random(width, height, board, width)
  pick_turn(tab, 1)
  tab.click("Next turn")
  arrows = tab.bounding_boxes(css(".dial button"))
  drawing = tab.bounding_box(css(".cord"))
  tab.press("left")
  for _ in board.crossings {
    expect tab.bounding_boxes(css(".dial button")) == arrows
    labels = tab.bounding_boxes(css(".mark b, .number-tag"))
    marks = tab.bounding_boxes(css(".mark"))
    for label in labels {
      expect labels.count(other => other.overlaps(label)) == 1
      expect label.x >= 0.0 and label.x + label.width <= F64(width)
    }

    for box in tab.bounding_boxes(css(".dial button, .dial h2, .dial p")) {
      expect not (labels + marks).any(other => other.overlaps(box))
      expect is_clear_of_cord(box, board, drawing)
    }

    tab.press("right")
  }
}

// Which side of its mark a word is on. The mark is given by its name.
fn side_of_word(tab: BrowserTab, name: Str) -> Text {
  mark = tab.bounding_box(css(".mark[aria-label='{name}']"))
  word = tab.bounding_box(css(".mark[aria-label='{name}'] b"))
  (x, y) = (word.x + word.width / 2.0, word.y + word.height / 2.0)
  if not (mark.x < x < mark.x + mark.width) { return "beside" }
  if y < mark.y { "above" } else if y > mark.y + mark.height { "below" } else { "on it" }
}

test "on a large cord, a played turn's words are above their marks, and a better one's below" {
  set_time_limit(120s)

  tab = on_touch_screen(1280, 800, "222122", ["A friend", "A plain circle"])
  decide_all(tab, "oouuoouoouu")
  skip_and_look_back(tab)
  pick_turn(tab, 6)
  expect side_of_word(tab, "Crossing 6, played: over") == "above"
  pick_turn(tab, 8)
  expect side_of_word(tab, "Crossing 10, better: lock") == "below"
}

test "on the smallest screen, a word leaves its usual side only if something is in the way" {
  set_time_limit(120s)

  tab = on_touch_screen(320, 568, "222122", ["A friend", "A plain circle"])
  decide_all(tab, "oouuoouoouu")
  skip_and_look_back(tab)
  pick_turn(tab, 6)
  expect side_of_word(tab, "Crossing 6, played: over") == "below"
  pick_turn(tab, 8)
  expect side_of_word(tab, "Crossing 8, played: over") == "above"
  expect side_of_word(tab, "Crossing 11, better: over") == "below"
  expect side_of_word(tab, "Crossing 10, better: lock") == "above"
}

// That the cord and its marks can be read while looking back.
import json
import random
import test_tabs { BoundingBox, BrowserTab, css }
import ./braid { Braid }
import ./cord { Point }
import ./deal { BoardSize }
import ./round { Round }
import ./samples { random_turn }
import ./saved_game { SavedGame }
import ./setup { Setup }
import ./steps { decide, decide_all, dial_lines, enter, look_back, on_touch_screen, pick_turn }

with test_tabs

const screens: List<(Int, Int)> = [
  (640, 280), (320, 568), (360, 640), (430, 740), (565, 900), (768, 1024), (932, 430), (1280, 800),
]

test "on a phone, the arrows hide neither word on a crossing that has both marks" {
  set_time_limit(120s)

  tab = on_touch_screen(each(360, 390, 430), 640, "2122", ["A friend"])
  for crossing in [1, 2, 4, 5, 6, 7] { decide(tab, crossing, "Over") }
  decide(tab, 3, "Under")
  look_back(tab)
  expect dial_lines(tab)[0] == "Turn 7" and tab.texts(css(".mark b")) == ["under", "over"]
  buttons = tab.bounding_boxes(css(".dial button"))
  for box in tab.bounding_boxes(css(".mark, .mark b")) {
    expect not buttons.any(button => button.overlaps(box))
  }
}

// Plays a game at random, locks and all, and looks back at it.
fn look_back_at_random(width: Int, height: Int, board: Braid, seed: Int) -> BrowserTab {
  var rng = random.new(seed), round = Round(board, Setup { rival: :friend })
  while round.game.braid.open_count() > 1 {
    round = round.after(random_turn(round.game, edit rng, keep_lock_chance: 0.6))
  }

  tab = on_touch_screen(width, height, deal.code(board), [])
  tab.store(:session, "game", json.encode(SavedGame(round)))
  tab.reload()
  enter(tab, round.game.turns()[rng.below(2)])
  look_back(tab)
  tab
}

// A box of this size on the screen, around a point of the drawing.
fn around(point: Point, width: F64, height: F64, drawing: BoundingBox) -> BoundingBox {
  BoundingBox {
    x: drawing.x + drawing.width * (0.5 + point.x / 1000.0) - width / 2.0,
    y: drawing.y + drawing.height * (0.5 + point.y / 1000.0) - height / 2.0,
    width,
    height,
  }
}

fn is_clear_of_cord(box: BoundingBox, board: Braid, drawing: BoundingBox) -> Bool {
  ring = cord.ring_for(board.crossings.size)
  thickness = ring.thickness * drawing.width / 1000.0
  not cord.at_rest(ring, board)
    .any(point => around(point, thickness, thickness, drawing).overlaps(box))
}

// Whether a button misses every board's cord, and a box of this size around any of its crossings.
fn is_clear_on_every_board(
  button: BoundingBox,
  width: F64,
  height: F64,
  drawing: BoundingBox,
) -> Bool {
  BoardSize.all.flat_map(size => deal.boards(size)).all(board => {
    ring = cord.ring_for(board.crossings.size)
    places = List.filled_by(board.crossings.size, at => cord.crossing_place(ring, board, at))
    is_clear_of_cord(button, board, drawing)
      and not places.any(place => around(place, width, height, drawing).overlaps(button))
  })
}

test "the arrows are clear of every board's cord, and of wherever a mark or its word can be" {
  set_time_limit(120s)

  (width, height) = each(screens)
  tab = on_touch_screen(width, height, "313", ["A friend"])
  decide_all(tab, "oououoo")
  look_back(tab)
  (mark, word) = (tab.bounding_box(css(".mark.better")), tab.bounding_box(css(".mark.better b")))
  drawing = tab.bounding_box(css(".cord"))
  for arrow in tab.bounding_boxes(css(".dial button")) {
    expect arrow.width >= 44.0 and arrow.height >= 44.0
    expect is_clear_on_every_board(arrow, mark.width, mark.height + 2.0 * word.height, drawing)
  }
}

test "so are the buttons that make a turn, and of wherever a peg can be" {
  set_time_limit(120s)

  (width, height) = each(screens)
  tab = on_touch_screen(width, height, "313", ["A friend"])
  peg = tab.bounding_box("Crossing 1")
  tab.click("Crossing 2")
  drawing = tab.bounding_box(css(".cord"))
  for button in tab.bounding_boxes(css(".dial button")) {
    expect is_clear_on_every_board(button, peg.width, peg.height, drawing)
  }
}

test "at every turn, nothing covers a word or a number, and the arrows stay put" {
  set_time_limit(120s)

  (width, height) = each(screens)
  board = deal.pick(:large, none, width + height)
  tab = look_back_at_random(width, height, board, width)
  pick_turn(tab, 1)
  tab.click("Next turn")
  arrows = tab.bounding_boxes(css(".dial button"))
  drawing = tab.bounding_box(css(".cord"))
  tab.press("left")
  for _ in board.crossings {
    expect tab.bounding_boxes(css(".dial button")) == arrows
    labels = tab.bounding_boxes(css(".mark b, .number-tag"))
    marks = tab.bounding_boxes(css(".mark"))
    for label in labels {
      expect labels.count(other => other.overlaps(label)) == 1
      expect label.x >= 0.0 and label.x + label.width <= F64(width)
    }

    for box in tab.bounding_boxes(css(".dial button, .dial h2, .dial p")) {
      expect not (labels + marks).any(other => other.overlaps(box))
      expect is_clear_of_cord(box, board, drawing)
    }

    tab.press("right")
  }
}

// Which side of its mark a word is on. The mark is given by its name.
fn side_of_word(tab: BrowserTab, name: Str) -> Text {
  mark = tab.bounding_box(css(".mark[aria-label='{name}']"))
  word = tab.bounding_box(css(".mark[aria-label='{name}'] b"))
  (x, y) = (word.x + word.width / 2.0, word.y + word.height / 2.0)
  if not (mark.x < x < mark.x + mark.width) { return "beside" }
  if y < mark.y { "above" } else if y > mark.y + mark.height { "below" } else { "on it" }
}

test "on the smallest screen, a word leaves its usual side only if something is in the way" {
  set_time_limit(120s)

  tab = on_touch_screen(320, 568, "222122", ["A friend", "A plain circle"])
  decide_all(tab, "oouuoouoouu")
  look_back(tab)
  pick_turn(tab, 6)
  expect side_of_word(tab, "Crossing 6, played: over") == "below"
  pick_turn(tab, 8)
  expect side_of_word(tab, "Crossing 8, played: over") == "above"
  expect side_of_word(tab, "Crossing 11, better: over") == "below"
  expect side_of_word(tab, "Crossing 10, better: lock") == "above"
}

import test_tabs { BrowserTab, css }
import ./cord { Point }
import ./steps { friends }
import ./survey

with test_tabs

// Where a peg is on the screen, in the drawing's own units.
fn peg_place(tab: BrowserTab, crossing: Int) -> Point {
  (peg, stage) = (tab.bounding_box("Crossing {crossing}"), tab.bounding_box(css(".cord")))
  Point {
    x: (peg.x + peg.width / 2.0 - stage.x) / stage.width * 1000.0 - 500.0,
    y: (peg.y + peg.height / 2.0 - stage.y) / stage.height * 1000.0 - 500.0,
    height: 0.0,
  }
}

// The points of one kind of path in a picture's top layer, which is painted last.
fn top_layer(tab: BrowserTab, picture: Str, kind: Str) -> List<Point> {
  path = css("{picture} .rope > g:last-child .{kind}")
  if tab.count(path) == 0 { return [] }
  survey.points_in(tab.attribute(path, "d") else "")
}

fn passes(points: [Point], place: Point) -> Bool {
  points.any(point => point.distance(place) < 6.0)
}

test "each button shows the gold strand going the way that it says" {
  tab = friends("2122")
  crossing = each(1, 3, 4, 7)
  place = peg_place(tab, crossing)
  tab.click("Crossing {crossing}")
  expect passes(top_layer(tab, ".way:first-child", "marked"), place)
  expect not passes(top_layer(tab, ".way:last-child", "marked"), place)
  expect passes(top_layer(tab, ".way:last-child", "body"), place)
}

test "the board previews a choice, and then draws just what the button showed" {
  tab = friends("2122")
  (way, button) = each(("Over", ".way:first-child"), ("Under", ".way:last-child"))
  tab.click("Crossing 3")
  promised = top_layer(tab, button, "body")
  expect top_layer(tab, ".cord", "body") != promised
  tab.hover(way)
  expect top_layer(tab, ".cord", "body") == promised
  tab.click(way)
  expect top_layer(tab, ".cord", "body") == promised
}

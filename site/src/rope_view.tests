// Reads the knot off the page's own SVG, where only the order of painting says what's on top.
import test_tabs { BrowserTab, css, open_tab, wait }
import ./braid { Braid, from_counts }
import ./jones { Polynomial }
import ./knots { Knot }
import ./steps { decide_all, dial_lines, friends }
import ./survey

with test_tabs

// The stretches of the cord's shadow, each as high as its layer is late.
fn stretches(tab: BrowserTab, picture: Str) -> List<List<Point>> {
  var found = List<List<Point>>()
  for layer in 1..=tab.count(css("{picture} .rope > g")) {
    path = tab.attribute(css("{picture} .rope > g:nth-child({layer}) > :first-child"), "d") else ""
    for piece in path.split('M') {
      points = survey.points_in(piece).map(point => Point { ..point, height: F64(layer) })
      if not points.is_empty() { found.push(points) }
    }
  }

  found
}

// Joins the stretches end to end, which have to make one closed loop.
fn painted_knot(tab: BrowserTab, picture: Str = ".cord") -> Polynomial {
  var left = stretches(tab, picture), outline = List<Point>()
  var end = left[0][0]
  while left.find_where(stretch => stretch[0].distance(end) == 0.0) is some(at) {
    stretch = left.remove(at)
    outline.extend(stretch[..stretch.size - 1])
    end = stretch[stretch.size - 1]
  }

  expect left.is_empty() and end.distance(outline[0]) == 0.0
  crossings = survey.crossings_in(outline)
  expect crossings.all(crossing => crossing.clearance > 0.0)
  jones.of_picture(crossings)
}

fn ending(code: Str, ways: Str) -> Braid {
  var braid = from_counts(code.bytes.map(digit => Int(digit - '0')))
  for at, letter in ways.bytes {
    braid.crossings[at].way = if letter == 'o' { :over } else { :under }
  }

  braid
}

test "what's painted is the knot that was played, from the first frame to the verdict" {
  set_time_limit(120s)

  // Their fractions are 3/2, −3/2, 5/2, 5/4 and −1/4.
  (code, ways, verdict) = each(
    ("313", "oououoo", "The trefoil knot"),
    ("313", "uuououu", "The trefoil knot"),
    ("2122", "ouooooo", "The figure-eight knot"),
    ("21132", "oouuuuooo", "The cinquefoil knot"),
    ("313", "ooooouu", "Circle wins."),
  )

  tab = friends(code)
  decide_all(tab, ways)
  played = jones.of_fraction(ending(code, ways))
  expect painted_knot(tab) == played

  // There are 20 notches to a step, so this stops twice or so in each, at different places.
  notches = tab.attribute("How far it's tightened", "max")?.to_int() else panic("it has an end")
  for notch in 1..notches by 9 {
    tab.type("How far it's tightened", "{notch}")
    expect painted_knot(tab) == played
  }

  tab.click("Skip")
  expect painted_knot(tab) == played
  expect dial_lines(tab).any(line => line.starts_with(verdict))
}

test "each place in the cabinet shows the knot that it's labeled with" {
  set_time_limit(120s)

  tab = open_tab("/")
  wait(2s)
  for at, knot in Knot.all {
    place = ".cabinet li:nth-child({at + 1})"
    expect tab.texts(css("{place} b")) == [knot.symbol]
    expect painted_knot(tab, picture: place) == jones.of_fraction(knot.braid())
  }
}

// That the cord and its marks can be read while looking back.
import test_tabs { css }
import ./steps { decide, dial, look_back, on_touch_screen }

with test_tabs

test "on a phone, the arrows hide neither word on a crossing that has both marks" {
  set_time_limit(120s)

  tab = on_touch_screen(each(360, 390, 430), 640, "2122", ["A friend"])
  for crossing in [1, 2, 4, 5, 6, 7] { decide(tab, crossing, "Over") }
  decide(tab, 3, "Under")
  look_back(tab)
  expect dial(tab)[0] == "Turn 7" and tab.texts(css(".mark b")) == ["under", "over"]
  buttons = tab.bounding_boxes(css(".dial button"))
  for box in tab.bounding_boxes(css(".mark, .mark b")) {
    expect not buttons.any(button => button.overlaps(box))
  }
}

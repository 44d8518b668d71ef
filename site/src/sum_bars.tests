import test_tabs { css, open_tab }
import ./steps { drawn_size, feet, measure }

with test_tabs

test "a chimney explains enough of a shortfall to clear a wardrobe" {
  tab = open_tab("/")
  measure(tab, "Hall", "Hall, west to east")
  measure(tab, "Parlor", "Parlor, west to east")

  // The Kitchen and its chimney need 12 ft, and the Nursery has to reach the Kitchen's doorway.
  expect tab.texts(css(".wardrobe-depth")) == ["up to 19 ft", "unknown", "up to 25 ft"]
  expect tab.count(css(".sum, .wardrobe-void")) == 0

  measure(tab, "Kitchen", "Kitchen, west to east")
  expect tab.texts(css(".bar span")) == ["46 ft", "22 + 15 + 1 wall = 38 ft", "8"]
  expect tab.texts(css(".sum p"))
    == ["8 ft is missing. That’s the total behind the Parlor wardrobe and the Kitchen chimney."]
  expect tab.texts(css(".is-cleared span")) == ["Parlor", "3–5 ft, no room"]
}

test "the sketch opens a void where a room's worth of feet is missing" {
  set_time_limit(120s)
  tab = open_tab("/")
  measure(tab, "Hall", "Hall, west to east")
  measure(tab, "Nursery", "Bedroom to Nursery")
  expect tab.texts(css(".sum p")) == ["9 ft is missing. It’s behind the Nursery wardrobe."]
  expect tab.texts(css(".wardrobe-depth"))
    == ["up to 5 ft, no room", "up to 5 ft, no room", "9 ft, a room!"]
  bars = tab.bounding_boxes(css(".bar span"))
  expect bars.map(bar => (46.0 * bar.width / bars[0].width).round()) == [46.0, 37.0, 9.0]
  expect drawn_size(tab, "Bedroom").0 + 1.0 + drawn_size(tab, "Nursery").0 == 37.0
  expect feet(tab, ".wardrobe-void[data-gap='Nursery wardrobe'] rect", "width") == 8.0
}

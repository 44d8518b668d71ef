import test_tabs { css, open_tab }
import ./steps { lengths, measure, prove_nursery }

with test_tabs

test "a wardrobe's line gives a range, one length or a plain wall, and then its verdict" {
  set_time_limit(120s)
  tab = open_tab("/?house=cottage&deal=2")
  measure(tab, "Bedroom", "Bedroom, north to south")
  measure(tab, "Nursery", "Nursery, north to south")
  prove_nursery(tab)
  expect lengths(tab) == ["12 ft", "17 ft", "51 ft", "51 ft"]
  expect tab.texts(css(".wardrobe-room")) == ["Parlor", "Bedroom", "Nursery"]
  expect tab.texts(css(".wardrobe-depth"))
    == ["9–31 ft, a room!", "5 ft, no room", "plain wall, no room"]
}

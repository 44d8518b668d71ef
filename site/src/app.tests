import test_tabs { css, open_tab }

with test_tabs

test "the first sketch has the family's proportions, and gives no length away" {
  tab = open_tab("/")
  expect tab.texts(css(".room-name"))
    == ["Parlor", "Kitchen", "Hall", "Dairy", "Bedroom", "Nursery"]
  expect tab.texts(css(".void")) == ["3–5 ft"]
  expect tab.count(css(".inked")) == 0
  expect tab.count(css(".doorway")) == 6
}

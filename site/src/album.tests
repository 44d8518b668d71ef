import test_tabs { css, open_tab, wait }
import ./steps { enter, measure, move_wardrobe, prove_nursery }

with test_tabs

test "the album keeps each house's progress, and the page reopens at the last one" {
  tab = open_tab("/")
  prove_nursery(tab)
  move_wardrobe(tab, "Nursery")
  tab.click("On to Tallow Farm")
  measure(tab, "Hall", "Hall, west to east")
  tab.reload()
  expect tab.texts(css("h2")) == ["Tallow Farm"]
  tab.click("Houses")
  expect tab.texts(css(".house small"))[..3] == ["Proved with 2 of 5", "Under way", "5 wardrobes"]
  expect tab.count(css(".house .treasure")) == 1
}

test "leaving a large house for a small one puts the tape away" {
  tab = open_tab("/")
  enter(tab, "Great Wyvern")
  expect tab.is_visible("Courtyard")
  tab.click("Porch")
  enter(tab, "Wren Cottage")
  expect tab.count(css(".handle")) == 0 and tab.count(css(".floor")) == 6
}

test "the close button stays in the top right corner, beside the heading" {
  set_time_limit(120s)
  tab = open_tab("/")
  tab.resize(each(320, 360, 1280), 640)
  tab.click("Houses")
  wait(1s)
  (heading, close) = (tab.bounding_box(css(".album h2")), tab.bounding_box("Close"))
  (houses, album) = (tab.bounding_box(css(".houses")), tab.bounding_box(css(".album")))
  expect heading.x + heading.width <= close.x and close.y <= heading.y + 1.0

  // The look hangs an icon button a little way into the dialog's padding.
  expect houses.x + houses.width <= close.x + close.width <= album.x + album.width
}

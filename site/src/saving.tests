// Saving again after the browser has been full.
import test_tabs { css, open_tab }
import ./steps { cottage_records, enter, expect_game, lengths, measure, move_wardrobe }

with test_tabs

const notice = "Your changes couldn't be saved on this device."

test "a tab whose save failed saves it all once there's room, though another has saved meanwhile" {
  set_time_limit(120s)
  tab = open_tab("/")
  measure(tab, "Hall", "Hall, west to east")
  tab.set_storage_full(true)
  measure(tab, "Dairy", "Dairy, west to east")
  expect tab.is_visible(notice)
  tab.set_storage_full(false)
  tab.click("Dismiss")
  other = open_tab("/?house=farm&deal=41")
  measure(other, "Apple Store", "Apple Store, north to south")
  other.close()
  measure(tab, "Nursery", "Bedroom to Nursery")
  move_wardrobe(tab, "Nursery")
  expect not tab.is_visible(notice)
  tab.reload()
  expect tab.texts(css("h2")) == ["Wren Cottage"] and tab.is_visible("Found, and proved")
  expect lengths(tab) == ["46 ft", "12 ft", "37 ft"]
  expect cottage_records(tab) == ["Proved with 3 of 5", "Unaided with 3"]
  enter(tab, "Tallow Farm")
  expect_game(tab, "Tallow Farm", 5)
  expect lengths(tab) == ["25 ft"]
}

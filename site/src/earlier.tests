// "Back to your earlier game".
import test_tabs { css, open_tab }
import ./steps { expect_game, lengths, measure, move_wardrobe }

with test_tabs

const back = "Back to your earlier game"

test "the button takes each measured game in turn, until the others are finished" {
  set_time_limit(120s)
  tab = open_tab("/")
  measure(tab, "Hall", "Hall, west to east")
  tab.click("Give me a hint")
  expect not tab.is_visible(back)
  tab.visit("/?house=cottage&deal=7")
  measure(tab, "Hall", "Hall, west to east")
  tab.visit("/?house=cottage&deal=8")
  tab.reload()
  for length in ["46 ft", "42 ft", "46 ft"] {
    tab.click(back)
    expect_game(tab, "Wren Cottage", 4)
    expect lengths(tab) == [length]
  }

  measure(tab, "Nursery", "Bedroom to Nursery")
  move_wardrobe(tab, "Nursery")
  expect tab.texts(css(".hint-count")) == ["1 hint"]
  tab.click(back)
  expect lengths(tab) == ["42 ft"] and not tab.is_visible(back)
}

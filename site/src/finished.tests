// A finished deal stays finished.
import test_tabs { css, open_tab }
import ./steps { cottage_records, expect_game, lengths, measure, move_wardrobe, open_with, save_of }

with test_tabs

test "a finished deal's link shows its ending and its report, with nothing left to play" {
  set_time_limit(120s)
  tab = open_tab("/")
  measure(tab, "Hall", "Hall, west to east")
  move_wardrobe(tab, "Parlor")
  ending = tab.screen()
  tab.click("Play again")
  tab.visit("/?house=cottage&deal=1")
  for _ in 0..2 {
    expect tab.is_visible("The wrong wardrobe") and tab.is_visible("No hints")
    expect tab.texts(css(".further-runs li")) == ["Bedroom to Nursery not taken 37 ft"]
    expect tab.screen() == ending
    expect tab.count(css(".sketch [role=button], .wardrobes button")) == 0
    expect cottage_records(tab) == ["Still missing"]
    tab.reload()
  }

  tab.click("Play again")
  expect_game(tab, "Wren Cottage", 5)
  measure(tab, "Hall", "Hall, west to east")
  expect lengths(tab) == ["51 ft"]
}

test "Play again passes over each finished deal, and goes on from the last to the first" {
  set_time_limit(120s)
  tab = open_tab("/")
  for deal in [0, 4_294_967_295] {
    move_wardrobe(tab, "Parlor")
    tab.visit("/?house=cottage&deal={deal}")
  }

  move_wardrobe(tab, "Parlor")
  tab.click("Play again")
  expect_game(tab, "Wren Cottage", 5)
  measure(tab, "Hall", "Hall, west to east")
  expect lengths(tab) == ["51 ft"]
}

test "a finished game whose hints weren't counted still says so when its deal comes back" {
  set_time_limit(120s)
  tab = open_with(
    save_of(`{"house":"cottage","deal":1,"runs":["Hall, west to east"],"is_found":false}`)
  )
  measure(tab, "Nursery", "Bedroom to Nursery")
  move_wardrobe(tab, "Nursery")
  for deal in [7, 1] { tab.visit("/?house=cottage&deal={deal}") }
  expect tab.is_visible("Found, and proved") and tab.is_visible("Hints weren’t counted")
  expect cottage_records(tab) == ["Proved with 2 of 5"]
}

// The version before this one kept nothing of a finished deal but its hints.
test "a finished deal that an earlier version left can be played once more, with its hints" {
  set_time_limit(120s)
  (set_aside, hints) = each(("", "No hints"), (`{"deal":1,"runs":[],"hinted_at":[0]}`, "1 hint"))
  playing = `{"house":"cottage","deal":2,"runs":["Hall, west to east"],"hinted_at":[],"set_aside":`
  tab = open_with(save_of("{playing}[{set_aside}]\}"))
  expect_game(tab, "Wren Cottage", 4)
  expect lengths(tab) == ["51 ft"]
  tab.visit("/?house=cottage&deal=1")
  expect_game(tab, "Wren Cottage", 5)
  move_wardrobe(tab, "Parlor")
  tab.click("Play again")
  expect_game(tab, "Wren Cottage", 4)
  expect lengths(tab) == ["51 ft"]
  tab.visit("/?house=cottage&deal=1")
  expect tab.is_visible("The wrong wardrobe") and tab.is_visible(hints)
}

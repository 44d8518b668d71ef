// What one tab saves, and how it goes on when the browser is full.
import test_tabs { css, open_blank_tab, open_tab }
import ./steps {
  cottage_records, drawn_size, glance_at_hint, hints_reported, lengths, measure, move_wardrobe,
  open_with, prove_nursery, saved_text, unsaved_notice,
}

with test_tabs

test "reloading gives no tape back, and no second wardrobe" {
  tab = open_tab("/")
  measure(tab, "Hall", "Hall, west to east")
  tab.reload()
  expect tab.is_visible("4 measurements left") and drawn_size(tab, "Hall").0 == 46.0
  move_wardrobe(tab, "Parlor")
  tab.reload()
  expect tab.is_visible("The wrong wardrobe")
}

// Every version reads what another has written, so this text mustn't change.
const three_games = `{"last_house":"cottage","pages":[{"house":"cottage","deal":7,"runs":["Hall, west to east"],"hinted_at":[1],"is_found":true,"fewest":2,"fewest_unaided":2,"set_aside":[{"deal":1,"runs":["Hall, west to east","Bedroom to Nursery"],"moved":3,"hinted_at":[]},{"deal":2,"runs":["Hall, west to east"],"hinted_at":[]}]}]}`

test "three games in one house are written to the browser as they always were" {
  set_time_limit(120s)
  tab = open_tab("/")
  prove_nursery(tab)
  expect lengths(tab) == ["46 ft", "37 ft"]
  move_wardrobe(tab, "Nursery")
  tab.click("Play again")
  measure(tab, "Hall", "Hall, west to east")
  expect lengths(tab) == ["51 ft"]
  tab.visit("/?house=cottage&deal=7")
  measure(tab, "Hall", "Hall, west to east")
  expect lengths(tab) == ["42 ft"]
  tab.click("Give me a hint")
  expect saved_text(tab) == three_games
}

test "that text opens with its three games, their hints and the records" {
  set_time_limit(120s)
  tab = open_with(three_games)
  expect lengths(tab) == ["42 ft"]
  expect cottage_records(tab) == ["Proved with 2 of 5", "Unaided with 2"]
  tab.visit("/?house=cottage&deal=1")
  expect tab.is_visible("Found, and proved") and tab.is_visible("No hints")
  for length in ["51 ft", "42 ft"] {
    tab.click("Back to your earlier game")
    expect lengths(tab) == [length]
  }

  move_wardrobe(tab, "Parlor")
  expect tab.texts(css(".hint-count")) == ["1 hint"]
}

test "the game goes on when nothing can be saved" {
  tab = open_tab("/")
  tab.set_storage_full(true)
  prove_nursery(tab)
  expect tab.texts(css(".reading")) == ["46", "37"]
}

test "a hint still counts when nothing can be saved" {
  set_time_limit(120s)
  tab = open_tab("/")
  tab.set_storage_full(true)
  glance_at_hint(tab)
  tab.set_storage_full(each(true, false))
  prove_nursery(tab)
  move_wardrobe(tab, "Nursery")
  expect hints_reported(tab) == "1 hint" and cottage_records(tab) == ["Proved with 2 of 5"]
}

test "a link opens its deal when nothing can be saved" {
  tab = open_blank_tab()
  tab.set_storage_full(true)
  tab.visit("/?house=cottage&deal=7")
  measure(tab, "Hall", "Hall, west to east")
  expect lengths(tab) == ["42 ft"]
}

test "a failed save is told of once while saves keep failing, and again after one has worked" {
  set_time_limit(120s)
  tab = open_tab("/")
  moves = [
    ("Parlor", true, true), ("Dairy", true, false), ("Hall", false, false), ("Bedroom", true, true),
  ]
  for (room, is_full, is_told) in moves {
    tab.set_storage_full(is_full)
    measure(tab, room, "{room}, west to east")
    expect tab.is_visible(unsaved_notice) == is_told
    if is_told { tab.click("Dismiss") }
  }
}

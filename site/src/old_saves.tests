// Saves that earlier versions of the page wrote.
import test_tabs { css, role }
import ./steps {
  cottage_records, expect_game, glance_at_hint, hints_reported, lengths, measure, move_wardrobe,
  open_with, prove_nursery, prove_second_deal, save_of, saved_text,
}

with test_tabs

// This is the very text that the first version of the page saved.
test "an earlier version's save opens with the same readings and the same ending" {
  cottage = `{"house":"cottage","deal":1,"runs":["Hall, west to east","Bedroom to Nursery"],"moved":3,"is_found":true,"fewest":2}`
  farm =
    `{"house":"farm","deal":3,"runs":["Parlor to Hall","Dairy, north to south"],"is_found":false}`
  tab = open_with(save_of("{cottage},{farm}", last_house: :farm))
  expect tab.texts(css(".measurements li"))
    == ["Parlor to Hall 62 ft", "Dairy, north to south 16 ft"]
  tab.click("Houses")
  tab.click(css(".house small", text: "Proved with 2 of 5"))
  expect tab.texts(css(".reading")) == ["46", "37"] and tab.is_visible("Found, and proved")
}

test "a game that was begun before hints were counted can't be unaided, but the next can" {
  set_time_limit(120s)
  tab = open_with(
    save_of(`{"house":"cottage","deal":1,"runs":["Hall, west to east"],"is_found":false}`)
  )
  expect tab.is_visible("4 measurements left") and tab.count(role(:alert)) == 0
  if each(true, false) { glance_at_hint(tab) }
  measure(tab, "Nursery", "Bedroom to Nursery")
  move_wardrobe(tab, "Nursery")
  expect tab.is_visible("Found, and proved") and hints_reported(tab) == "Hints weren’t counted"
  expect cottage_records(tab) == ["Proved with 2 of 5"]
  prove_second_deal(tab)
  move_wardrobe(tab, "Parlor")
  expect hints_reported(tab) == "No hints"
}

test "an old save's hints weren't counted if it has a moved wardrobe" {
  tab = open_with(save_of(`{"house":"cottage","deal":1,"runs":[],"moved":0,"is_found":false}`))
  expect hints_reported(tab) == "Hints weren’t counted"
}

test "an old save whose game hasn't begun starts at no hints, and keeps its record" {
  set_time_limit(120s)
  tab = open_with(save_of(`{"house":"cottage","deal":1,"runs":[],"is_found":true,"fewest":1}`))
  prove_nursery(tab)
  move_wardrobe(tab, "Nursery")
  expect hints_reported(tab) == "No hints"
  expect cottage_records(tab) == ["Proved with 1 of 5", "Unaided with 2"]
}

test "a finished game whose hints weren't counted still says so when its deal comes back" {
  set_time_limit(120s)
  tab = open_with(
    save_of(`{"house":"cottage","deal":1,"runs":["Hall, west to east"],"is_found":false}`)
  )
  measure(tab, "Nursery", "Bedroom to Nursery")
  move_wardrobe(tab, "Nursery")
  for deal in [7, 1] { tab.visit("/?house=cottage&deal={deal}") }
  expect tab.is_visible("Found, and proved") and tab.is_visible("Hints weren’t counted")
  expect cottage_records(tab) == ["Proved with 2 of 5"]
}

// The first version that had links kept nothing of a finished deal but its hints.
test "a finished deal that an earlier version left can be played once more, with its hints" {
  set_time_limit(120s)
  (set_aside, hints) = each(("", "No hints"), (`{"deal":1,"runs":[],"hinted_at":[0]}`, "1 hint"))
  playing = `{"house":"cottage","deal":2,"runs":["Hall, west to east"],"hinted_at":[],"set_aside":`
  tab = open_with(save_of("{playing}[{set_aside}]\}"))
  expect_game(tab, "Wren Cottage", 4)
  expect lengths(tab) == ["51 ft"]
  tab.visit("/?house=cottage&deal=1")
  expect_game(tab, "Wren Cottage", 5)
  move_wardrobe(tab, "Parlor")
  tab.click("Play again")
  expect_game(tab, "Wren Cottage", 4)
  expect lengths(tab) == ["51 ft"]
  tab.visit("/?house=cottage&deal=1")
  expect tab.is_visible("The wrong wardrobe") and tab.is_visible(hints)
}

test "a game with no count of hints is written without one, or with null once it's set aside" {
  tab = open_with(save_of(`{"house":"cottage","runs":["Hall, west to east"]}`))
  tab.visit("/?house=farm&deal=2")
  expect saved_text(tab)
    == `{"last_house":"farm","pages":[{"house":"cottage","deal":1,"runs":["Hall, west to east"],"is_found":false,"set_aside":[]},{"house":"farm","deal":2,"runs":[],"is_found":false,"set_aside":[]}]}`
  tab.visit("/?house=cottage&deal=7")
  expect saved_text(tab)
    == `{"last_house":"cottage","pages":[{"house":"farm","deal":2,"runs":[],"is_found":false,"set_aside":[]},{"house":"cottage","deal":7,"runs":[],"hinted_at":[],"is_found":false,"set_aside":[{"deal":1,"runs":["Hall, west to east"],"hinted_at":null}]}]}`
}

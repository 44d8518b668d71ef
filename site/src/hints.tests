// Counting hints, and the unaided record.
import test_tabs { BrowserTab, css, open_tab, role }
import ./steps {
  cottage_records, enter, lengths, measure, move_wardrobe, open_with, prove_nursery, save_elsewhere,
  save_of,
}

with test_tabs

fn glance_at_hint(tab: BrowserTab) {
  tab.click("Give me a hint")
  expect tab.count(css(".hint")) == 1
  tab.click("Cancel")
}

fn hints_reported(tab: BrowserTab) -> Text { tab.texts(css(".report .hint-count")).join("") }

fn prove_second_deal(tab: BrowserTab) {
  tab.click("Play again")
  measure(tab, "Dairy", "Dairy, west to east")
  measure(tab, "Hall", "Hall, west to east")
  measure(tab, "Parlor", "Parlor to Kitchen")
}

test "a hint that's asked for twice is one hint, and the next game can still be unaided" {
  set_time_limit(120s)
  tab = open_tab("/")
  glance_at_hint(tab)
  tab.click("Give me a hint")
  tab.reload()
  prove_nursery(tab)
  move_wardrobe(tab, "Nursery")
  expect hints_reported(tab) == "1 hint" and cottage_records(tab) == ["Proved with 2 of 5"]
  prove_second_deal(tab)
  tab.click("Why? Parlor wardrobe")
  expect lengths(tab) == ["11 ft", "51 ft", "37 ft"]
  move_wardrobe(tab, "Parlor")
  expect hints_reported(tab) == "No hints"
    and tab.texts(css(".proof .lengths b")) == ["51 ft", "37 ft"]
  expect cottage_records(tab) == ["Proved with 2 of 5", "Unaided with 3"]
  tab.click("Play again")
  expect cottage_records(tab) == ["Proved with 2 of 5", "Unaided with 3"]
}

test "hints add up across a change of house and two tabs, and each house has its own" {
  set_time_limit(120s)
  (one, other) = (open_tab("/"), open_tab("/"))
  for tab in [one, other] { glance_at_hint(tab) }
  measure(one, "Hall", "Hall, west to east")
  glance_at_hint(other)
  enter(one, "Tallow Farm")
  move_wardrobe(one, "Dairy")
  expect hints_reported(one) == "No hints"
  enter(one, "Wren Cottage")
  glance_at_hint(one)
  move_wardrobe(one, "Parlor")
  for tab in [one, other] { expect hints_reported(tab) == "2 hints" }
}

test "a game that was begun before hints were counted can't be unaided, but the next can" {
  set_time_limit(120s)
  tab = open_with(
    save_of(`{"house":"cottage","deal":1,"runs":["Hall, west to east"],"is_found":false}`)
  )
  expect tab.is_visible("4 measurements left") and tab.count(role(:alert)) == 0
  if each(true, false) { glance_at_hint(tab) }
  measure(tab, "Nursery", "Bedroom to Nursery")
  move_wardrobe(tab, "Nursery")
  expect tab.is_visible("Found, and proved") and hints_reported(tab) == "Hints weren’t counted"
  expect cottage_records(tab) == ["Proved with 2 of 5"]
  prove_second_deal(tab)
  move_wardrobe(tab, "Parlor")
  expect hints_reported(tab) == "No hints"
}

test "an old save's hints weren't counted if it has a moved wardrobe" {
  tab = open_with(save_of(`{"house":"cottage","deal":1,"runs":[],"moved":0,"is_found":false}`))
  expect hints_reported(tab) == "Hints weren’t counted"
}

test "an old save whose game hasn't begun starts at no hints, and keeps its record" {
  set_time_limit(120s)
  tab = open_with(save_of(`{"house":"cottage","deal":1,"runs":[],"is_found":true,"fewest":1}`))
  prove_nursery(tab)
  move_wardrobe(tab, "Nursery")
  expect hints_reported(tab) == "No hints"
  expect cottage_records(tab) == ["Proved with 1 of 5", "Unaided with 2"]
}

test "a tab that missed another's hint doesn't wipe it out" {
  set_time_limit(120s)
  tab = open_tab("/")
  measure(tab, "Hall", "Hall, west to east")
  hinted = save_of(`{"house":"cottage","runs":["Hall, west to east"],"hinted_at":[1]}`)
  save_elsewhere(tab, hinted, is_heard: false)

  // The first try is dropped, and brings the tab up to date.
  for _ in 0..2 { measure(tab, "Nursery", "Bedroom to Nursery") }
  move_wardrobe(tab, "Nursery")
  expect hints_reported(tab) == "1 hint" and cottage_records(tab) == ["Proved with 2 of 5"]
}

test "a tab shows no hint but one that has been counted, whatever another tab does" {
  tab = open_tab("/")
  is_heard = each(true, false)
  if is_heard { tab.click("Give me a hint") }
  newer = save_of(`{"house":"cottage","deal":2,"runs":["Hall, west to east"],"hinted_at":[]}`)
  save_elsewhere(tab, newer, is_heard: is_heard)
  if not is_heard { tab.click("Give me a hint") }
  expect tab.is_visible("4 measurements left") and tab.count(css(".hint, .hinted")) == 0
  move_wardrobe(tab, "Parlor")
  expect hints_reported(tab) == "No hints"
}

test "a hint still counts when nothing can be saved" {
  set_time_limit(120s)
  tab = open_tab("/")
  tab.set_storage_full(true)
  glance_at_hint(tab)
  tab.set_storage_full(each(true, false))
  prove_nursery(tab)
  move_wardrobe(tab, "Nursery")
  expect hints_reported(tab) == "1 hint" and cottage_records(tab) == ["Proved with 2 of 5"]
}

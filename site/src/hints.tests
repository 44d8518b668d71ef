// Counting hints, and the unaided record.
import test_tabs { css, open_tab }
import ./steps {
  cottage_records, glance_at_hint, hints_reported, lengths, move_wardrobe, prove_nursery,
  prove_second_deal,
}

with test_tabs

test "a hint that's asked for twice is one hint, and the next game can still be unaided" {
  set_time_limit(120s)
  tab = open_tab("/")
  glance_at_hint(tab)
  tab.click("Give me a hint")
  tab.reload()
  prove_nursery(tab)
  move_wardrobe(tab, "Nursery")
  expect hints_reported(tab) == "1 hint" and cottage_records(tab) == ["Proved with 2 of 5"]
  prove_second_deal(tab)
  tab.click("Why? Parlor wardrobe")
  expect lengths(tab) == ["11 ft", "51 ft", "37 ft"]
  move_wardrobe(tab, "Parlor")
  expect hints_reported(tab) == "No hints"
    and tab.texts(css(".proof .lengths b")) == ["51 ft", "37 ft"]
  expect cottage_records(tab) == ["Proved with 2 of 5", "Unaided with 3"]
  tab.click("Play again")
  expect cottage_records(tab) == ["Proved with 2 of 5", "Unaided with 3"]
}

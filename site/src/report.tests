import test_tabs { BrowserTab, css, open_tab, wait }
import ./rules/game_log { GameLog }
import ./steps { cottage_records, expect_in_sight, measure, move_wardrobe, open_saved }

with test_tabs

fn further(tab: BrowserTab) -> List<Text> { tab.texts(css(".further-runs li")) }

fn proof(tab: BrowserTab) -> List<Text> { tab.texts(css(".proof .lengths li")) }

test "a proved game's report says what each measurement ruled out, and which made the proof" {
  set_time_limit(120s)
  tab = open_tab("/")
  measure(tab, "Bedroom", "Bedroom, north to south")
  measure(tab, "Nursery", "Nursery, north to south")
  measure(tab, "Hall", "Hall, west to east")
  measure(tab, "Nursery", "Bedroom to Nursery")
  tab.click("Move the Nursery wardrobe")
  tab.click("Move it")
  expect tab.count(css(".report, .lit, .dimmed")) == 0
  tab.press("escape")
  expect tab.is_visible("Found, and proved") and tab.is_visible("It took you 4 measurements.")
  expect tab.texts(css(".next-step + .report .progress li")) == [
    "Bedroom, north to south 12 ft",
    "Nursery, north to south 15 ft Ruled out the Bedroom wardrobe.",
    "Hall, west to east 46 ft",
    "Bedroom to Nursery 37 ft Ruled out the Parlor wardrobe.",
  ]
  expect further(tab).is_empty() and tab.count(css(".further")) == 0
  expect proof(tab) == ["Hall, west to east 46 ft", "Bedroom to Nursery 37 ft"]
  expect tab.texts(css(".proof .sum strong")) == ["9 ft is missing."]
  expect tab.texts(css(".reading.lit")) == ["46", "37"]
  expect tab.texts(css(".reading.dimmed")) == ["12", "15"]
  expect tab.is_visible("No hints")
  expect cottage_records(tab) == ["Proved with 4 of 5", "Unaided with 4"]
  tab.click("Play again")
  expect tab.count(css(".report, .tape")) == 0
}

test "a measurement that rules out two wardrobes names both" {
  runs: List<Text> = ["Hall, west to east", "Bedroom to Nursery"]
  tab = open_saved(:cottage, GameLog { deal: 1, runs, moved: 0, hinted_at: none })
  expect tab.texts(css(".progress small")) == ["Ruled out the Parlor and Bedroom wardrobes."]
}

const wasted: List<Text> = [
  "Parlor, west to east",
  "Kitchen, north to south",
  "Dairy, west to east",
  "Dairy, north to south",
  "Bedroom to Nursery",
]

test "a hunch's report gives the one run that would have settled it, which isn't taken" {
  set_time_limit(120s)
  tab = open_saved(:cottage, GameLog { deal: 1, runs: wasted })
  move_wardrobe(tab, "Nursery")
  for _ in 0..2 {
    expect tab.is_visible("Found, on a hunch") and tab.is_visible("No wardrobe was ruled out.")
    expect tab.texts(css(".progress b")) == ["15 ft", "15 ft", "12 ft", "15 ft", "37 ft"]
    expect tab.count(css(".progress small")) == 0 and tab.count(css(".measurements li")) == 5
    expect tab.is_visible("1 further run would have settled it")
    expect further(tab) == ["Hall, west to east not taken 46 ft"]
    expect proof(tab) == ["Bedroom to Nursery 37 ft", "Hall, west to east not taken 46 ft"]
    expect tab.texts(css(".reading.lit")) == ["37", "46"]
    expect tab.texts(css(".reading.further")) == ["46"] and tab.count(css(".tape.further")) == 1
    expect cottage_records(tab) == ["Found on a hunch"]
    tab.reload()
  }
}

test "with nothing measured in Great Wyvern, two further runs are the proof" {
  set_time_limit(120s)
  tab = open_saved(:manor, GameLog { deal: 3 })
  move_wardrobe(tab, "Library")
  expect tab.is_visible("The wrong wardrobe") and tab.is_visible("10 measurements left")
  expect further(tab)
    == ["Nursery, north to south not taken 14 ft", "Gallery, north to south not taken 25 ft"]
  expect proof(tab) == further(tab) and tab.texts(css(".reading.lit.further")) == ["14", "25"]
}

// Any set with none to spare would do, and rules/report.tests checks that this is one.
test "where no two runs would have done, the report gives more" {
  set_time_limit(120s)
  tab = open_saved(:rectory, GameLog { deal: 1 })
  move_wardrobe(tab, "Study")
  expect tab.is_visible("Found, on a hunch") and proof(tab) == further(tab)
  expect further(tab) == [
    "Bedroom to Nursery not taken 40 ft",
    "Study, west to east not taken 12 ft",
    "Dining Room, west to east not taken 15 ft",
  ]
}

test "on a phone, even a long proof can be seen with its tapes, though the sketch was zoomed" {
  set_time_limit(120s)
  (width, height) = each((360, 640), (800, 390))
  tab = open_saved(:manor, GameLog { deal: 14 })
  tab.resize(width, height)
  tab.click("Zoom in")
  tab.click("Move the Library wardrobe")
  tab.click("Move it")
  tab.press("escape")
  wait(2s)
  expect proof(tab).size == 9
  below = tab.bounding_box(css(".proof .lengths")).y - tab.bounding_box(css(".notebook")).y
  tab.scroll_by(css(".notebook"), 0.0, below)
  wait(1s)
  expect_in_sight(tab, ".proof .lengths", width, height)
}

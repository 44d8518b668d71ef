import test_tabs { BrowserTab, css, open_tab, wait }
import ./rules/findings { deduce }
import ./rules/game_log { GameLog }
import ./rules/houses { House }
import ./rules/random_play { measured_at_random }
import ./rules/surveyor { survey }
import ./steps {
  drawn_size, expect_in_sight, measure, move_wardrobe, open_saved, open_touch_screen,
}
import ./words

with test_tabs

const bedroom_runs: List<Text> = [
  "Hall, north to south",
  "Bedroom, north to south",
  "Nursery, north to south",
]

const parlor_runs: List<Text> = [
  "Bedroom, north to south",
  "Nursery, north to south",
  "Hall, west to east",
]

fn open_cottage(runs: [Text]) -> BrowserTab { open_saved(:cottage, GameLog { deal: 1, runs }) }

fn listed(tab: BrowserTab) -> List<Text> { tab.texts(css(".why .lengths li")) }

test "Why? lists the measurements behind a line with their sum, and lights their tapes" {
  tab = open_cottage(bedroom_runs)
  expect tab.texts(css(".wardrobes li:has([aria-expanded]) > span")) == ["Bedroom", "3 ft, no room"]
  before = drawn_size(tab, "Hall")
  tab.click("Why? Bedroom wardrobe")
  wait(2s)
  expect listed(tab) == ["Bedroom, north to south 12 ft", "Nursery, north to south 15 ft"]
  expect tab.texts(css(".why .sum strong")) == ["3 ft is missing."]
  expect tab.texts(css(".reading.lit")) == ["12", "15"]
    and tab.texts(css(".reading.dimmed")) == ["9"]
  expect tab.count(css(".tape.dimmed + .tape.lit + .tape.lit")) == 1
  expect drawn_size(tab, "Hall") == before
  tab.press("escape")
  expect tab.count(css(".why, .lit, .dimmed")) == 0 and tab.is_visible("2 measurements left")
}

test "the later of two reasons for a line is the one that's dropped" {
  (parlor, through, nursery) =
    ("Parlor, north to south", "Kitchen to Nursery", "Nursery, north to south")
  is_nursery_first = each(false, true)
  tab = open_cottage(
    if is_nursery_first { [nursery, parlor, through] } else { [parlor, through, nursery] }
  )
  expect tab.texts(css(".is-cleared > span")) == ["Bedroom", "up to 5 ft, no room"]
  tab.click("Why? Bedroom wardrobe")
  expected: List<Text> = if is_nursery_first {
    ["{nursery} 15 ft"]
  } else {
    ["{parlor} 15 ft", "{through} 41 ft"]
  }

  expect listed(tab) == expected and tab.count(css(".why .sum")) == 0
  tab.click("See the notebook’s rules")
  expect tab.is_focused(css("h3", text: "The rules that the notebook uses"))
}

test "a suspect has a Why? too, only one is open at a time, and it isn't a hint" {
  set_time_limit(120s)
  tab = open_cottage(parlor_runs)
  expect tab.texts(css(".wardrobe-depth"))[0] == "up to 26 ft"
  tab.click("Why? Bedroom wardrobe")
  tab.click("Why? Parlor wardrobe")
  expect listed(tab) == ["Hall, west to east 46 ft"]
  expect tab.texts(css("li:has(> [aria-expanded=true]) > .wardrobe-room")) == ["Parlor"]
  move_wardrobe(tab, "Nursery")
  expect tab.count(css(".why, .wardrobes button")) == 0 and tab.is_visible("No hints")
}

test "Why? works by keyboard, and Escape goes back one step at a time" {
  tab = open_cottage(bedroom_runs)
  tab.press_in("Why? Bedroom wardrobe", "enter")
  for key in ["tab", "tab", "enter"] { tab.press(key) }
  expect tab.count(css("dialog.help")) == 1
  tab.press("escape")
  expect listed(tab).size == 2 and tab.is_focused("See the notebook’s rules")
  tab.press("escape")
  expect listed(tab).is_empty() and tab.is_focused("Why? Bedroom wardrobe")
}

test "on a phone, the list and its lit tapes are on the screen together, and so are the rules" {
  set_time_limit(120s)
  (width, height) = each((360, 640), (800, 390))
  tab = open_touch_screen(width, height)
  for room in ["Hall", "Bedroom", "Nursery"] { measure(tab, room, "{room}, north to south") }
  tab.tap("Hall")
  tab.tap("Zoom in")
  tab.tap("Why? Bedroom wardrobe")
  wait(1s)
  expect_in_sight(tab, ".why .lengths", width, height)
  tab.tap("See the notebook’s rules")
  wait(1s)
  (help, heading) = (tab.bounding_box(css(".help")), tab.bounding_box(css(".help h3")))
  expect help.y <= heading.y <= help.y + 40.0
}

test "Why? leaves the zoom alone if its tapes are in the frame" {
  set_time_limit(120s)
  tab = open_cottage(bedroom_runs)
  tab.click("Zoom in")
  tab.focus(css(".zoomable-frame"))
  for key in ["left", "down"] {
    for _ in 0..12 { tab.press(key) }
  }

  wait(1s)
  zoomed = tab.bounding_box(css(".sketch"))
  tab.click("Why? Bedroom wardrobe")
  wait(1s)
  expect_in_sight(tab, ".why .lengths", 1280, 800)
  expect tab.bounding_box(css(".sketch")) == zoomed
}

test "a second Why? with the same tapes brings them back into the frame too" {
  set_time_limit(120s)
  tab = open_cottage(["Hall, west to east", "Bedroom to Nursery"])
  tab.click("Why? Parlor wardrobe")
  tab.click("Zoom in")
  tab.click("Why? Nursery wardrobe")
  wait(1s)
  expect_in_sight(tab, ".why .lengths", 1280, 800)
}

test "no line has a Why? before anything is measured" {
  set_time_limit(120s)
  house = each(House.all)
  expect open_saved(house, GameLog { deal: 1 }).count(css("[aria-expanded]")) == 0
}

test "a Why? that takes all ten of Great Wyvern's measurements still fits a phone" {
  set_time_limit(120s)
  (width, height) = each((360, 640), (800, 390))
  tab = open_saved(
    :manor,
    GameLog { deal: 30 }.recording(survey(House.manor.deal(30))),
    has_touch: true,
  )
  tab.resize(width, height)
  tab.click("Why? Armory wardrobe")
  wait(1s)
  expect listed(tab).size == 10
  expect_in_sight(tab, ".why .lengths", width, height)
}

test "in every house, each Why? lists what's left by crossing out from the last to the first" {
  set_time_limit(120s)
  house = each(House.all)
  played = measured_at_random(house.deal(7), house.allowance, 7)
  sketch = played.sketch()
  tab = open_saved(house, GameLog { deal: 7 }.recording(played))
  lines = tab.texts(css(".wardrobe-depth"))
  expect 0 < tab.count(css("[aria-expanded]")) == lines.count(line => line != "unknown")
  for row, gap in sketch.wardrobes() {
    if lines[row] == "unknown" { continue }
    var left = copy played.readings
    for reading in played.readings.reversed() {
      others = left.filter(other => other != reading)
      if words.line(gap, sketch, deduce(sketch, others)) == lines[row] { left = others }
    }

    tab.click("Why? {sketch.gap_name(gap)}")
    expect listed(tab) == left.map(reading => "{reading.run.title(sketch)} {reading.feet} ft")
    expect tab.texts(css(".reading.lit")) == left.map(reading => "{reading.feet}")
  }
}

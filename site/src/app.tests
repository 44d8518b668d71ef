import test_tabs { css, open_tab, wait }
import ./steps {
  drawn_size, expect_game, is_inside, lengths, measure, open_touch_screen, window_box,
}

with test_tabs

test "the first sketch has the family's proportions, and gives no length away" {
  tab = open_tab("/")
  expect tab.texts(css(".room-name"))
    == ["Parlor", "Kitchen", "Hall", "Dairy", "Bedroom", "Nursery"]
  expect tab.texts(css(".void")) == ["3–5 ft"]
  expect tab.count(css(".inked")) == 0
  expect drawn_size(tab, "Parlor") == drawn_size(tab, "Kitchen")
  expect tab.count(css(".doorway")) == 6
}

test "each wardrobe stands at the middle of its own wall" {
  tab = open_tab("/")
  places = ["Parlor", "Bedroom", "Nursery"].map(room => {
    tab.attribute(css("g:has(> [aria-label='{room} wardrobe'])"), "transform") else ""
  })

  // The map's outer walls are 48 ft apart, and making space for the chimney adds one more.
  expect places == [
    "translate(-240.0 -120.0) rotate(270)",
    "translate(-155.0 175.0) rotate(180)",
    "translate(120.0 120.0) rotate(90)",
  ]
}

test "the sketch stretches to each measurement" {
  tab = open_tab("/")
  measure(tab, "Hall", "Hall, west to east")
  expect tab.texts(css(".room-size[data-room=Hall]")) == ["46 × ?"]
  measure(tab, "Hall", "Hall, north to south")
  measure(tab, "Dairy", "Hall to Dairy")
  expect drawn_size(tab, "Hall") == (46.0, 9.0) and drawn_size(tab, "Dairy").0 == 12.0
  expect tab.texts(css(".room-size[data-room=Dairy]")) == ["12 × ?"]
  expect tab.texts(css(".reading")) == ["46", "9", "59"]
  expect lengths(tab) == ["46 ft", "9 ft", "59 ft"]
  expect tab.is_visible("2 measurements left")

  // The last tape spans the whole house, whose middle is at the origin.
  expect tab.count(css(".tape-face[d^='M-295.0 '][d*='L295.0 ']")) == 1

  // Those are the Hall's four walls and the Dairy's two, and both ends of each tape.
  expect tab.count(css(".inked")) == 4 + 2 + 2 * 3
}

test "a room offers its own walls and its doorways, but no length that's known" {
  tab = open_tab("/")
  measure(tab, "Parlor", "Parlor, north to south")
  tab.click("Kitchen")
  expect tab.texts(css(".choices button")) == [
    "Kitchen, west to east",
    "Kitchen, north to south: known to be 15 ft",
    "Parlor to Kitchen",
    "Kitchen to Hall",
    "Kitchen to Nursery",
  ]
  expect tab.is_disabled("Kitchen, north to south: known to be 15 ft")
  expect tab.count(css(".handle")) == 4
}

test "trying a run out costs nothing, and Escape puts the tape away" {
  tab = open_tab("/")
  tab.press_in("Hall", "enter")
  tab.hover("Hall to Dairy")
  expect tab.count(css(".preview")) == 1 and tab.count(css(".sketch .reading")) == 0

  // The run ends at the two outside walls of a house that's drawn 50 ft wide.
  expect tab.count(css(".end-wall[x='240']")) == 1
  expect tab.count(css(".end-wall[x='-250']")) == tab.count(css(".end-wall")) - 1
  tab.press("escape")
  expect tab.count(css(".preview, .handle")) == 0 and tab.is_visible("5 measurements left")
}

test "nothing can be measured once the tape has run out" {
  tab = open_tab("/")
  for room in ["Parlor", "Kitchen", "Dairy", "Bedroom", "Nursery"] {
    measure(tab, room, "{room}, west to east")
  }

  expect tab.is_visible("The tape has run out") and tab.count(css(".room-button")) == 0
  expect tab.count(css(".gauge .spent")) == 5

  // The Nursery's wardrobe hides more than the Parlor's, which clears the Parlor's.
  expect tab.is_visible("2 wardrobes could still hide the room. Follow your hunch, and move one.")
}

test "a stretch that's interrupted by another measurement ends by honoring both" {
  set_time_limit(120s)
  tab = open_tab("/")
  tab.click("Hall")
  tab.click("Hall, west to east")
  wait(200ms)
  expect 36.0 < drawn_size(tab, "Hall").0 < 46.0
  measure(tab, "Dairy", "Dairy, west to east")
  expect drawn_size(tab, "Hall").0 == 46.0 and drawn_size(tab, "Dairy").0 == 12.0
}

test "with reduced motion, the sketch fits at once" {
  tab = open_tab("/")
  tab.set_reduced_motion(true)
  tab.click("Hall")
  tab.click("Hall, west to east")
  expect drawn_size(tab, "Hall").0 == 46.0
}

test "the help opens and closes" {
  tab = open_tab("/")
  tab.click("How to play")
  expect tab.is_visible("How to find a missing room")
  tab.click("Back to the house")
  expect not tab.is_visible("How to find a missing room")
}

test "no dialog's heading runs into what's below it" {
  set_time_limit(120s)
  tab = open_tab("/")
  opener = each("Move the Parlor wardrobe", "Move it", "How to play", "Houses")
  if opener == "Move it" { tab.click("Move the Parlor wardrobe") }
  tab.click(opener)
  wait(1s)
  heading = tab.bounding_box(css("dialog[open] h2"))
  below = tab.bounding_boxes(css("dialog[open] p, dialog[open] .example, dialog[open] .houses"))
  expect heading.y + heading.height <= below[0].y
}

test "a double click on the sketch is one press" {
  tab = open_tab("/")
  tab.double_click("Hall")
  expect tab.is_visible("From the Hall") and tab.is_visible("5 measurements left")
}

test "holding Enter on a room picks it once" {
  tab = open_tab("/")
  tab.focus("Hall")
  tab.key_down("enter")
  tab.key_repeat("enter")
  tab.key_up("enter")
  expect tab.is_visible("From the Hall")
}

test "holding a key on any control of the sketch does just what one press does" {
  set_time_limit(120s)
  key = each("enter", "space")
  (before, control) = each(
    ("Dairy", "Hall"),
    ("Hall", "Hall"),
    ("Hall", "Pull the tape: Hall to Dairy"),
    ("Hall", "Parlor wardrobe"),
    ("Parlor wardrobe", "Not yet"),
  )
  (pressed, held) = (open_tab("/", browser: "one"), open_tab("/", browser: "other"))
  for tab in [pressed, held] {
    tab.press_in(before, "enter")
    tab.focus(control)
  }

  pressed.press(key)
  expect pressed.screen() != held.screen()
  held.key_down(key)
  for _ in 0..3 { held.key_repeat(key) }
  held.key_up(key)
  expect held.screen() == pressed.screen()
}

test "a game can be played by touch, and fits a phone" {
  tab = open_touch_screen(360, 740)
  tab.tap("Hall")
  tab.tap("Pull the tape: Hall to Dairy")
  expect tab.texts(css(".reading")) == ["59"]
  expect not tab.overflows_horizontally(css("html"))
}

test "the sketch and the notebook share the window, side by side if it's short and wide" {
  set_time_limit(120s)
  (width, height) = each((800, 390), (568, 320), (1100, 420), (360, 640), (360, 560))
  tab = open_tab("/")
  tab.resize(width, height)
  window = window_box(width, height)
  (sketch, notebook) = (tab.bounding_box(css(".sketch")), tab.bounding_box(css(".notebook")))
  expect is_inside(sketch, window) and is_inside(notebook, window) and not sketch.overlaps(notebook)
  expect (sketch.x + sketch.width <= notebook.x) == (width > height)
  expect sketch.height >= 180.0 and notebook.height >= 180.0
}

test "random clicks and reloads break nothing" {
  set_time_limit(120s)
  open_tab("/").run_random_steps(120)
}

test "the first game in README.md goes as it's shown there" {
  set_time_limit(120s)
  tab = open_tab("/")
  expect_game(tab, "Wren Cottage", 5)
  for control in ["Hall", "Hall, west to east", "Nursery", "Bedroom to Nursery"] {
    tab.click(control)
    wait(2s)
  }

  expect lengths(tab) == ["46 ft", "37 ft"]
  expect tab.texts(css(".sum p")) == ["9 ft is missing. It’s behind the Nursery wardrobe."]
  tab.click("Nursery wardrobe")
  tab.click("Move it")
  wait(4s)
  expect tab.is_visible("The birthday present")
  tab.click("See the real plan")
  expect tab.is_visible("Found, and proved") and tab.is_visible("The report")
}

import test_tabs { BoundingBox, BrowserTab, css, wait }
import ./rules/game_log { GameLog }
import ./rules/houses { House }
import ./steps { enter, open_saved, open_touch_screen, window_box }

with test_tabs

fn open_zoomed(house: House, width: Int, height: Int, presses: Int) -> BrowserTab {
  tab = open_saved(house, GameLog { deal: house.first_deal })
  tab.resize(width, height)
  for _ in 0..presses { tab.click("Zoom in") }
  tab.focus(css(".zoomable-frame"))
  tab
}

fn sketch_box(tab: BrowserTab) -> BoundingBox { tab.bounding_box(css(".sketch")) }

fn has_middle_of(frame: BoundingBox, box: BoundingBox) -> Bool {
  frame.x <= box.x + box.width / 2.0 <= frame.x + frame.width
    and frame.y <= box.y + box.height / 2.0 <= frame.y + frame.height
}

fn is_focus_in_frame(tab: BrowserTab) -> Bool {
  has_middle_of(tab.bounding_box(css(".sheet")), tab.bounding_box(css(".sketch :focus")))
}

// Chromium's boxes are rounded to single precision.
fn is_same_zoom(one: BoundingBox, other: BoundingBox) -> Bool {
  (one.width - other.width).abs() < 0.01
}

test "in Great Wyvern, fully zoomed in, Tab shows each room, wardrobe and handle" {
  set_time_limit(120s)
  tab = open_zoomed(:manor, 1280, 800, 2)
  zoomed = sketch_box(tab)
  for _ in 0..16 + 8 {
    tab.press("tab")
    expect is_focus_in_frame(tab) and is_same_zoom(sketch_box(tab), zoomed)
  }

  tab.press_in("Gallery", "enter")
  tab.focus("Armory wardrobe")
  expect tab.count(css(".handle")) == 10
  for _ in 0..10 {
    tab.press("tab")
    expect tab.count(css(".handle:focus")) == 1
    expect is_focus_in_frame(tab) and is_same_zoom(sketch_box(tab), zoomed)
  }

  tab.click("Show all")
  whole = sketch_box(tab)
  tab.focus(css(".zoomable-frame"))
  for _ in 0..16 + 8 + 10 {
    tab.press("tab")
    expect is_focus_in_frame(tab) and sketch_box(tab) == whole
  }
}

// Presses a key that should take the focus to this one of the sketch's controls.
fn expect_shown(tab: BrowserTab, key: Str, control: Int) {
  (frame, before) = (tab.bounding_box(css(".sheet")), sketch_box(tab))
  was = tab.bounding_boxes(css(".sketch [tabindex]"))[control]
  tab.press(key)
  expect is_focus_in_frame(tab) and is_same_zoom(sketch_box(tab), before)
  expect (sketch_box(tab) == before) == has_middle_of(frame, was)
}

test "in any house, window and zoom, Tab moves the sketch just when it has to" {
  set_time_limit(300s)
  house = each(House.all)

  // The sketch fits its frame by its height in the first window, and by its width in the last.
  (width, height) = [(1600, 600), (1280, 800), (360, 640), (900, 1200)][Int(house) / 2]
  tab = open_zoomed(house, width, height, 1 + Int(house) % 2)
  tab.press_in(css(".room-button:nth-child(3 of .room-button)"), "enter")
  tab.focus(css(".zoomable-frame"))
  count = tab.count(css(".sketch [tabindex]"))
  for control in 0..count { expect_shown(tab, "tab", control) }
  for control in reverse 0..count - 1 { expect_shown(tab, "shift+tab", control) }
}

test "a room that gets the focus during a stretch is in the frame when that ends" {
  set_time_limit(120s)
  tab = open_zoomed(:farm, 1280, 800, 1)
  tab.press_in("Hall", "enter")

  // This stretch carries the Dairy out past the top of the frame.
  tab.press_in("Pull the tape: Hall, north to south", "enter")
  tab.press("tab")
  expect tab.is_focused("Dairy") and is_focus_in_frame(tab)
  wait(2s)
  expect is_focus_in_frame(tab)
}

// The page scrolls in the narrower of these.
test "in a short window, the focus is in the window too" {
  set_time_limit(120s)
  width = each(640, 480)
  tab = open_zoomed(:cottage, width, 360, 2)
  window = window_box(width, 360)
  for _ in 0..6 + 3 {
    tab.press("tab")
    expect is_focus_in_frame(tab) and has_middle_of(window, tab.bounding_box(css(":focus")))
  }
}

// Otherwise the next drag would begin with a jump.
test "Tab pans no further than a drag could" {
  set_time_limit(120s)
  tab = open_zoomed(:cottage, 1280, 800, 1)
  tab.press("tab")
  (frame, sketch) = (tab.bounding_box(css(".sheet")), sketch_box(tab))
  expect tab.is_focused("Parlor")
  expect sketch.x.round() == frame.x.round() and sketch.y.round() == frame.y.round()
}

test "a mouse or a finger doesn't move the sketch to the room that it presses" {
  set_time_limit(120s)
  tab = open_touch_screen(1280, 800)
  tab.press_in("Zoom in", "enter")
  before = sketch_box(tab)
  expect not has_middle_of(tab.bounding_box(css(".sheet")), tab.bounding_box("Nursery"))

  // This point is in the Nursery's north half.
  if each(true, false) {
    tab.point_at(css(".sheet"), 500.0, 600.0)
    tab.pointer_down()
    tab.pointer_up()
  } else {
    tab.finger_down(css(".sheet"), 500.0, 600.0)
    tab.finger_up()
  }

  wait(1s)
  expect tab.is_visible("From the Nursery") and sketch_box(tab) == before
}

test "a question that's asked and declined with the mouse doesn't move the sketch" {
  set_time_limit(120s)
  tab = open_zoomed(:cottage, 1280, 800, 1)
  tab.press("tab")

  // The sketch is dragged until only the wardrobe's edge is in the frame.
  wardrobe = tab.bounding_box("Bedroom wardrobe")
  frame = tab.bounding_box(css(".sheet"))
  (x, lift) =
    (wardrobe.x + wardrobe.width / 2.0 - frame.x, wardrobe.y + 20.0 - frame.y - frame.height)
  tab.point_at(css(".sheet"), x, 600.0)
  tab.pointer_down()
  tab.point_at(css(".sheet"), x, 600.0 - lift)
  tab.pointer_up()
  wait(1s)
  before = sketch_box(tab)
  expect not has_middle_of(frame, tab.bounding_box("Bedroom wardrobe"))
  tab.point_at(css(".sheet"), x, frame.height - 5.0)
  tab.pointer_down()
  tab.pointer_up()
  tab.click("Not yet")
  expect tab.is_focused("Bedroom wardrobe") and sketch_box(tab) == before
}

// The browser sends these two events to a control that keeps the focus while its window is left.
test "coming back from another window doesn't move the sketch" {
  set_time_limit(120s)
  tab = open_zoomed(:cottage, 1280, 800, 1)
  tab.point_at(css(".sheet"), 500.0, 600.0)
  tab.pointer_down()
  tab.pointer_up()
  tab.press("escape")
  before = sketch_box(tab)
  expect tab.count(css(".sketch :focus-visible")) == 1 and not is_focus_in_frame(tab)
  for event in ["focusout", "focusin"] { tab.fire_event("Nursery", event) }
  expect sketch_box(tab) == before
  tab.press("shift+tab")
  expect is_focus_in_frame(tab)
}

test "another house opens with all of its sketch showing" {
  set_time_limit(120s)
  tab = open_zoomed(:manor, 1280, 800, 2)
  tab.press("tab")
  enter(tab, "Wren Cottage")
  expect sketch_box(tab).width <= tab.bounding_box(css(".sheet")).width
}

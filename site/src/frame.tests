import test_tabs { BoundingBox, BrowserTab, css }
import ./rules/diary { Notes }
import ./rules/houses { House }
import ./steps { open_saved }

with test_tabs

fn open_zoomed(house: House, width: Int, height: Int, presses: Int) -> BrowserTab {
  tab = open_saved(Notes { house, deal: house.first_deal })
  tab.resize(width, height)
  for _ in 0..presses { tab.click("Zoom in") }
  tab.focus(css(".zoomable-frame"))
  tab
}

fn sketch_box(tab: BrowserTab) -> BoundingBox { tab.bounding_box(css(".sketch")) }

fn has_middle_of(frame: BoundingBox, box: BoundingBox) -> Bool {
  frame.x <= box.x + box.width / 2.0 <= frame.x + frame.width
    and frame.y <= box.y + box.height / 2.0 <= frame.y + frame.height
}

fn is_focus_in_frame(tab: BrowserTab) -> Bool {
  has_middle_of(tab.bounding_box(css(".sheet")), tab.bounding_box(css(".sketch :focus")))
}

// Chromium's boxes are rounded to single precision.
fn is_same_zoom(one: BoundingBox, other: BoundingBox) -> Bool {
  (one.width - other.width).abs() < 0.01
}

test "in Great Wyvern, fully zoomed in, Tab shows each room, wardrobe and handle" {
  set_time_limit(120s)
  tab = open_zoomed(:manor, 1280, 800, 2)
  zoomed = sketch_box(tab)
  for _ in 0..16 + 8 {
    tab.press("tab")
    expect is_focus_in_frame(tab) and is_same_zoom(sketch_box(tab), zoomed)
  }

  tab.press_in("Gallery", "enter")
  tab.focus("Armory wardrobe")
  expect tab.count(css(".handle")) == 10
  for _ in 0..10 {
    tab.press("tab")
    expect tab.count(css(".handle:focus")) == 1
    expect is_focus_in_frame(tab) and is_same_zoom(sketch_box(tab), zoomed)
  }

  tab.click("Show all")
  whole = sketch_box(tab)
  tab.focus(css(".zoomable-frame"))
  for _ in 0..16 + 8 + 10 {
    tab.press("tab")
    expect is_focus_in_frame(tab) and sketch_box(tab) == whole
  }
}

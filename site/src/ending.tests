import test_tabs { BoundingBox, BrowserTab, css, open_tab, wait }
import ./steps { drawn_size, is_inside, measure, move_wardrobe, prove_nursery }

with test_tabs

test "moving the last suspect finds the room, and shows the real plan" {
  tab = open_tab("/")
  prove_nursery(tab)
  expect tab.is_visible("The room has to be behind the Nursery wardrobe. Go and move it.")
  expect tab.texts(css(".tag")) == ["×", "×", "!"]
  move_wardrobe(tab, "Nursery")
  expect tab.is_visible("It took you 2 measurements.")
  expect tab.texts(css(".room-name .room-size"))
    == ["15 × 15", "22 × 15", "46 × 9", "12 × 15", "14 × 12", "22 × 15"]
  expect tab.texts(css(".secret-room .room-size")) == ["8 × 15"]
  expect drawn_size(tab, "Bedroom") == (14.0, 12.0)
  expect tab.count(css(".sketch [role=button], .wardrobes button")) == 0
}

test "a right guess is only a hunch" {
  tab = open_tab("/")
  move_wardrobe(tab, "Nursery")
  expect tab.is_visible("It could have been behind any of 3 wardrobes.")
}

test "a wrong guess says where the room was" {
  tab = open_tab("/")
  move_wardrobe(tab, "Parlor")
  expect tab.is_visible("The room was behind the Nursery wardrobe all along.")
}

test "moving a cleared wardrobe gets a warning, and can be called off" {
  tab = open_tab("/")
  measure(tab, "Bedroom", "Bedroom, north to south")
  measure(tab, "Nursery", "Nursery, north to south")
  tab.click("Move the Bedroom wardrobe")
  expect tab.has_text(css("dialog"), "the room can’t be behind it")
  tab.click("Not yet")
  tab.click("Move the Parlor wardrobe")
  expect tab.has_text(css("dialog"), "It’s one of 2 that could")
  tab.press("escape")
  expect tab.texts(css(".tag")) == ["?", "×", "?"] and tab.count(css(".secret-room")) == 0
}

test "each wardrobe shows what's really behind it" {
  (room, title) = each(
    ("Parlor", "A bricked-up chimney"),
    ("Bedroom", "A forgotten cupboard"),
    ("Nursery", "The birthday present"),
  )
  tab = open_tab("/")
  tab.click("Move the {room} wardrobe")
  tab.click("Move it")
  expect tab.texts(css("dialog h2")) == [title] and tab.count(css(".secret-room")) == 0
  tab.press("escape")
  expect tab.count(css(".secret-room")) == 1
}

// The picture, the title and the button are whole, in the window and in the dialog, and apart.
fn expect_discovery_in_sight(tab: BrowserTab, width: Int, height: Int) {
  window = BoundingBox { x: 0.0, y: 0.0, width: F64(width), height: F64(height) }
  dialog = tab.bounding_box(css(".discovery"))
  (picture, title) = (tab.bounding_box(css(".scene")), tab.bounding_box(css(".discovery h2")))
  button = tab.bounding_box("See the real plan")
  expect is_inside(dialog, window)
  for part in [picture, title, button] { expect is_inside(part, dialog) }
  expect not picture.overlaps(title) and not picture.overlaps(button) and not title.overlaps(button)
}

test "on a phone held sideways, the discovery opens with its picture, title and button in sight" {
  set_time_limit(120s)
  (width, height) = each((800, 390), (667, 375), (568, 320))
  (room, title) = each(("Nursery", "The birthday present"), ("Parlor", "A bricked-up chimney"))
  tab = open_tab("/")
  tab.resize(width, height)
  tab.click("{room} wardrobe")
  tab.click("Move it")
  wait(4s)
  expect tab.texts(css("dialog h2")) == [title]
  expect_discovery_in_sight(tab, width, height)
}

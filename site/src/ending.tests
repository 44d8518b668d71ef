import test_tabs { BrowserTab, css, open_tab, wait }
import ./rules/game_log { GameLog }
import ./rules/houses { House }
import ./steps {
  cottage_records, drawn_size, enter, is_inside, measure, move_wardrobe, open_saved, prove_nursery,
  window_box,
}
import ./stories { Behind }

with test_tabs

test "moving the last suspect finds the room, and shows the real plan" {
  tab = open_tab("/")
  prove_nursery(tab)
  expect tab.is_visible("The room has to be behind the Nursery wardrobe. Go and move it.")
  expect tab.texts(css(".tag")) == ["×", "×", "!"]
  move_wardrobe(tab, "Nursery")
  expect tab.is_visible("It took you 2 measurements.")
  expect tab.texts(css(".room-name .room-size"))
    == ["15 × 15", "22 × 15", "46 × 9", "12 × 15", "14 × 12", "22 × 15"]
  expect tab.texts(css(".secret-room .room-size")) == ["8 × 15"]
  expect drawn_size(tab, "Bedroom") == (14.0, 12.0)
  expect tab.count(css(".sketch [role=button], .wardrobes button")) == 0
}

test "a right guess is only a hunch" {
  tab = open_tab("/")
  move_wardrobe(tab, "Nursery")
  expect tab.is_visible("It could have been behind any of 3 wardrobes.")
}

test "a wrong guess says where the room was" {
  tab = open_tab("/")
  move_wardrobe(tab, "Parlor")
  expect tab.is_visible("The room was behind the Nursery wardrobe all along.")
}

test "moving a cleared wardrobe gets a warning, and can be called off" {
  tab = open_tab("/")
  measure(tab, "Bedroom", "Bedroom, north to south")
  measure(tab, "Nursery", "Nursery, north to south")
  tab.click("Move the Bedroom wardrobe")
  expect tab.has_text(css("dialog"), "the room can’t be behind it")
  tab.click("Not yet")
  tab.click("Move the Parlor wardrobe")
  expect tab.has_text(css("dialog"), "It’s one of 2 that could")
  tab.press("escape")
  expect tab.texts(css(".tag")) == ["?", "×", "?"] and tab.count(css(".secret-room")) == 0
}

test "each wardrobe shows what's really behind it" {
  (room, title) = each(
    ("Parlor", "A bricked-up chimney"),
    ("Bedroom", "A forgotten cupboard"),
    ("Nursery", "The birthday present"),
  )
  tab = open_tab("/")
  tab.click("Move the {room} wardrobe")
  tab.click("Move it")
  expect tab.texts(css("dialog h2")) == [title] and tab.count(css(".secret-room")) == 0
  tab.press("escape")
  expect tab.count(css(".secret-room")) == 1
}

// The picture, the title and the button are whole, in the window and in the dialog, and apart.
fn expect_discovery_in_sight(tab: BrowserTab, width: Int, height: Int) {
  window = window_box(width, height)
  dialog = tab.bounding_box(css(".discovery"))
  (picture, title) = (tab.bounding_box(css(".scene")), tab.bounding_box(css(".discovery h2")))
  button = tab.bounding_box("See the real plan")
  expect is_inside(dialog, window)
  for part in [picture, title, button] { expect is_inside(part, dialog) }
  expect not picture.overlaps(title) and not picture.overlaps(button) and not title.overlaps(button)
}

test "on a phone held sideways, the discovery opens with its picture, title and button in sight" {
  set_time_limit(120s)
  (width, height) = each((800, 390), (667, 375), (568, 320))
  (room, title) = each(("Nursery", "The birthday present"), ("Parlor", "A bricked-up chimney"))
  tab = open_tab("/")
  tab.resize(width, height)
  tab.click("{room} wardrobe")
  tab.click("Move it")
  wait(4s)
  expect tab.texts(css("dialog h2")) == [title]
  expect_discovery_in_sight(tab, width, height)
}

// A deal of this house, and a wardrobe in it that has this behind it.
fn hiding(house: House, wanted: Behind) -> (u32, Text) {
  for deal in 0..100 {
    var played = house.deal(deal)
    wardrobes = played.sketch().wardrobes()
    expect played.move_wardrobe(wardrobes[0])
    real = played.revealed() else panic("a wardrobe was moved")
    gap = wardrobes.first_where(other => stories.behind(real, other) == wanted) else continue
    return (u32(deal), real.sketch.gap_name(gap))
  }

  panic("no deal hides that")
}

const windows = [
  (568, 320), (640, 320), (667, 375), (800, 390), (932, 430), (1280, 320), (568, 480), (1024, 500),
  (1024, 560), (600, 600), (1024, 620), (1280, 800), (360, 640), (320, 568),
]

test "whatever is behind the wardrobe, all of the discovery is in sight, in any window" {
  set_time_limit(120s)
  behind = each(Behind.all)
  house = if behind == :room { each(House.all) } else { House.cottage }
  (deal, wardrobe) = hiding(house, behind)
  tab = open_saved(house, GameLog { deal }, has_touch: true)
  tab.set_reduced_motion(true)
  tab.resize(568, 320)
  tab.click("Move the {wardrobe}")
  tab.click("Move it")
  wait(1s)
  for (width, height) in windows {
    tab.resize(width, height)
    expect_discovery_in_sight(tab, width, height)
    expect is_inside(tab.bounding_box(css(".story p")), tab.bounding_box(css(".discovery")))

    // The picture isn't squashed, or shrunk to a stamp.
    picture = tab.bounding_box(css(".scene"))
    expect picture.width >= 240.0 and (picture.width * 280.0 / 480.0 - picture.height).abs() < 1.0
  }
}

test "in a window that's too small for all of the discovery, its picture keeps a useful size" {
  set_time_limit(120s)
  tab = open_tab("/")
  tab.click("Nursery wardrobe")
  tab.click("Move it")
  wait(4s)
  for (width, height) in [(320, 256), (320, 400), (480, 320)] {
    tab.resize(width, height)
    expect tab.bounding_box(css(".scene")).width >= 240.0
  }
}

test "a miss at a plain wall leaves the house's earlier find in the album" {
  set_time_limit(120s)
  tab = open_tab("/")
  move_wardrobe(tab, "Nursery")
  tab.click("Play again")
  tab.click("Nursery wardrobe")
  tab.click("Move it")
  expect tab.texts(css("dialog h2")) == ["Only a wall"]
  tab.press("escape")
  expect tab.is_visible("The wrong wardrobe")
  expect tab.is_visible("The room was behind the Parlor wardrobe all along.")
  expect cottage_records(tab) == ["Found on a hunch"]
}

test "the last house's ending offers no house to go on to" {
  set_time_limit(120s)
  tab = open_tab("/")
  enter(tab, "Great Wyvern")
  move_wardrobe(tab, "Nursery")
  expect tab.is_visible("Found, on a hunch")
  expect tab.is_visible("It could have been behind any of 8 wardrobes.")
  expect tab.texts(css(".next-step button")) == ["Play again"]
}

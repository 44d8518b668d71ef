// Opening a link, and copying one. A browser that won't copy is in site/test/uncopied_link.py.
import test_tabs { css, open_tab, role, wait }
import ./rules/game_log { GameLog }
import ./rules/houses { House }
import ./steps {
  bad_link_notice, copied_link, cottage_records, enter, expect_game, is_inside, lengths, measure,
  move_wardrobe, open_saved, open_touch_screen, prove_nursery, saved_text, window_box,
}

with test_tabs

const site = "https://page.test"

test "a link opens an ordinary game, whatever else is in the address" {
  set_time_limit(120s)
  tab = open_tab(each("/?house=farm&deal=41", "/?deal=41&from=mail&house=farm&deal=2#top"))
  expect_game(tab, "Tallow Farm", 6)
  expect tab.count(role(:alert)) == 0 and tab.address() == "/"
  expect copied_link(tab) == "{site}/?house=farm&deal=41"
  measure(tab, "Apple Store", "Apple Store, north to south")
  measure(tab, "Nursery", "Nursery, north to south")
  expect lengths(tab) == ["25 ft", "15 ft"]
  move_wardrobe(tab, "Nursery")
  expect tab.is_visible("Found, and proved")
  tab.click("Houses")
  expect tab.texts(css(".house[aria-current] :is(b, small, .unaided)"))
    == ["Tallow Farm", "Proved with 2 of 6", "Unaided with 2"]
}

test "a link keeps the house's records, Play again goes on from it, and it acts once" {
  set_time_limit(120s)
  tab = open_tab("/")
  prove_nursery(tab)
  expect lengths(tab) == ["46 ft", "37 ft"]
  move_wardrobe(tab, "Nursery")
  tab.visit("/?house=cottage&deal=7")
  expect_game(tab, "Wren Cottage", 5)
  measure(tab, "Hall", "Hall, west to east")
  expect lengths(tab) == ["42 ft"]
  expect cottage_records(tab) == ["Proved with 2 of 5", "Unaided with 2"]
  move_wardrobe(tab, "Parlor")
  tab.click("Play again")
  measure(tab, "Hall", "Hall, west to east")
  tab.reload()
  expect_game(tab, "Wren Cottage", 4)
  expect lengths(tab) == ["45 ft"]
}

test "a link to the last deal of one house leaves the others their games" {
  set_time_limit(120s)
  tab = open_tab("/")
  measure(tab, "Hall", "Hall, west to east")
  tab.visit("/?house=manor&deal=4294967295")
  tab.reload()
  expect_game(tab, "Great Wyvern", 10)
  measure(tab, "Gallery", "Gallery, north to south")
  expect lengths(tab) == ["14 ft"]
  enter(tab, "Wren Cottage")
  for _ in 0..2 {
    expect_game(tab, "Wren Cottage", 4)
    expect lengths(tab) == ["46 ft"]
    tab.reload()
  }
}

test "a link with a part that's missing or wrong gets a notice, and leaves the save alone" {
  set_time_limit(120s)
  query = each(
    "house=castle&deal=3",
    "house=farm",
    "deal=3",
    "house=farm&deal=",
    "house=farm&deal=-1",
    "house=farm&deal=2.5",
    "house=farm&deal=4294967296",
    "house=farm&deal=%2B3",
    "house=%FF&deal=%",
    "house",
    "from=mail",
  )
  tab = open_tab("/")
  measure(tab, "Hall", "Hall, west to east")
  saved = saved_text(tab)
  tab.visit("/?{query}")
  expect_game(tab, "Wren Cottage", 4)
  expect tab.is_visible(bad_link_notice) == (query != "from=mail")
  expect saved_text(tab) == saved
}

test "a link to the deal that a house is on gives no tape back, and no second wardrobe" {
  set_time_limit(120s)
  tab = open_tab("/")
  measure(tab, "Hall", "Hall, west to east")
  enter(tab, "Tallow Farm")
  tab.visit("/?house=cottage&deal=1")
  expect_game(tab, "Wren Cottage", 4)
  move_wardrobe(tab, "Parlor")
  tab.visit("/?house=cottage&deal=1")
  expect tab.is_visible("The wrong wardrobe")
}

test "a game that a link set aside goes on where it left off, by its link or by Play again" {
  set_time_limit(120s)
  tab = open_tab("/")
  measure(tab, "Hall", "Hall, west to east")
  tab.visit("/?house=cottage&deal=0")
  expect_game(tab, "Wren Cottage", 5)
  move_wardrobe(tab, "Parlor")
  if each(true, false) { tab.visit("/?house=cottage&deal=1") } else { tab.click("Play again") }
  expect_game(tab, "Wren Cottage", 4)
  expect lengths(tab) == ["46 ft"]
}

type Detour = same_deal | other_deal | ending

test "no link makes a deal unaided once it has had a hint, and none spoils one that hasn't" {
  set_time_limit(120s)
  (detour, is_hinted) = (each(Detour.all), each(true, false))
  tab = open_tab("/")
  if is_hinted { tab.click("Give me a hint") }
  if detour == :other_deal { tab.visit("/?house=cottage&deal=7") }
  tab.visit("/?house=cottage&deal=1")
  prove_nursery(tab)
  move_wardrobe(tab, "Nursery")
  if detour == :ending {
    tab.click("Play again")
    tab.visit("/?house=cottage&deal=1")
  }

  expect tab.texts(css(".hint-count")) == [if is_hinted { "1 hint" } else { "No hints" }]
  expect cottage_records(tab).has("Unaided with 2") == not is_hinted
}

test "the link is the same all through a game, costs nothing, and changes with the deal" {
  set_time_limit(120s)
  tab = open_tab(each("/", "/?from=mail#top"))
  first = "{site}/?house=cottage&deal=1"
  expect not tab.is_visible("Link copied")
  expect copied_link(tab) == first and tab.is_visible("Link copied")
  expect tab.is_visible("5 measurements left") and tab.stored_keys(:local).is_empty()
  tab.click("Give me a hint")
  expect copied_link(tab) == first
  tab.click("Cancel")
  measure(tab, "Hall", "Hall, west to east")
  expect copied_link(tab) == first
  move_wardrobe(tab, "Parlor")
  expect copied_link(tab) == first
  tab.click("Play again")
  expect copied_link(tab) == "{site}/?house=cottage&deal=2"
}

test "a friend who opens the link gets the very same plan, though they were on another deal" {
  set_time_limit(120s)
  house = each(House.all)
  mine = open_saved(house, GameLog { deal: 4_000_000_000 + u32(Int(house)) })
  friend = open_tab("/?house={house.name}&deal=9", browser: "friend")
  friend.visit(copied_link(mine).strip_prefix(site) else panic("it's a link to this site"))
  for tab in [mine, friend] {
    tab.set_reduced_motion(true)
    move_wardrobe(tab, tab.texts(css(".wardrobe-room"))[0])
  }

  sizes = mine.texts(css(".room-size"))
  expect not sizes.is_empty() and not sizes.any(size => size.has('?'))
  expect friend.texts(css(".room-size")) == sizes and friend.screen() == mine.screen()
}

test "on a phone, a link is copied by touch or by keyboard, and the toast covers no button" {
  set_time_limit(120s)
  tab = open_touch_screen(360, 640)
  match each("touch", "enter", "space") {
    "touch" => tab.tap("Copy link")
    key => tab.press_in("Copy link", key)
  }

  wait(1s)
  expect tab.copied() == "{site}/?house=cottage&deal=1" and tab.is_visible("Link copied")
  (toast, phone) = (tab.bounding_box(css(".toast")), window_box(360, 640))
  expect is_inside(toast, phone) and is_inside(tab.bounding_box("Copy link"), phone)
  expect not tab.bounding_boxes(css(".masthead button, main button")).any(it => it.overlaps(toast))
  expect not tab.overflows_horizontally(css("html"))
}

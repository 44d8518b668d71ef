// Going from deal to deal in one house, by "Play again" and "Back to your earlier game".
import random
import test_tabs { BrowserTab, css, open_tab, wait }
import ./rules/game_log { GameLog }
import ./steps {
  copied_link, cottage_records, drawn_size, enter, expect_game, finish_quickly, is_inside, lengths,
  measure, measure_quickly, move_wardrobe, open_saved, prove_nursery, window_box,
}

with test_tabs

test "playing again starts from the very same sketch, of a different plan" {
  tab = open_tab("/")
  rooms = ["Parlor", "Kitchen", "Hall", "Dairy", "Bedroom", "Nursery"]
  first = rooms.map(room => drawn_size(tab, room))
  move_wardrobe(tab, "Parlor")
  tab.click("Play again")
  wait(2s)
  expect rooms.map(room => drawn_size(tab, room)) == first
  prove_nursery(tab)
  expect tab.texts(css(".reading")) == ["51", "51"]
  expect tab.texts(css(".is-cleared span")) == ["Nursery", "plain wall, no room"]
}

test "a finished deal's link shows its ending and its report, with nothing left to play" {
  set_time_limit(120s)
  tab = open_tab("/")
  measure(tab, "Hall", "Hall, west to east")
  move_wardrobe(tab, "Parlor")
  ending = tab.screen()
  tab.click("Play again")
  tab.visit("/?house=cottage&deal=1")
  for _ in 0..2 {
    expect tab.is_visible("The wrong wardrobe") and tab.is_visible("No hints")
    expect tab.texts(css(".further-runs li")) == ["Bedroom to Nursery not taken 37 ft"]
    expect tab.screen() == ending
    expect tab.count(css(".sketch [role=button], .wardrobes button")) == 0
    expect cottage_records(tab) == ["Still missing"]
    tab.reload()
  }

  tab.click("Play again")
  expect_game(tab, "Wren Cottage", 5)
  measure(tab, "Hall", "Hall, west to east")
  expect lengths(tab) == ["51 ft"]
}

test "Play again passes over each finished deal, and goes on from the last to the first" {
  set_time_limit(120s)
  tab = open_tab("/")
  for deal in [0, 4_294_967_295] {
    move_wardrobe(tab, "Parlor")
    tab.visit("/?house=cottage&deal={deal}")
  }

  move_wardrobe(tab, "Parlor")
  tab.click("Play again")
  expect_game(tab, "Wren Cottage", 5)
  measure(tab, "Hall", "Hall, west to east")
  expect lengths(tab) == ["51 ft"]
}

const back = "Back to your earlier game"

test "the way back takes each measured game in turn, until the others are finished" {
  set_time_limit(120s)
  tab = open_tab("/")
  measure(tab, "Hall", "Hall, west to east")
  tab.click("Give me a hint")
  expect not tab.is_visible(back)
  tab.visit("/?house=cottage&deal=7")
  measure(tab, "Hall", "Hall, west to east")
  tab.visit("/?house=cottage&deal=8")
  tab.reload()
  for length in ["46 ft", "42 ft", "46 ft"] {
    tab.click(back)
    expect_game(tab, "Wren Cottage", 4)
    expect lengths(tab) == [length] and tab.is_focused(back)
  }

  measure(tab, "Nursery", "Bedroom to Nursery")
  move_wardrobe(tab, "Nursery")
  expect tab.texts(css(".hint-count")) == ["1 hint"]
  tab.click(back)
  expect lengths(tab) == ["42 ft"] and not tab.is_visible(back)
}

const earlier = GameLog { deal: 1, runs: ["Hall, west to east"] }

test "the way back is for the house on the screen, and puts away a picked room as a link would" {
  tab = open_saved(:cottage, GameLog { deal: 7 }, set_aside: [earlier])
  enter(tab, "Tallow Farm")
  expect not tab.is_visible(back)
  enter(tab, "Wren Cottage")
  tab.click("Dairy")
  tab.click(back)
  expect lengths(tab) == ["46 ft"] and tab.count(css(".handle")) == 0
}

test "on a phone, the way back is in sight during a game and after it, and takes any press" {
  set_time_limit(120s)
  (moved, press) = (each(none, some(0)), each("mouse", "touch", "enter", "space"))
  game = GameLog { deal: 7, moved, hinted_at: none }
  tab = open_saved(:cottage, game, set_aside: [earlier], has_touch: true)
  tab.resize(360, 640)
  button = tab.bounding_box(back)
  expect is_inside(button, tab.bounding_box(css(".notebook")))
  expect is_inside(button, window_box(360, 640))
  expect not tab.overflows_horizontally(css("html"))
  match press {
    "mouse" => tab.click(back)
    "touch" => tab.tap(back)
    key => tab.press_in(back, key)
  }

  expect lengths(tab) == ["46 ft"]
}

fn deal_on_screen(tab: BrowserTab) -> Int {
  copied_link(tab).cut_last('=').1?.to_int() else panic("a link ends with its deal")
}

test "after any links and moves, the way back leads to every unfinished game with a measurement" {
  set_time_limit(120s)
  var rng = random.new(each(0..6))
  var measured = Set<Int>(), finished = Set<Int>()

  // The other unfinished games with a measurement, from the one that was left longest ago.
  var deal = 1, waiting = List<Int>()
  tab = open_tab("/")
  for _ in 0..12 {
    var next = rng.below(5)
    if not finished.has(deal) {
      if rng.below(3) == 0 and not measured.has(deal) { tab.click("Give me a hint") }
      tab.press("escape")
      if rng.below(3) > 0 and measured.add(deal) {
        measure_quickly(tab, "Hall", "Hall, west to east")
      }

      if rng.below(5) == 0 and finished.add(deal) { finish_quickly(tab) }
    }

    if finished.has(deal) and rng.below(2) == 0 {
      tab.click("Play again")
      next = deal
      while finished.has(next) { next += 1 }
    } else {
      tab.visit("/?house=cottage&deal={next}")
    }

    if measured.has(deal) and not finished.has(deal) { waiting.push(deal) }
    waiting.retain(other => other != next)
    deal = next
    expect tab.is_visible(back) == not waiting.is_empty()
  }

  for expected in waiting {
    tab.click(back)
    expect deal_on_screen(tab) == expected and tab.is_visible("4 measurements left")
  }
}

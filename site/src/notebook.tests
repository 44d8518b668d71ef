import random
import test_tabs { css, open_tab, wait }
import ./rules/game_log { GameLog }
import ./rules/houses { House }
import ./rules/surveyor { advise }
import ./rules/tape { all_runs }
import ./steps { measure, open_saved }

with test_tabs

test "a hint says what it's for, and costs no tape" {
  tab = open_tab("/")
  tab.click("Give me a hint")
  expect tab.texts(css(".hint")) == [
    "Try “Bedroom, north to south”. With 1 more after it, that would test the Bedroom wardrobe.",
  ]
  tab.click("Cancel")
  expect tab.is_visible("5 measurements left") and tab.count(css(".hinted")) == 0
}

test "a hint doesn't count on more tape than is left" {
  set_time_limit(120s)
  tab = open_tab("/")
  measure(tab, "Dairy", "Dairy, north to south")
  measure(tab, "Bedroom", "Bedroom, north to south")
  measure(tab, "Kitchen", "Kitchen to Nursery")
  measure(tab, "Kitchen", "Kitchen to Hall")
  tab.click("Give me a hint")
  expect tab.is_visible("1 measurement left")
  expect tab.texts(css(".hint")) == [
    "Testing the Nursery wardrobe would take 2 measurements, and you have only 1. “Bedroom to Nursery” would be the first, but you may have to follow a hunch.",
  ]
}

// A game that's down to its last measurement, by a mix of hints and whims, and whose hint takes so
// many.
fn late_game(house: House, hint_takes: Int) -> GameLog {
  var rng = random.new(1)
  for deal in 0..200 {
    var played = house.deal(deal)
    while advise(played.sketch(), played.findings()) is some(advice) {
      if played.measurements_left() == 1 {
        if advice.count == hint_takes { return GameLog { deal: u32(deal) }.recording(played) }
        break
      }

      whim = rng.choice(all_runs(played.sketch())) else panic("a house has runs")
      expect played.measure(if rng.chance(0.5) { advice.run } else { whim })
    }
  }

  panic("no such game turned up")
}

test "in every house, a hint promises a test just when the tape can finish it" {
  set_time_limit(120s)
  (house, count) = (each(House.all), each(1, 2))
  tab = open_saved(house, late_game(house, count))
  tab.click("Give me a hint")
  expect tab.has_text(css(".hint"), "would test") == (count == 1)
  expect tab.has_text(css(".hint"), "you have only 1.") == (count == 2)
}

test "following the hints proves where the room is, in every house" {
  set_time_limit(120s)
  tab = open_tab("/")
  for house in House.all {
    while tab.is_visible("Give me a hint") {
      tab.click("Give me a hint")
      tab.click(css("button.hinted"))
    }

    tab.click(css(".is-certain button.primary"))
    tab.click("Move it")
    tab.press("escape")
    expect tab.is_visible("Found, and proved")
    if house.next() is some(next) { tab.click("On to {next.title}") }
  }
}

test "picking a room brings its choices into sight on a phone" {
  tab = open_tab("/")
  tab.resize(390, 760)
  tab.scroll_by(css(".notebook"), 0.0, 400.0)
  tab.click("Hall")
  wait(1s)
  expect tab.bounding_box(css(".notebook")).y < tab.bounding_box("Cancel").y < 760.0
}

test "a hint that finishes a sum leads to a question that says the room has to be there" {
  tab = open_tab("/")
  measure(tab, "Hall", "Hall, west to east")
  tab.click("Give me a hint")
  expect tab.texts(css(".hint"))
    == ["Try “Bedroom to Nursery”. It would test the Nursery wardrobe."]
  tab.click("Bedroom to Nursery")
  wait(2s)
  tab.click("Nursery wardrobe")
  expect tab.texts(css("dialog h2")) == ["Move the Nursery wardrobe?"]
  expect tab.texts(css("dialog p"))
    == ["By your measurements, the room has to be behind it. You only get to move one."]
}

// Saving again after the browser has been full.
import random
import test_tabs { BrowserTab, css, open_tab }
import ./rules/houses { House }
import ./steps {
  cottage_records, enter, expect_game, lengths, measure, measure_quickly, move_wardrobe, open_with,
  prove_nursery, save_elsewhere, save_of, saved_diary, saved_text,
}

with test_tabs

const notice = "Your changes couldn't be saved on this device."

test "a tab whose save failed saves it all once there's room, though another has saved meanwhile" {
  set_time_limit(120s)
  tab = open_tab("/")
  measure(tab, "Hall", "Hall, west to east")
  tab.set_storage_full(true)
  measure(tab, "Dairy", "Dairy, west to east")
  expect tab.is_visible(notice)
  tab.set_storage_full(false)
  tab.click("Dismiss")
  other = open_tab("/?house=farm&deal=41")
  measure(other, "Apple Store", "Apple Store, north to south")
  other.close()
  measure(tab, "Nursery", "Bedroom to Nursery")
  move_wardrobe(tab, "Nursery")
  expect not tab.is_visible(notice)
  tab.reload()
  expect tab.texts(css("h2")) == ["Wren Cottage"] and tab.is_visible("Found, and proved")
  expect lengths(tab) == ["46 ft", "12 ft", "37 ft"]
  expect cottage_records(tab) == ["Proved with 3 of 5", "Unaided with 3"]
  enter(tab, "Tallow Farm")
  expect_game(tab, "Tallow Farm", 5)
  expect lengths(tab) == ["25 ft"]
}

// The Hall's measurement is saved, and what `play` then does isn't. After that there's room.
fn open_with_unsaved(play: fn(BrowserTab)) -> BrowserTab {
  tab = open_tab("/")
  measure(tab, "Hall", "Hall, west to east")
  tab.set_storage_full(true)
  play(tab)
  tab.set_storage_full(false)
  tab
}

test "another tab's game wins over an unsaved one in the same deal, whether or not that's heard" {
  set_time_limit(120s)
  tab = open_with_unsaved(it => measure(it, "Dairy", "Dairy, west to east"))
  is_heard = each(true, false)
  newer = save_of(`{"house":"cottage","runs":["Hall, west to east","Hall, north to south"]}`)
  save_elsewhere(tab, newer, is_heard: is_heard)
  measure(tab, "Nursery", "Bedroom to Nursery")
  for _ in 0..2 {
    expect lengths(tab).join(", ") == if is_heard { "46 ft, 9 ft, 37 ft" } else { "46 ft, 9 ft" }
    tab.reload()
  }
}

test "an unsaved hint is put away when another tab's game wins, and still counts" {
  set_time_limit(120s)
  tab = open_with_unsaved(it => {
    measure(it, "Dairy", "Dairy, west to east")
    it.click("Give me a hint")
  })

  expect tab.count(css(".hint")) == 1
  measure(open_tab("/"), "Nursery", "Bedroom to Nursery")
  expect tab.count(css(".hint")) == 0 and lengths(tab) == ["46 ft", "37 ft"]
  move_wardrobe(tab, "Nursery")
  tab.reload()
  expect tab.is_visible("1 hint") and cottage_records(tab) == ["Proved with 2 of 5"]
}

test "a look behind a wardrobe ends when another tab's game wins over that unsaved move" {
  set_time_limit(120s)
  tab = open_with_unsaved(it => {
    it.click("Parlor wardrobe")
    it.click("Move it")
  })

  expect tab.count(css(".discovery")) == 1
  move_wardrobe(open_tab("/"), "Nursery")
  expect tab.count(css(".discovery")) == 0 and tab.is_visible("Found, on a hunch")
}

test "another tab's link to the same house loses no unsaved ending, record or game" {
  set_time_limit(120s)
  tab = open_with_unsaved(it => {
    measure(it, "Nursery", "Bedroom to Nursery")
    move_wardrobe(it, "Nursery")
    it.click("Play again")
    measure(it, "Hall", "Hall, west to east")
  })

  measure(open_tab("/?house=cottage&deal=7"), "Hall", "Hall, west to east")
  expect lengths(tab) == ["42 ft"]
  tab.click("Back to your earlier game")
  tab.reload()
  expect lengths(tab) == ["51 ft"]
  tab.visit("/?house=cottage&deal=1")
  expect tab.is_visible("Found, and proved")
  expect cottage_records(tab) == ["Proved with 2 of 5", "Unaided with 2"]
  tab.click("Back to your earlier game")
  expect lengths(tab) == ["42 ft"]
}

test "unsaved moves are still saved if room was made by erasing the save, or it was spoiled" {
  set_time_limit(120s)
  tab = open_with_unsaved(it => measure(it, "Dairy", "Dairy, west to east"))
  save_elsewhere(tab, each(none, some("[")))
  if each(true, false) { open_tab("/?house=farm&deal=41").close() }
  measure(tab, "Nursery", "Bedroom to Nursery")
  tab.reload()
  expect lengths(tab) == ["46 ft", "12 ft", "37 ft"]
}

test "a failed save is told of once while saves keep failing, and again after one has worked" {
  set_time_limit(120s)
  tab = open_tab("/")
  moves = [
    ("Parlor", true, true), ("Dairy", true, false), ("Hall", false, false), ("Bedroom", true, true),
  ]
  for (room, is_full, is_told) in moves {
    tab.set_storage_full(is_full)
    measure(tab, room, "{room}, west to east")
    expect tab.is_visible(notice) == is_told
    if is_told { tab.click("Dismiss") }
  }
}

// No run here makes another's length known.
table runs_in(house: House) -> List<Text> {
  :cottage => ["Hall, west to east", "Hall, north to south", "Dairy, west to east", "Parlor, west to east"]
  else     => ["Hall, west to east", "Hall, north to south", "Dairy, north to south", "Dairy, west to east"]
}

data Player { house: House = House.cottage, unsaved: Map<House, List<Text>> = Map() }

test "however two tabs play while the browser fills and empties, a move with room saves all it shows" {
  set_time_limit(120s)
  var rng = random.new(each(0..6))
  var saved = Map<House, List<Text>>(), players = [Player {}, Player {}]
  tabs = [open_tab("/"), open_tab("/")]
  for _ in 0..14 {
    (turn, is_full) = (rng.below(2), rng.below(2) == 0)
    for tab in tabs { tab.set_storage_full(is_full) }
    house = players[turn].house
    shown = players[turn].unsaved.get(house) else saved.get(house) else []
    if rng.choice(runs_in(house).filter(run => not shown.has(run))) is some(run)
        and rng.below(3) > 0 {
      measure_quickly(tabs[turn], run.cut(',').0, run)
      players[turn].unsaved[house] = shown + [run]
    } else {
      players[turn].house = if house == :cottage { :farm } else { :cottage }
      enter(tabs[turn], players[turn].house.title)
    }

    if not is_full {
      for played, runs in replace(edit players[turn].unsaved, Map()) {
        saved[played] = runs
        _ = players[1 - turn].unsaved.swap_remove(played)
      }
    }

    stored = saved_diary(tabs[turn])
    expect is_full or stored.last_house == players[turn].house
    for any_house in House.all {
      expect stored.notes(any_house).runs == (saved.get(any_house) else [])
    }

    for index, player in players {
      expect tabs[index].texts(css(".measurements span"))
        == (player.unsaved.get(player.house) else saved.get(player.house) else [])
    }
  }
}

// Every version reads what another has written, so this text mustn't change.
const three_games = `{"last_house":"cottage","pages":[{"house":"cottage","deal":7,"runs":["Hall, west to east"],"hinted_at":[1],"is_found":true,"fewest":2,"fewest_unaided":2,"set_aside":[{"deal":1,"runs":["Hall, west to east","Bedroom to Nursery"],"moved":3,"hinted_at":[]},{"deal":2,"runs":["Hall, west to east"],"hinted_at":[]}]}]}`

test "three games in one house are written to the browser as they always were" {
  set_time_limit(120s)
  tab = open_tab("/")
  prove_nursery(tab)
  expect lengths(tab) == ["46 ft", "37 ft"]
  move_wardrobe(tab, "Nursery")
  tab.click("Play again")
  measure(tab, "Hall", "Hall, west to east")
  expect lengths(tab) == ["51 ft"]
  tab.visit("/?house=cottage&deal=7")
  measure(tab, "Hall", "Hall, west to east")
  expect lengths(tab) == ["42 ft"]
  tab.click("Give me a hint")
  expect saved_text(tab) == three_games
}

test "that text opens with its three games, their hints and the records" {
  set_time_limit(120s)
  tab = open_with(three_games)
  expect lengths(tab) == ["42 ft"]
  expect cottage_records(tab) == ["Proved with 2 of 5", "Unaided with 2"]
  tab.visit("/?house=cottage&deal=1")
  expect tab.is_visible("Found, and proved") and tab.is_visible("No hints")
  for length in ["51 ft", "42 ft"] {
    tab.click("Back to your earlier game")
    expect lengths(tab) == [length]
  }

  move_wardrobe(tab, "Parlor")
  expect tab.texts(css(".hint-count")) == ["1 hint"]
}

test "a game with no count of hints is written without one, or with null once it's set aside" {
  tab = open_with(save_of(`{"house":"cottage","runs":["Hall, west to east"]}`))
  tab.visit("/?house=farm&deal=2")
  expect saved_text(tab)
    == `{"last_house":"farm","pages":[{"house":"cottage","deal":1,"runs":["Hall, west to east"],"is_found":false,"set_aside":[]},{"house":"farm","deal":2,"runs":[],"is_found":false,"set_aside":[]}]}`
  tab.visit("/?house=cottage&deal=7")
  expect saved_text(tab)
    == `{"last_house":"cottage","pages":[{"house":"farm","deal":2,"runs":[],"is_found":false,"set_aside":[]},{"house":"cottage","deal":7,"runs":[],"hinted_at":[],"is_found":false,"set_aside":[{"deal":1,"runs":["Hall, west to east"],"hinted_at":null}]}]}`
}

test "an unsaved ending gives way to another tab's measurement, and its records stay" {
  set_time_limit(120s)
  tab = open_with_unsaved(it => {
    measure(it, "Nursery", "Bedroom to Nursery")
    move_wardrobe(it, "Nursery")
  })

  expect tab.is_visible("Found, and proved")
  measure(open_tab("/"), "Dairy", "Dairy, west to east")
  expect_game(tab, "Wren Cottage", 3)
  expect lengths(tab) == ["46 ft", "12 ft"] and not tab.is_visible("Found, and proved")
  measure(tab, "Hall", "Hall, north to south")
  tab.reload()
  expect_game(tab, "Wren Cottage", 2)
  expect lengths(tab) == ["46 ft", "12 ft", "9 ft"]
  expect cottage_records(tab) == ["Proved with 2 of 5", "Unaided with 2"]
}

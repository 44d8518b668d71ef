// Every test in which two tabs share one browser's save belongs here, whatever else it's about.
import random
import test_tabs { BrowserTab, css, open_tab, wait }
import ./rules/game_log { GameLog }
import ./rules/houses { House }
import ./steps {
  cottage_records, enter, expect_game, finish_quickly, fresh_start_notice, glance_at_hint,
  hints_reported, lengths, measure, measure_quickly, move_wardrobe, open_saved, open_with,
  save_elsewhere, save_of, saved_diary, unsaved_notice,
}

with test_tabs

// While both tabs hear of each save.

test "two tabs share one tape" {
  (one, other) = (open_tab("/"), open_tab("/"))
  other.click("Nursery")
  measure(one, "Hall", "Hall, west to east")
  other.click("Bedroom to Nursery")
  wait(2s)
  for tab in [one, other] { expect tab.texts(css(".reading")) == ["46", "37"] }
}

test "a question that was left open doesn't move a wardrobe in another tab's new game" {
  (one, other) = (open_tab("/"), open_tab("/"))
  other.click("Move the Nursery wardrobe")
  move_wardrobe(one, "Parlor")
  one.click("Play again")
  wait(1s)
  other.click("Move it")
  expect other.texts(css(".tag")) == ["?", "?", "?"]
}

test "a tab with a room picked shows the ending when another tab moves a wardrobe" {
  (one, other) = (open_tab("/"), open_tab("/"))
  other.click("Hall")
  move_wardrobe(one, "Parlor")
  expect other.is_visible("The wrong wardrobe")
}

test "a hint is put away when another tab has followed it" {
  (one, other) = (open_tab("/"), open_tab("/"))
  other.click("Give me a hint")
  measure(one, "Bedroom", "Bedroom, north to south")
  expect other.is_visible("Pick a room to measure from")
}

test "a look behind one game's wardrobe doesn't come back in another tab's next game" {
  (one, other) = (open_tab("/"), open_tab("/"))
  other.click("Move the Parlor wardrobe")
  other.click("Move it")
  one.click("Play again")
  move_wardrobe(one, "Parlor")
  expect other.count(css("dialog[open]")) == 0
}

test "a link in one tab moves another on, and that one's open question moves no wardrobe" {
  other = open_tab("/")
  other.click("Move the Nursery wardrobe")
  one = open_tab("/?house=cottage&deal=7")
  other.click("Move it")
  measure(other, "Hall", "Hall, west to east")
  for tab in [one, other] { expect lengths(tab) == ["42 ft"] }
}

test "a look behind a wardrobe doesn't come back when a link comes back to its deal" {
  set_time_limit(120s)
  other = open_tab("/")
  other.click("Move the Parlor wardrobe")
  other.click("Move it")
  one = open_tab("/?house=cottage&deal=7")
  one.visit("/?house=cottage&deal=1")
  expect other.count(css("dialog[open]")) == 0 and other.is_visible("The wrong wardrobe")
}

type Pause = on_room | on_preview | on_hint | on_discovery
type Move = measure_hinted | use_up_tape | move_wardrobe | play_again

test "wherever a tab has paused and whatever another does, it offers only what can be done" {
  set_time_limit(120s)
  (pause, move) = (each(Pause.all), each(Move.all))
  (one, other) = (open_tab("/"), open_tab("/"))
  match pause {
    :on_room => other.click("Hall")
    :on_preview => {
      other.click("Bedroom")
      other.focus("Bedroom, north to south")
    }
    :on_hint => other.click("Give me a hint")
    :on_discovery => {
      other.click("Move the Parlor wardrobe")
      other.click("Move it")
      one.click("Play again")
    }
  }

  rooms: List<Str> = match move {
    :measure_hinted => ["Bedroom"]
    :use_up_tape => ["Parlor", "Hall", "Dairy", "Bedroom", "Nursery"]
    else => []
  }

  for room in rooms {
    one.click(room)
    one.click("{room}, north to south")
  }

  if rooms.is_empty() {
    one.click("Move the Parlor wardrobe")
    one.click("Move it")
    one.press("escape")
  }

  if move == :play_again { one.click("Play again") }
  wait(100ms)
  expect other.count(css("dialog[open], .preview")) == 0
  expect other.count(css(".hint")) == other.count(css("button.hinted"))
  if move is :use_up_tape | :move_wardrobe {
    expect other.texts(css(".next-step")) == one.texts(css(".next-step"))
    expect other.count(css(".handle")) == 0
  }
}

type Closer = second_press | room | hint | house | other_measures | other_moves | other_deals

test "a second press, a room, or a change of game or measurements closes Why?" {
  set_time_limit(120s)
  runs: List<Text> = ["Hall, north to south", "Bedroom, north to south", "Nursery, north to south"]
  tab = open_saved(:cottage, GameLog { deal: 1, runs })
  other = open_tab("/")
  tab.click("Why? Bedroom wardrobe")

  // None of these is such a change.
  other.click("Give me a hint")
  other.click("Cancel")
  tab.click("Move the Parlor wardrobe")
  tab.click("Not yet")
  expect tab.count(css(".why .lengths li")) == 2

  match each(Closer.all) {
    :second_press => tab.click("Why? Bedroom wardrobe")
    :room => tab.click("Hall")
    :hint => tab.click("Give me a hint")
    :house => enter(tab, "Tallow Farm")
    :other_measures => measure(other, "Dairy", "Dairy, west to east")
    :other_moves => move_wardrobe(other, "Parlor")
    :other_deals => {
      newer = `{"house":"cottage","deal":2,"runs":["Hall, north to south","Bedroom, north to south","Nursery, north to south"]}`
      save_elsewhere(tab, save_of(newer))
    }
  }

  expect tab.count(css(".why")) == 0
  expect tab.count(css(".lit, .dimmed")) == 0 or tab.is_visible("The wrong wardrobe")
}

test "hints add up across a change of house and two tabs, and each house has its own" {
  set_time_limit(120s)
  (one, other) = (open_tab("/"), open_tab("/"))
  for tab in [one, other] { glance_at_hint(tab) }
  measure(one, "Hall", "Hall, west to east")
  glance_at_hint(other)
  enter(one, "Tallow Farm")
  move_wardrobe(one, "Dairy")
  expect hints_reported(one) == "No hints"
  enter(one, "Wren Cottage")
  glance_at_hint(one)
  move_wardrobe(one, "Parlor")
  for tab in [one, other] { expect hints_reported(tab) == "2 hints" }
}

test "the fresh start's notice stays until a move or a hint is saved, and then goes in every tab" {
  set_time_limit(120s)
  (tab, other) = (open_with("\{"), open_tab("/"))
  for control in ["Hall", "Cancel", "Parlor wardrobe", "Not yet"] {
    tab.click(control)
    expect tab.is_visible(fresh_start_notice) and other.is_visible(fresh_start_notice)
  }

  match each("measure", "hint", "move") {
    "measure" => measure(tab, "Hall", "Hall to Dairy")
    "hint" => tab.click("Give me a hint")
    else => move_wardrobe(tab, "Parlor")
  }

  expect not tab.is_visible(fresh_start_notice) and not other.is_visible(fresh_start_notice)
}

// When one tab has missed what the other saved.

test "a tab that missed another's measurement doesn't give that tape back" {
  tab = open_tab("/")
  save_elsewhere(tab, save_of(`{"house":"cottage","runs":["Hall, west to east"]}`), is_heard: false)
  measure(tab, "Nursery", "Bedroom to Nursery")
  tab.reload()
  expect tab.texts(css(".reading")) == ["46"]
}

test "a tab that missed the ending can't measure, or move a second wardrobe" {
  tab = open_tab("/")
  save_elsewhere(tab, save_of(`{"house":"cottage","moved":0}`), is_heard: false)
  if each(true, false) {
    measure(tab, "Hall", "Hall, west to east")
  } else {
    tab.click("Move the Nursery wardrobe")
    tab.click("Move it")
  }

  expect tab.is_visible("The wrong wardrobe") and tab.count(css("dialog[open]")) == 0
  tab.reload()
  expect tab.is_visible("The wrong wardrobe") and tab.count(css(".reading:not(.further)")) == 0
}

test "a tab that missed a new deal doesn't start that deal again" {
  tab = open_tab("/")
  move_wardrobe(tab, "Parlor")
  save_elsewhere(
    tab,
    save_of(`{"house":"cottage","deal":2,"runs":["Hall, west to east"]}`),
    is_heard: false,
  )
  tab.click("Play again")
  expect tab.texts(css(".reading")) == ["51"]
}

test "a tab that missed another's hint doesn't wipe it out" {
  set_time_limit(120s)
  tab = open_tab("/")
  measure(tab, "Hall", "Hall, west to east")
  hinted = save_of(`{"house":"cottage","runs":["Hall, west to east"],"hinted_at":[1]}`)
  save_elsewhere(tab, hinted, is_heard: false)

  // The first try is dropped, and brings the tab up to date.
  for _ in 0..2 { measure(tab, "Nursery", "Bedroom to Nursery") }
  move_wardrobe(tab, "Nursery")
  expect hints_reported(tab) == "1 hint" and cottage_records(tab) == ["Proved with 2 of 5"]
}

test "a tab shows no hint but one that has been counted, whatever another tab does" {
  tab = open_tab("/")
  is_heard = each(true, false)
  if is_heard { tab.click("Give me a hint") }
  newer = save_of(`{"house":"cottage","deal":2,"runs":["Hall, west to east"],"hinted_at":[]}`)
  save_elsewhere(tab, newer, is_heard: is_heard)
  if not is_heard { tab.click("Give me a hint") }
  expect tab.is_visible("4 measurements left") and tab.count(css(".hint, .hinted")) == 0
  move_wardrobe(tab, "Parlor")
  expect hints_reported(tab) == "No hints"
}

// When one tab has moves that it couldn't save.

test "a tab whose save failed saves it all once there's room, though another has saved meanwhile" {
  set_time_limit(120s)
  tab = open_tab("/")
  measure(tab, "Hall", "Hall, west to east")
  tab.set_storage_full(true)
  measure(tab, "Dairy", "Dairy, west to east")
  expect tab.is_visible(unsaved_notice)
  tab.set_storage_full(false)
  tab.click("Dismiss")
  other = open_tab("/?house=farm&deal=41")
  measure(other, "Apple Store", "Apple Store, north to south")
  other.close()
  measure(tab, "Nursery", "Bedroom to Nursery")
  move_wardrobe(tab, "Nursery")
  expect not tab.is_visible(unsaved_notice)
  tab.reload()
  expect tab.texts(css("h2")) == ["Wren Cottage"] and tab.is_visible("Found, and proved")
  expect lengths(tab) == ["46 ft", "12 ft", "37 ft"]
  expect cottage_records(tab) == ["Proved with 3 of 5", "Unaided with 3"]
  enter(tab, "Tallow Farm")
  expect_game(tab, "Tallow Farm", 5)
  expect lengths(tab) == ["25 ft"]
}

// The Hall's measurement is saved, and what `play` then does isn't. After that there's room.
fn open_with_unsaved(play: fn(BrowserTab)) -> BrowserTab {
  tab = open_tab("/")
  measure(tab, "Hall", "Hall, west to east")
  tab.set_storage_full(true)
  play(tab)
  tab.set_storage_full(false)
  tab
}

test "another tab's game wins over an unsaved one in the same deal, whether or not that's heard" {
  set_time_limit(120s)
  tab = open_with_unsaved(it => measure(it, "Dairy", "Dairy, west to east"))
  is_heard = each(true, false)
  newer = save_of(`{"house":"cottage","runs":["Hall, west to east","Hall, north to south"]}`)
  save_elsewhere(tab, newer, is_heard: is_heard)
  measure(tab, "Nursery", "Bedroom to Nursery")
  for _ in 0..2 {
    expect lengths(tab).join(", ") == if is_heard { "46 ft, 9 ft, 37 ft" } else { "46 ft, 9 ft" }
    tab.reload()
  }
}

test "an unsaved hint is put away when another tab's game wins, and still counts" {
  set_time_limit(120s)
  tab = open_with_unsaved(it => {
    measure(it, "Dairy", "Dairy, west to east")
    it.click("Give me a hint")
  })

  expect tab.count(css(".hint")) == 1
  measure(open_tab("/"), "Nursery", "Bedroom to Nursery")
  expect tab.count(css(".hint")) == 0 and lengths(tab) == ["46 ft", "37 ft"]
  move_wardrobe(tab, "Nursery")
  tab.reload()
  expect tab.is_visible("1 hint") and cottage_records(tab) == ["Proved with 2 of 5"]
}

test "a look behind a wardrobe ends when another tab's game wins over that unsaved move" {
  set_time_limit(120s)
  tab = open_with_unsaved(it => {
    it.click("Parlor wardrobe")
    it.click("Move it")
  })

  expect tab.count(css(".discovery")) == 1
  move_wardrobe(open_tab("/"), "Nursery")
  expect tab.count(css(".discovery")) == 0 and tab.is_visible("Found, on a hunch")
}

test "an unsaved ending gives way to another tab's measurement, and its records stay" {
  set_time_limit(120s)
  tab = open_with_unsaved(it => {
    measure(it, "Nursery", "Bedroom to Nursery")
    move_wardrobe(it, "Nursery")
  })

  expect tab.is_visible("Found, and proved")
  measure(open_tab("/"), "Dairy", "Dairy, west to east")
  expect_game(tab, "Wren Cottage", 3)
  expect lengths(tab) == ["46 ft", "12 ft"] and not tab.is_visible("Found, and proved")
  measure(tab, "Hall", "Hall, north to south")
  tab.reload()
  expect_game(tab, "Wren Cottage", 2)
  expect lengths(tab) == ["46 ft", "12 ft", "9 ft"]
  expect cottage_records(tab) == ["Proved with 2 of 5", "Unaided with 2"]
}

test "another tab's link to the same house loses no unsaved ending, record or game" {
  set_time_limit(120s)
  tab = open_with_unsaved(it => {
    measure(it, "Nursery", "Bedroom to Nursery")
    move_wardrobe(it, "Nursery")
    it.click("Play again")
    measure(it, "Hall", "Hall, west to east")
  })

  measure(open_tab("/?house=cottage&deal=7"), "Hall", "Hall, west to east")
  expect lengths(tab) == ["42 ft"]
  tab.click("Back to your earlier game")
  tab.reload()
  expect lengths(tab) == ["51 ft"]
  tab.visit("/?house=cottage&deal=1")
  expect tab.is_visible("Found, and proved")
  expect cottage_records(tab) == ["Proved with 2 of 5", "Unaided with 2"]
  tab.click("Back to your earlier game")
  expect lengths(tab) == ["42 ft"]
}

test "unsaved moves are still saved if room was made by erasing the save, or it was spoiled" {
  set_time_limit(120s)
  tab = open_with_unsaved(it => measure(it, "Dairy", "Dairy, west to east"))
  save_elsewhere(tab, each(none, some("[")))
  if each(true, false) { open_tab("/?house=farm&deal=41").close() }
  measure(tab, "Nursery", "Bedroom to Nursery")
  tab.reload()
  expect lengths(tab) == ["46 ft", "12 ft", "37 ft"]
}

// No run here makes another's length known.
table runs_in(house: House) -> List<Text> {
  :cottage => ["Hall, west to east", "Hall, north to south", "Dairy, west to east", "Parlor, west to east"]
  else     => ["Hall, west to east", "Hall, north to south", "Dairy, north to south", "Dairy, west to east"]
}

data Player { house: House = House.cottage, unsaved: Map<House, List<Text>> = Map() }

test "however two tabs play while the browser fills and empties, a move with room saves all it shows" {
  set_time_limit(120s)
  var rng = random.new(each(0..6))
  var saved = Map<House, List<Text>>(), players = [Player {}, Player {}]
  tabs = [open_tab("/"), open_tab("/")]
  for _ in 0..14 {
    (turn, is_full) = (rng.below(2), rng.below(2) == 0)
    for tab in tabs { tab.set_storage_full(is_full) }
    house = players[turn].house
    shown = players[turn].unsaved.get(house) else saved.get(house) else []
    if rng.choice(runs_in(house).filter(run => not shown.has(run))) is some(run)
        and rng.below(3) > 0 {
      measure_quickly(tabs[turn], run.cut(',').0, run)
      players[turn].unsaved[house] = shown + [run]
    } else {
      players[turn].house = if house == :cottage { :farm } else { :cottage }
      enter(tabs[turn], players[turn].house.title)
    }

    if not is_full {
      for played, runs in replace(edit players[turn].unsaved, Map()) {
        saved[played] = runs
        _ = players[1 - turn].unsaved.swap_remove(played)
      }
    }

    stored = saved_diary(tabs[turn])
    expect is_full or stored.last_house == players[turn].house
    for any_house in House.all {
      expect stored.notes(any_house).game().runs == (saved.get(any_house) else [])
    }

    for index, player in players {
      expect tabs[index].texts(css(".measurements span"))
        == (player.unsaved.get(player.house) else saved.get(player.house) else [])
    }
  }
}

// Which house a reload opens.

test "a reload opens the house that was last measured in, though another tab has left for another" {
  set_time_limit(120s)
  tab = open_tab("/")
  measure(tab, "Hall", "Hall, west to east")
  is_by_link = each(true, false)
  other = open_tab(if is_by_link { "/?house=farm&deal=41" } else { "/" })
  if not is_by_link { enter(other, "Tallow Farm") }
  other.close()
  measure(tab, "Nursery", "Bedroom to Nursery")
  tab.reload()
  expect_game(tab, "Wren Cottage", 3)
}

table Act    | counts: Bool {
  measure    | true
  new_hint   | true
  move       | true
  play_again | true
  go_back    | true
  enter      | true
  same_hint  | false
  pick_room  | false
  ask_why    | false
  copy_link  | false
  not_yet    | false
  stale_move | false
}

test "a reload opens the house of the last thing that counts, and open tabs keep their own" {
  set_time_limit(120s)
  act = each(Act.all)

  // A game whose hints weren't counted has nothing to save for one.
  is_counted = act is not :new_hint | :same_hint or each(true, false)
  game = GameLog {
    deal: 1,
    runs: ["Bedroom, north to south", "Nursery, north to south"],
    moved: if act == :play_again { 0 } else { none },
    hinted_at: if is_counted { some([]) } else { none },
  }

  tab = open_saved(:cottage, game, set_aside: [GameLog { deal: 7, runs: ["Hall, west to east"] }])
  if act == :same_hint {
    tab.click("Give me a hint")
    tab.click("Cancel")
  }

  other = open_tab("/?house=farm&deal=41")
  match act {
    :measure => measure(tab, "Dairy", "Dairy, west to east")
    :new_hint | :same_hint => tab.click("Give me a hint")
    :move => finish_quickly(tab)
    :play_again => tab.click("Play again")
    :go_back => tab.click("Back to your earlier game")
    :enter => enter(tab, "Wren Cottage")
    :pick_room => tab.click("Hall")
    :ask_why => tab.click("Why? Bedroom wardrobe")
    :copy_link => tab.click("Copy link")
    :not_yet => {
      tab.click("Parlor wardrobe")
      tab.click("Not yet")
    }
    :stale_move => {
      newer = save_of(`{"house":"cottage","moved":0}`, last_house: :farm)
      save_elsewhere(tab, newer, is_heard: false)
      finish_quickly(tab)
    }
  }

  expect tab.texts(css("h2")) == ["Wren Cottage"] and other.texts(css("h2")) == ["Tallow Farm"]
  tab.reload()
  expect tab.texts(css("h2")) == [if act.counts { "Wren Cottage" } else { "Tallow Farm" }]
}

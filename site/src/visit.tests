import test_tabs { BrowserTab, css, open_tab, wait }
import ./steps { drawn_size, open_with, prove_nursery, save_elsewhere, save_of }

with test_tabs

test "reloading gives no tape back, and no second wardrobe" {
  tab = open_tab("/")
  steps.measure(tab, "Hall", "Hall, west to east")
  tab.reload()
  expect tab.is_visible("4 measurements left") and drawn_size(tab, "Hall").0 == 46.0
  steps.move_wardrobe(tab, "Parlor")
  tab.reload()
  expect tab.is_visible("The wrong wardrobe")
}

test "playing again starts from the very same sketch, of a different plan" {
  tab = open_tab("/")
  rooms = ["Parlor", "Kitchen", "Hall", "Dairy", "Bedroom", "Nursery"]
  first = rooms.map(room => drawn_size(tab, room))
  steps.move_wardrobe(tab, "Parlor")
  tab.click("Play again")
  wait(2s)
  expect rooms.map(room => drawn_size(tab, room)) == first
  prove_nursery(tab)
  expect tab.texts(css(".reading")) == ["51", "51"]
  expect tab.texts(css(".is-cleared span")) == ["Nursery", "plain wall, no room"]
}

test "two tabs share one tape" {
  (one, other) = (open_tab("/"), open_tab("/"))
  other.click("Nursery")
  steps.measure(one, "Hall", "Hall, west to east")
  other.click("Bedroom to Nursery")
  wait(2s)
  for tab in [one, other] { expect tab.texts(css(".reading")) == ["46", "37"] }
}

test "a question that was left open doesn't move a wardrobe in another tab's new game" {
  (one, other) = (open_tab("/"), open_tab("/"))
  other.click("Move the Nursery wardrobe")
  steps.move_wardrobe(one, "Parlor")
  one.click("Play again")
  wait(1s)
  other.click("Move it")
  expect other.texts(css(".tag")) == ["?", "?", "?"]
}

test "a tab with a room picked shows the ending when another tab moves a wardrobe" {
  (one, other) = (open_tab("/"), open_tab("/"))
  other.click("Hall")
  steps.move_wardrobe(one, "Parlor")
  expect other.is_visible("The wrong wardrobe")
}

test "a hint is put away when another tab has followed it" {
  (one, other) = (open_tab("/"), open_tab("/"))
  other.click("Give me a hint")
  steps.measure(one, "Bedroom", "Bedroom, north to south")
  expect other.is_visible("Pick a room to measure from")
}

test "a look behind one game's wardrobe doesn't come back in another tab's next game" {
  (one, other) = (open_tab("/"), open_tab("/"))
  other.click("Move the Parlor wardrobe")
  other.click("Move it")
  one.click("Play again")
  steps.move_wardrobe(one, "Parlor")
  expect other.count(css("dialog[open]")) == 0
}

type Pause = on_room | on_preview | on_hint | on_discovery
type Move = measure_hinted | use_up_tape | move_wardrobe | play_again

test "wherever a tab has paused and whatever another does, it offers only what can be done" {
  set_time_limit(120s)
  (pause, move) = (each(Pause.all), each(Move.all))
  (one, other) = (open_tab("/"), open_tab("/"))
  match pause {
    :on_room => other.click("Hall")
    :on_preview => {
      other.click("Bedroom")
      other.focus("Bedroom, north to south")
    }
    :on_hint => other.click("Give me a hint")
    :on_discovery => {
      other.click("Move the Parlor wardrobe")
      other.click("Move it")
      one.click("Play again")
    }
  }

  rooms: List<Str> = match move {
    :measure_hinted => ["Bedroom"]
    :use_up_tape => ["Parlor", "Hall", "Dairy", "Bedroom", "Nursery"]
    else => []
  }

  for room in rooms {
    one.click(room)
    one.click("{room}, north to south")
  }

  if rooms.is_empty() {
    one.click("Move the Parlor wardrobe")
    one.click("Move it")
    one.press("escape")
  }

  if move == :play_again { one.click("Play again") }
  wait(100ms)
  expect other.count(css("dialog[open], .preview")) == 0
  expect other.count(css(".hint")) == other.count(css("button.hinted"))
  if move is :use_up_tape | :move_wardrobe {
    expect other.texts(css(".next-step")) == one.texts(css(".next-step"))
    expect other.count(css(".handle")) == 0
  }
}

test "the game goes on when nothing can be saved" {
  tab = open_tab("/")
  tab.set_storage_full(true)
  prove_nursery(tab)
  expect tab.texts(css(".reading")) == ["46", "37"]
}

// This is the very text that the first version of the page saved.
test "an earlier version's save opens with the same readings and the same ending" {
  cottage = `{"house":"cottage","deal":1,"runs":["Hall, west to east","Bedroom to Nursery"],"moved":3,"is_found":true,"fewest":2}`
  farm =
    `{"house":"farm","deal":3,"runs":["Parlor to Hall","Dairy, north to south"],"is_found":false}`
  tab = open_with(save_of("{cottage},{farm}", last_house: :farm))
  expect tab.texts(css(".measurements li"))
    == ["Parlor to Hall 62 ft", "Dairy, north to south 16 ft"]
  tab.click("Houses")
  tab.click(css(".house small", text: "Proved with 2 of 5"))
  expect tab.texts(css(".reading")) == ["46", "37"] and tab.is_visible("Found, and proved")
}

test "a tab that missed another's measurement doesn't give that tape back" {
  tab = open_tab("/")
  save_elsewhere(tab, save_of(`{"house":"cottage","runs":["Hall, west to east"]}`), is_heard: false)
  steps.measure(tab, "Nursery", "Bedroom to Nursery")
  tab.reload()
  expect tab.texts(css(".reading")) == ["46"]
}

test "a tab that missed the ending can't measure, or move a second wardrobe" {
  tab = open_tab("/")
  save_elsewhere(tab, save_of(`{"house":"cottage","moved":0}`), is_heard: false)
  if each(true, false) {
    steps.measure(tab, "Hall", "Hall, west to east")
  } else {
    tab.click("Move the Nursery wardrobe")
    tab.click("Move it")
  }

  expect tab.is_visible("The wrong wardrobe") and tab.count(css("dialog[open]")) == 0
  tab.reload()
  expect tab.is_visible("The wrong wardrobe") and tab.count(css(".reading:not(.further)")) == 0
}

test "a tab that missed a new deal doesn't start that deal again" {
  tab = open_tab("/")
  steps.move_wardrobe(tab, "Parlor")
  save_elsewhere(
    tab,
    save_of(`{"house":"cottage","deal":2,"runs":["Hall, west to east"]}`),
    is_heard: false,
  )
  tab.click("Play again")
  expect tab.texts(css(".reading")) == ["51"]
}

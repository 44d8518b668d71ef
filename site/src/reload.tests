// Which house a reload opens.
import test_tabs { css, open_tab }
import ./rules/diary { Notes, SetAside }
import ./steps { enter, expect_game, finish_quickly, measure, open_saved, save_elsewhere, save_of }

with test_tabs

test "a reload opens the house that was last measured in, though another tab has left for another" {
  set_time_limit(120s)
  tab = open_tab("/")
  measure(tab, "Hall", "Hall, west to east")
  is_by_link = each(true, false)
  other = open_tab(if is_by_link { "/?house=farm&deal=41" } else { "/" })
  if not is_by_link { enter(other, "Tallow Farm") }
  other.close()
  measure(tab, "Nursery", "Bedroom to Nursery")
  tab.reload()
  expect_game(tab, "Wren Cottage", 3)
}

table Act    | counts: Bool {
  measure    | true
  new_hint   | true
  move       | true
  play_again | true
  go_back    | true
  enter      | true
  same_hint  | false
  pick_room  | false
  ask_why    | false
  copy_link  | false
  not_yet    | false
  stale_move | false
}

test "a reload opens the house of the last thing that counts, and open tabs keep their own" {
  set_time_limit(120s)
  act = each(Act.all)

  // A game whose hints weren't counted has nothing to save for one.
  is_counted = act is not :new_hint | :same_hint or each(true, false)
  tab = open_saved(Notes {
    house: :cottage,
    runs: ["Bedroom, north to south", "Nursery, north to south"],
    moved: if act == :play_again { 0 } else { none },
    hinted_at: if is_counted { some([]) } else { none },
    set_aside: [SetAside { deal: 7, runs: ["Hall, west to east"] }],
  })

  if act == :same_hint {
    tab.click("Give me a hint")
    tab.click("Cancel")
  }

  other = open_tab("/?house=farm&deal=41")
  match act {
    :measure => measure(tab, "Dairy", "Dairy, west to east")
    :new_hint | :same_hint => tab.click("Give me a hint")
    :move => finish_quickly(tab)
    :play_again => tab.click("Play again")
    :go_back => tab.click("Back to your earlier game")
    :enter => enter(tab, "Wren Cottage")
    :pick_room => tab.click("Hall")
    :ask_why => tab.click("Why? Bedroom wardrobe")
    :copy_link => tab.click("Copy link")
    :not_yet => {
      tab.click("Parlor wardrobe")
      tab.click("Not yet")
    }
    :stale_move => {
      newer = save_of(`{"house":"cottage","moved":0}`, last_house: :farm)
      save_elsewhere(tab, newer, is_heard: false)
      finish_quickly(tab)
    }
  }

  expect tab.texts(css("h2")) == ["Wren Cottage"] and other.texts(css("h2")) == ["Tallow Farm"]
  tab.reload()
  expect tab.texts(css("h2")) == [if act.counts { "Wren Cottage" } else { "Tallow Farm" }]
}

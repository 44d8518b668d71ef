import test_tabs { css, open_tab, wait }
import ./rules/game_log { GameLog }
import ./rules/houses { House, draft_of }
import ./rules/surveyor { advise }
import ./steps { open_saved, saved_diary }
import ./words { Verdict }

with test_tabs

test "a wardrobe that has been ruled out is still the one that moves" {
  set_time_limit(120s)
  tab = open_tab("/")
  steps.measure(tab, "Bedroom", "Bedroom, north to south")
  steps.measure(tab, "Nursery", "Nursery, north to south")
  expect tab.texts(css(".is-cleared .wardrobe-room")) == ["Bedroom"]
  tab.click("Move the Bedroom wardrobe")
  tab.click("Move it")
  wait(4s)
  expect tab.texts(css("dialog h2")) == ["A forgotten cupboard"]
  tab.click("See the real plan")
  expect tab.is_visible("The wrong wardrobe")
}

// Follows the hints, deal after deal, until the notebook has this verdict on the wardrobe.
fn game_with(house: House, gap: Int, verdict: Verdict) -> GameLog {
  for deal in 0..100 {
    var played = house.deal(deal)
    loop {
      found = played.findings()
      if words.verdict(gap, found) == verdict {
        return GameLog { deal: u32(deal) }.recording(played)
      }

      advice = advise(played.sketch(), found) else break
      expect played.measure(advice.run)
    }
  }

  panic("no deal gives that verdict")
}

test "in every house, the wardrobe that moves is the one asked about, whatever its verdict" {
  set_time_limit(300s)
  house = each(House.all)
  sketch = draft_of(house).sketch()
  (gap, verdict) = (each(sketch.wardrobes()), each(Verdict.all))
  name = sketch.gap_name(gap)
  tab = open_saved(house, game_with(house, gap, verdict))
  place = tab.attribute(css("g:has(> .is-{verdict.name}[aria-label='{name}'])"), "transform")

  // The sketch and the notebook ask the same question.
  tab.click(name)
  expect tab.texts(css("dialog h2")) == ["Move the {name}?"]
  tab.click("Not yet")
  tab.click("Move the {name}")
  expect tab.texts(css("dialog h2")) == ["Move the {name}?"]
  tab.click("Move it")
  tab.press("escape")
  expect tab.attribute(css("g:has(> .moved)"), "transform") == place
  expect saved_diary(tab).notes(house).game().moved == gap
}

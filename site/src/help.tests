import test_tabs { BrowserTab, css }
import ./rules/diary { Notes }
import ./steps { open_saved }

with test_tabs

fn read_help(tab: BrowserTab) -> Text {
  tab.click("How to play")
  tab.texts(css("dialog.help"))[0]
}

test "the help gives what clears the farm's Dairy wardrobe, once the Hall is measured" {
  tab = open_saved(Notes { house: :farm, deal: 2, runs: ["Hall, west to east"] })
  expect tab.texts(css(".measurements b")) == ["20 ft"]
  expect tab.texts(css(".is-cleared span")) == ["Dairy", "up to 5 ft, no room"]

  // The Hall takes 21 ft. The Kitchen takes 9 of those and the Dairy's doorway 6, which leaves 6.
  help = read_help(tab)
  expect help.contains("A doorway’s middle is at least 3 ft from the wall on each hand")
  expect help.contains("from the middle of one wall to the middle of another")
  expect help.contains("add 1 ft to a reading")
  expect help.contains("A room takes at least 9 ft each way")
  expect help.contains("with space for less than 9 ft hides at most 5")
}

test "the help gives what clears the rectory's Kitchen wardrobe, once the Nursery is measured" {
  tab = open_saved(Notes { house: :rectory, deal: 1, runs: ["Nursery, north to south"] })
  expect tab.texts(css(".measurements b")) == ["12 ft"]
  expect tab.texts(css(".is-cleared span"))[..2] == ["Kitchen", "up to 5 ft, no room"]

  // The Nursery takes 13 ft. The Kitchen and the Pantry each share 3 of those, which leaves 7.
  help = read_help(tab)
  expect help.contains("share at least 3 ft of wall, even if a void opens between them")
  expect help.contains("A void is no part of its room")
}

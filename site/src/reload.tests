// Which house a reload opens.
import test_tabs { css, open_tab }
import ./steps { enter, expect_game, measure }

with test_tabs

test "a reload opens the house that was last measured in, though another tab has left for another" {
  set_time_limit(120s)
  tab = open_tab("/")
  measure(tab, "Hall", "Hall, west to east")
  is_by_link = each(true, false)
  other = open_tab(if is_by_link { "/?house=farm&deal=41" } else { "/" })
  if not is_by_link { enter(other, "Tallow Farm") }
  other.close()
  measure(tab, "Nursery", "Bedroom to Nursery")
  tab.reload()
  expect_game(tab, "Wren Cottage", 3)
}

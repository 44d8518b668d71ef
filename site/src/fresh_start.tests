import test_tabs { BrowserTab, css, open_blank_tab, open_tab, role }
import ./steps { measure }

with test_tabs

const notice = "Your saved games couldn’t be read, so the page has started afresh."

fn open_with(save: Str) -> BrowserTab {
  tab = open_blank_tab()
  tab.store(:local, "missing-room", save)
  tab.visit("/")
  tab
}

test "an unreadable save starts afresh with a notice, which goes once a move is saved" {
  tab = open_with("\{")
  expect tab.texts(css("h2")) == ["Wren Cottage"] and tab.is_visible("5 measurements left")
  expect tab.is_visible(notice) and tab.has_text(role(:alert), notice)
  measure(tab, "Hall", "Hall, west to east")
  expect not tab.is_visible(notice)
  tab.reload()
  expect tab.is_visible("4 measurements left") and not tab.is_visible(notice)
}

test "a first visit has no notice" { expect not open_tab("/").is_visible(notice) }

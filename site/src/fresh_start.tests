import test_tabs { BrowserTab, css, open_tab, role, wait }
import ./steps { measure, move_wardrobe, open_with, save_elsewhere, saved_text }

with test_tabs

const notice = "Your saved games couldn’t be read, so the page has started afresh."

test "an unreadable save starts afresh with a notice, which goes once a move is saved" {
  tab = open_with("\{")
  expect tab.texts(css("h2")) == ["Wren Cottage"] and tab.is_visible("5 measurements left")
  expect tab.is_visible(notice) and tab.has_text(role(:alert), notice)
  measure(tab, "Hall", "Hall, west to east")
  expect not tab.is_visible(notice)
  tab.reload()
  expect tab.is_visible("4 measurements left") and not tab.is_visible(notice)
}

test "a first visit has no notice" { expect not open_tab("/").is_visible(notice) }

const whole_save =
  `{"last_house":"cottage","pages":[{"house":"cottage","runs":["Hall, west to east"]}]}`

test "a save that's cut short loses its game only with a notice" {
  set_time_limit(120s)
  size = each(0, 1, 14, 24, 35, 60, whole_save.size - 2, whole_save.size - 1, whole_save.size)
  tab = open_with(whole_save[..size])
  expect tab.is_visible("4 measurements left") == (size == whole_save.size)
  expect tab.is_visible(notice) == (size < whole_save.size)
}

test "good JSON gets the notice just when it isn't a diary" {
  (save, is_diary) = each(
    (`null`, false),
    (`[]`, false),
    (`{"pages":3}`, false),
    (`{"last_house":"castle"}`, false),
    (`{"pages":[{"house":"farm","deal":-1}]}`, false),
    (`{"pages":[]}`, true),
    (`{"last_house":"farm"}`, true),
  )
  expect open_with(save).is_visible(notice) == not is_diary
}

test "the notice stays through whatever saves nothing, and goes in every tab with a move or a hint" {
  set_time_limit(120s)
  (tab, other) = (open_with("\{"), open_tab("/"))
  for control in ["Hall", "Cancel", "Parlor wardrobe", "Not yet"] {
    tab.click(control)
    expect tab.is_visible(notice) and other.is_visible(notice)
  }

  match each("measure", "hint", "move") {
    "measure" => measure(tab, "Hall", "Hall to Dairy")
    "hint" => tab.click("Give me a hint")
    else => move_wardrobe(tab, "Parlor")
  }

  expect not tab.is_visible(notice) and not other.is_visible(notice)
}

test "the notice stays if the move couldn't be saved" {
  tab = open_with("\{")
  tab.set_storage_full(true)
  measure(tab, "Hall", "Hall, west to east")
  expect saved_text(tab) == "\{" and tab.is_visible("4 measurements left")
  expect tab.is_visible(notice)
}

test "dismissing the notice saves nothing" {
  tab = open_with("\{")
  tab.click("Dismiss")
  expect not tab.is_visible(notice) and saved_text(tab) == "\{"
}

test "a page that's open when its save is spoiled keeps its games, and so has no notice" {
  tab = open_with(each("\{", "\{\}"))
  measure(tab, "Hall", "Hall, west to east")
  save_elsewhere(tab, "[")
  wait(1s)
  expect tab.is_visible("4 measurements left") and not tab.is_visible(notice)
  measure(tab, "Hall", "Hall, north to south")
  tab.reload()
  expect tab.is_visible("3 measurements left") and not tab.is_visible(notice)
}

test "the notice is in sight, and covers none of the game" {
  set_time_limit(120s)
  tab = open_with("\{")
  (width, height) = each((1280, 800), (360, 640), (640, 360))
  tab.resize(width, height)
  box = tab.bounding_box(role(:alert))
  expect 0.0 <= box.y and box.y + box.height <= F64(height)
  expect not box.overlaps(tab.bounding_box(css("main")))
  expect not tab.overflows_horizontally(css("html"))
}

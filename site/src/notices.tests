// The notices of an unreadable save and of a bad link.
import test_tabs { css, open_tab, role, wait }
import ./steps {
  bad_link_notice, fresh_start_notice, lengths, measure, open_with, save_elsewhere, saved_text,
}

with test_tabs

test "an unreadable save starts afresh with a notice, which goes once a move is saved" {
  tab = open_with("\{")
  expect tab.texts(css("h2")) == ["Wren Cottage"] and tab.is_visible("5 measurements left")
  expect tab.is_visible(fresh_start_notice) and tab.has_text(role(:alert), fresh_start_notice)
  measure(tab, "Hall", "Hall, west to east")
  expect not tab.is_visible(fresh_start_notice)
  tab.reload()
  expect tab.is_visible("4 measurements left") and not tab.is_visible(fresh_start_notice)
}

test "a first visit has no notice" { expect not open_tab("/").is_visible(fresh_start_notice) }

const whole_save =
  `{"last_house":"cottage","pages":[{"house":"cottage","runs":["Hall, west to east"]}]}`

test "a save that's cut short loses its game only with a notice" {
  set_time_limit(120s)
  size = each(0, 1, 14, 24, 35, 60, whole_save.size - 2, whole_save.size - 1, whole_save.size)
  tab = open_with(whole_save[..size])
  expect tab.is_visible("4 measurements left") == (size == whole_save.size)
  expect tab.is_visible(fresh_start_notice) == (size < whole_save.size)
}

test "good JSON gets the notice just when it isn't a diary" {
  (save, is_diary) = each(
    (`null`, false),
    (`[]`, false),
    (`{"pages":3}`, false),
    (`{"last_house":"castle"}`, false),
    (`{"pages":[{"house":"farm","deal":-1}]}`, false),
    (`{"pages":[]}`, true),
    (`{"last_house":"farm"}`, true),
  )
  expect open_with(save).is_visible(fresh_start_notice) == not is_diary
}

test "the notice stays if the move couldn't be saved" {
  tab = open_with("\{")
  tab.set_storage_full(true)
  measure(tab, "Hall", "Hall, west to east")
  expect saved_text(tab) == "\{" and tab.is_visible("4 measurements left")
  expect tab.is_visible(fresh_start_notice)
}

test "dismissing the notice saves nothing" {
  tab = open_with("\{")
  tab.click("Dismiss")
  expect not tab.is_visible(fresh_start_notice) and saved_text(tab) == "\{"
}

test "a page that's open when its save is spoiled keeps its games, and so has no notice" {
  tab = open_with(each("\{", "\{\}"))
  measure(tab, "Hall", "Hall, west to east")
  save_elsewhere(tab, "[")
  wait(1s)
  expect tab.is_visible("4 measurements left") and not tab.is_visible(fresh_start_notice)
  measure(tab, "Hall", "Hall, north to south")
  tab.reload()
  expect tab.is_visible("3 measurements left") and not tab.is_visible(fresh_start_notice)
}

test "the notice is in sight, and covers none of the game" {
  set_time_limit(120s)
  tab = open_with("\{")
  (width, height) = each((1280, 800), (360, 640), (640, 360))
  tab.resize(width, height)
  box = tab.bounding_box(role(:alert))
  expect 0.0 <= box.y and box.y + box.height <= F64(height)
  expect not box.overlaps(tab.bounding_box(css("main")))
  expect not tab.overflows_horizontally(css("html"))
}

test "a bad link's notice stays through play until it's dismissed" {
  tab = open_tab("/?house=farm")
  expect tab.stored_keys(:local).is_empty()
  measure(tab, "Hall", "Hall, west to east")
  wait(1m)
  expect tab.has_text(role(:alert), bad_link_notice)
  tab.click("Dismiss")
  expect not tab.is_visible(bad_link_notice)
  tab.reload()
  expect not tab.is_visible(bad_link_notice)
}

test "a link doesn't hide that the save couldn't be read" {
  tab = open_with("\{", address: "/?house=cottage&deal=7")
  wait(1s)
  expect tab.is_visible(fresh_start_notice)
  measure(tab, "Hall", "Hall, west to east")
  expect lengths(tab) == ["42 ft"] and not tab.is_visible(fresh_start_notice)
}

test "a bad link and an unreadable save each get a notice, which covers nothing on a phone" {
  set_time_limit(120s)
  tab = open_with("\{", address: "/?deal=7")
  tab.resize(360, 640)
  expect tab.texts(role(:alert)) == [fresh_start_notice, bad_link_notice]
  expect saved_text(tab) == "\{"
  [first, second] = tab.bounding_boxes(role(:alert)) else panic("there are two notices")
  expect not first.overlaps(second) and not second.overlaps(tab.bounding_box(css("main")))
  expect not tab.overflows_horizontally(css("html"))
}

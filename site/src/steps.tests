// Steps that the page tests share.
//
// The tests play the first deal of Wren Cottage, whose real plan is:
//
//     Parlor  15 × 15   its wardrobe hides 4 ft     Kitchen 22 × 15   its chimney takes 4 ft
//     Hall    46 × 9                                Dairy   12 × 15
//     Bedroom 14 × 12   its wardrobe hides 3 ft     Nursery 22 × 15   its wardrobe hides 9 ft
import json
import test_tabs { BoundingBox, BrowserTab, css, open_blank_tab, wait }
import ./rules/diary { Diary, Notes }
import ./rules/game_log { GameLog }
import ./rules/houses { House }
import ./rules/save_format { Save }

pub const fresh_start_notice = "Your saved games couldn’t be read, so the page has started afresh."
pub const bad_link_notice = "That link doesn’t lead to a house"
pub const unsaved_notice = "Your changes couldn't be saved on this device."

pub fn measure(tab: BrowserTab, room: Str, run: Str) {
  tab.click(room)
  tab.click("Pull the tape: {run}")
  wait(2s)
}

pub fn lengths(tab: BrowserTab) -> List<Text> { tab.texts(css(".measurements b")) }

pub fn expect_game(tab: BrowserTab, title: Str, left: Int) {
  expect tab.texts(css("h2")) == [title] and tab.is_visible("{left} measurements left")
}

pub fn copied_link(tab: BrowserTab) -> Text {
  tab.set_clipboard("")
  tab.click("Copy link")
  tab.copied() else panic("the clipboard was set")
}

// An attribute of something on the sketch, in feet.
pub fn feet(tab: BrowserTab, selector: Str, name: Str) -> F64 {
  units = tab.attribute(css(selector), name)?.to_float() else panic("that isn't a number")
  units / 10.0
}

pub fn drawn_size(tab: BrowserTab, room: Str) -> (F64, F64) {
  floor = ".floor[data-room='{room}']"
  (feet(tab, floor, "width"), feet(tab, floor, "height"))
}

pub fn move_wardrobe(tab: BrowserTab, room: Str) {
  tab.click("{room} wardrobe")
  tab.click("Move it")
  wait(4s)
  tab.click("See the real plan")
  wait(2s)
}

// These two wait for no animation, and use no pointer, so that a long test needn't use Chromium.
pub fn measure_quickly(tab: BrowserTab, room: Str, run: Str) {
  tab.fire_event(room, "click")
  tab.fire_event(run, "click")
}

pub fn finish_quickly(tab: BrowserTab) {
  tab.fire_event("Parlor wardrobe", "click")
  tab.click("Move it")
  tab.press("escape")
}

pub fn enter(tab: BrowserTab, title: Str) {
  tab.click("Houses")
  tab.click(css(".house b", text: title))
}

pub fn prove_nursery(tab: BrowserTab) {
  measure(tab, "Hall", "Hall, west to east")
  measure(tab, "Nursery", "Bedroom to Nursery")
}

pub fn prove_second_deal(tab: BrowserTab) {
  tab.click("Play again")
  measure(tab, "Dairy", "Dairy, west to east")
  measure(tab, "Hall", "Hall, west to east")
  measure(tab, "Parlor", "Parlor to Kitchen")
}

pub fn glance_at_hint(tab: BrowserTab) {
  tab.click("Give me a hint")
  expect tab.count(css(".hint")) == 1
  tab.click("Cancel")
}

pub fn hints_reported(tab: BrowserTab) -> Text { tab.texts(css(".report .hint-count")).join("") }

pub fn open_touch_screen(width: Int, height: Int) -> BrowserTab {
  tab = open_blank_tab()
  tab.add_touch_screen()
  tab.resize(width, height)
  tab.visit("/")
  tab
}

pub fn window_box(width: Int, height: Int) -> BoundingBox {
  BoundingBox { x: 0.0, y: 0.0, width: F64(width), height: F64(height) }
}

// Chromium scrolls by whole pixels, so an edge may be out by a part of one.
pub fn is_inside(box: BoundingBox, frame: BoundingBox) -> Bool {
  frame.x - 1.0 < box.x
    and box.x + box.width < frame.x + frame.width + 1.0
    and frame.y - 1.0 < box.y
    and box.y + box.height < frame.y + frame.height + 1.0
}

// The lines under Wren Cottage's name in "Houses".
pub fn cottage_records(tab: BrowserTab) -> List<Text> {
  tab.click("Houses")
  records = tab.texts(css(".house:first-child :is(small, .unaided)"))
  tab.click("Close")
  records
}

// The whole of this list is in the notebook's window, and each lit tape is in the sketch's frame.
pub fn expect_in_sight(tab: BrowserTab, list: Str, width: Int, height: Int) {
  window = window_box(width, height)
  (frame, notebook) = (tab.bounding_box(css(".sheet")), tab.bounding_box(css(".notebook")))
  expect is_inside(frame, window) and is_inside(notebook, window)
  expect is_inside(tab.bounding_box(css(list)), notebook)
  tapes = tab.bounding_boxes(css(".tape.lit"))
  expect tapes.size == tab.count(css("{list} > li")) and tapes.all(tape => is_inside(tape, frame))
}

// This is written out here, so that the tests notice if the page's key changes.
const save_key = "missing-room"

pub fn saved_text(tab: BrowserTab) -> Text? { tab.stored(:local, save_key) }

pub fn saved_diary(tab: BrowserTab) -> Diary {
  json.decode<Save>(saved_text(tab) else "\{\}").diary()
}

// A whole save, from the JSON of its houses' notes.
pub fn save_of(pages: Str, last_house: House = House.cottage) -> Text {
  "\{\"last_house\":\"{last_house.name}\",\"pages\":[{pages}]\}"
}

// Replaces the save, as another tab would. A tab that was frozen, or in the back/forward cache,
// doesn't hear of that.
pub fn save_elsewhere(tab: BrowserTab, save: Str?, is_heard: Bool = true) {
  tab.store(:local, save_key, save, is_heard: is_heard)
}

// Opens the page in a browser that holds this text as its save.
pub fn open_with(save: Str, address: Str = "/", has_touch: Bool = false) -> BrowserTab {
  tab = open_blank_tab()
  if has_touch { tab.add_touch_screen() }
  save_elsewhere(tab, save)
  tab.visit(address)
  tab
}

pub fn open_saved(
  house: House,
  game: GameLog,
  set_aside: [GameLog] = [],
  has_touch: Bool = false,
) -> BrowserTab {
  diary = Diary { last_house: house, pages: [Notes { house, current: game, set_aside }] }
  open_with(json.encode(Save.of(diary)), has_touch: has_touch)
}

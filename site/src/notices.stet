// The notices above the game: when each one shows, and what it says.
import browser
import icons { Icon }
import ./rules/diary { Diary }
import ./saving

// Only a page that opens on an unreadable save starts afresh. One that's open keeps what it had.
var shows_fresh_start = saving.is_unreadable

// What the link that opened the page saved. The player hadn't had time to read the notice then.
var saved_on_opening: Diary? = none

pub fn overlook_opening_save() { @saved_on_opening = saving.diary }

task drop_fresh_start_once_saved {
  run while not saving.is_unreadable and @saved_on_opening != saving.diary

  @shows_fresh_start = false
}

var shows_bad_link = false

pub fn show_bad_link() { @shows_bad_link = true }

// The link that the browser wouldn't copy.
var uncopied: Text? = none

pub fn show_uncopied(address: Str) { @uncopied = address }

pub fn dismiss_uncopied() { @uncopied = none }

pub view Notices() {
  <div class="banners">
    if @shows_fresh_start {
      <Banner on.dismiss={@shows_fresh_start = false}>
        <p>"Your saved games couldn’t be read, so the page has started afresh."</p>
      </Banner>
    }
    if @shows_bad_link {
      <Banner on.dismiss={@shows_bad_link = false}>
        <p>"That link doesn’t lead to a house"</p>
      </Banner>
    }
    if @uncopied is some(address) {
      <Banner on.dismiss={dismiss_uncopied()}><LinkField address={address}/></Banner>
    }
  </div>
}

// It takes the focus with all of its text selected, ready to be copied.
view LinkField(address: Str) {
  fn select_all() { document.active_element?.as<HTMLTextAreaElement>()?.select() }

  <label>
    "Copy this link by hand"
    <textarea readonly autofocus rows="1" value={address} on.focus={select_all()}></textarea>
  </label>
}

view Banner(children: view(), on.dismiss) {
  <div class="banner alert warning" role="alert">
    children()
    <button class="ghost icon" aria-label="Dismiss" on.click={on.dismiss()}>
      <Icon name={icons.x}/>
    </button>
  </div>
}

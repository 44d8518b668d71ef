// The notices above the game, which stay until they're dismissed.
import browser
import icons { Icon }
import ./links
import ./visit

pub view Banners() {
  <div class="banners">
    if visit.shows_fresh_start {
      <Banner on.dismiss={visit.dismiss_notice()}>
        <p>"Your saved games couldn’t be read, so the page has started afresh."</p>
      </Banner>
    }
    if links.shows_bad_link {
      <Banner on.dismiss={links.dismiss_bad_link()}>
        <p>"That link doesn’t lead to a house"</p>
      </Banner>
    }
    if links.uncopied is some(address) {
      <Banner on.dismiss={links.dismiss_uncopied()}><LinkField address={address}/></Banner>
    }
  </div>
}

// It takes the focus with all of its text selected, ready to be copied.
view LinkField(address: Str) {
  fn select_all() { document.active_element?.as<HTMLTextAreaElement>()?.select() }

  <label>
    "Copy this link by hand"
    <textarea readonly autofocus rows="1" value={address} on.focus={select_all()}></textarea>
  </label>
}

view Banner(children: view(), on.dismiss) {
  <div class="banner alert warning" role="alert">
    children()
    <button class="ghost icon" aria-label="Dismiss" on.click={on.dismiss()}>
      <Icon name={icons.x}/>
    </button>
  </div>
}

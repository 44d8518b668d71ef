// The notices above the game, which stay until they're dismissed.
import icons { Icon }
import ./links
import ./visit

pub view Banners() {
  <div class="banners">
    if visit.shows_fresh_start {
      <Banner on.dismiss={visit.dismiss_notice()}>
        <p>"Your saved games couldn’t be read, so the page has started afresh."</p>
      </Banner>
    }
    if links.shows_bad_link {
      <Banner on.dismiss={links.dismiss_bad_link()}>
        <p>"That link doesn’t lead to a house"</p>
      </Banner>
    }
  </div>
}

view Banner(children: view(), on.dismiss) {
  <div class="banner alert warning" role="alert">
    children()
    <button class="ghost icon" aria-label="Dismiss" on.click={on.dismiss()}>
      <Icon name={icons.x}/>
    </button>
  </div>
}

// Following the link that the page was opened by, and copying one to the deal that's on the screen.
import browser
import router
import widgets/toasts
import ./choosing
import ./notices
import ./rules/link { Link }
import ./visit

task follow_link {
  (house, deal) = (router.query("house"), router.query("deal"))
  if house is none and deal is none { return }
  match Link.read(house else "", deal else "") {
    some(link) => {
      choosing.follow(link)
      notices.overlook_opening_save()
    }
    none => notices.show_bad_link()
  }

  // A link acts once, so a reload mustn't find it in the address.
  router.replace(Href.on_this_site(router.url.cut('?').0) else "/")
}

task drop_stale_link {
  restart on visit.house, visit.deal

  copy_link.stop()
  notices.dismiss_uncopied()
}

pub action copy_link() {
  restart if running

  notices.dismiss_uncopied()
  page = window.location.origin + window.location.pathname
  address = Link { house: visit.house, deal: visit.deal }.address(page)
  if await Clipboard.write(address) {
    toasts.show("Link copied", kind: :success, duration: 3s)
  } else {
    notices.show_uncopied(address)
  }
}

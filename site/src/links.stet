// Following the link that the page was opened by.
import router
import ./rules/link { Link }
import ./visit

pub var shows_bad_link = false

task follow_link {
  (house, deal) = (router.query("house"), router.query("deal"))
  if house is none and deal is none { return }
  match Link.read(house else "", deal else "") {
    some(link) => visit.follow(link)
    none => @shows_bad_link = true
  }

  // A link acts once, so a reload mustn't find it in the address.
  router.replace(Href.on_this_site(router.url.cut('?').0) else "/")
}

pub fn dismiss_bad_link() { @shows_bad_link = false }

// A link's code is all that follows the # in the address bar.
import router

import ./session

// Opens each link that comes into the address, and calls `on.link` whether or not it's damaged.
pub helper follow_links(on.link) {
  // The code that the page itself has left in the address, which isn't one to follow.
  var left_code: Text? = none

  task follow {
    restart on router.url, session.unsaved_code

    open_new_link()
    show_unsaved_link()
  }

  fn open_new_link() {
    code = router.url.cut('#').1 else return
    if code.is_empty() or code == @left_code { return }
    session.open_link(code, if router.arrival == :loaded { :arrival } else { :link })
    on.link()
  }

  // A code is taken out of the address, so that a reload goes by the save, and stays in whichever
  // room the player has gone on to. But a party that can't be saved has only its link to bring it
  // back.
  fn show_unsaved_link() {
    @left_code = session.unsaved_code
    (page, _) = router.url.cut('#')
    address = if @left_code is some(code) { "{page}#{code}" } else { Text(page) }
    if address != router.url { router.replace(Href.on_this_site(address) else "/") }
  }
}

// A save that can't be read is never passed over without a word.
import test_tabs { BrowserTab, css, open_blank_tab }

import ./helpers {
  address_of, go_to, hall_ribbon, hall_words, lift, link_to, open_party, proposal, ribbon_text,
  status,
}

with test_tabs

const warning = "Your saved games couldn’t be read, so the evening starts afresh."
const four_stars = `{"current":1,"visits":[[1,{"moves":[],"best":4}]]}`
const cut_short = `{"current":1,"visits":[[1,{"mo`

fn arrive_with(save: Str, address: Str) -> BrowserTab {
  tab = open_blank_tab()
  tab.resize(720, 660)
  tab.set_frame_rate(2)
  tab.store(:local, "progress", save)
  tab.visit(address)
  tab
}

test "a save that was cut in half gets a warning until the next move, and is kept" {
  set_time_limit(120s)
  tab = open_party()
  expect status(tab).starts_with("Your friend Wren")
  lift(tab, hall_words)
  save = tab.stored(:local, "progress") else panic("a win is saved")
  half = save[..save.size / 2]
  tab.store(:local, "progress", half, is_heard: false)
  tab.reload()
  expect status(tab) == warning and ribbon_text(tab) == hall_ribbon
  expect tab.stored(:local, "progress") == half
  lift(tab, "glad")
  expect status(tab) == "Wren said “glad”. The room gets a little quieter."
  tab.reload()
  expect status(tab).starts_with("Your friend Wren") and tab.is_visible("35 letters left")
  expect tab.stored(:local, "progress.unread") == half
}

test "so does one with four stars, and so does either after arriving by a link" {
  set_time_limit(120s)
  save = each(four_stars, cut_short)
  (address, title) = each((Text("/"), "The Hall"), (address_of(link_to(proposal)), "From Sam"))
  tab = arrive_with(save, address)
  expect status(tab) == warning and tab.texts(css(".whereabouts")) == [title]
  go_to(tab, "The Kitchen")
  expect status(tab).starts_with("Only some letters")
  expect tab.stored(:local, "progress.unread") == save
}

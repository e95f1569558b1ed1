// Playing when nothing can be saved. reach.tests also fills the storage, among its drawn steps.
import test_tabs { BrowserTab, css, role }

import ./helpers {
  Friend, address_of, birthday, bubble_of, cut_short, go_to, hall_ribbon, lift, link_to, open_party,
  proposal, ribbon_text, sams_code, sent_rows, status, store_save, unread_warning, whereabouts,
}

with test_tabs

test "the game can be played when its save is damaged and there's no room for another" {
  tab = open_party()
  store_save(tab, `{"current": -3}`)
  tab.reload()
  expect ribbon_text(tab) == hall_ribbon
  tab.set_storage_full(true)
  lift(tab, "glad cold")
  expect tab.is_visible("31 letters left")
}

fn open_with_storage_full() -> BrowserTab {
  tab = open_party()
  tab.set_storage_full(true)
  tab.visit(Friend.sam.address())
  tab
}

test "a link that couldn't be saved can be played, and is in the address until its party is left" {
  set_time_limit(120s)
  tab = open_with_storage_full()
  expect whereabouts(tab) == "From Sam" and tab.address() == Friend.sam.address()
  expect tab.has_text(role(:alert), "save")
  tab.reload()
  expect whereabouts(tab) == "From Sam" and tab.address() == Friend.sam.address()
  lift(tab, "zzz happy")
  expect status(tab).starts_with("Sam said “happy”.") and tab.address() == Friend.sam.address()
  lift(tab, "birthday")
  expect bubble_of(tab, "Sam") == "Sam, on a secret: happy birthday"
  go_to(tab, "The Kitchen")
  expect whereabouts(tab) == "The Kitchen" and tab.address() == "/"
  go_to(tab, "Sam, on")
  expect whereabouts(tab) == "From Sam" and tab.address() == Friend.sam.address()
}

test "a link that couldn't be saved leaves the address once it has been saved" {
  set_time_limit(120s)
  tab = open_with_storage_full()
  expect tab.address() == Friend.sam.address()
  tab.set_storage_full(false)
  lift(tab, "happy")
  expect tab.address() == "/" and status(tab).starts_with("Sam said “happy”.")
  tab.reload()
  expect whereabouts(tab) == "From Sam" and sent_rows(tab) == [Friend.sam.row()]
  tab.visit(Friend.alex.address())
  expect whereabouts(tab) == "From Alex" and tab.address() == "/"
}

test "a link that was saved is back in the address while a later move isn't" {
  set_time_limit(120s)
  tab = open_party("/#{sams_code}")
  expect tab.address() == "/"
  tab.set_storage_full(true)
  lift(tab, "happy")
  expect tab.address() == "/#{sams_code}"
  tab.set_storage_full(false)
  lift(tab, "birthday")
  expect tab.address() == "/"
  tab.reload()
  expect bubble_of(tab, "Sam") == "Sam, on a secret: happy birthday"
  expect tab.is_visible("53 letters left")
}

test "a damaged link doesn't take the place of one that couldn't be saved" {
  tab = open_with_storage_full()
  tab.visit("/#x")
  expect status(tab).starts_with("That link is damaged") and tab.address() == Friend.sam.address()
}

test "a refused word, a move or a change of room ends an unread save's warning, even if unsaved" {
  set_time_limit(120s)
  tab = open_party(save: cut_short)
  tab.set_storage_full(each(true, false))
  if each(true, false) { tab.visit(address_of(link_to(proposal))) }
  expect status(tab) == unread_warning
  lift(tab, "zzz")
  expect status(tab) == "“zzz” isn’t in the word list."
  go_to(tab, "The Kitchen")
  expect status(tab).starts_with("Only some letters")
  tab.click("Lean in")
  expect status(tab).starts_with("You lean toward")
}

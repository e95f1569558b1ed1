// What the page does with a link in its address, whether that's good or damaged.
import test_tabs { css }

import ./helpers {
  address_of, begin_two_games, code_shown, fill_in, go_to, hall_prompt, hall_words, lift, lifts,
  link_to, open_party, proposal, sams_code, save_in, status, store_save, stored_save, whereabouts,
}

with test_tabs

test "an empty # is no link, so it's taken out of the address and nothing is stored" {
  tab = open_party("/#")
  expect whereabouts(tab) == "The Hall" and status(tab) == hall_prompt
  expect tab.address() == "/" and tab.stored_keys(:local).is_empty()
}

test "a link's code is taken out of the address, and its query stays" {
  tab = open_party("/?from=mail#{sams_code}")
  expect whereabouts(tab) == "From Sam" and tab.address() == "/?from=mail"
}

test "a link closes How to play or the list of rooms, and the keys then reach its party" {
  set_time_limit(120s)
  tab = open_party()
  tab.click(each(Text("How to play"), css(".whereabouts")))
  expect tab.count(css("dialog")) == 1
  tab.visit("/#{sams_code}")
  expect tab.count(css("dialog")) == 0 and whereabouts(tab) == "From Sam"
  tab.press("h")
  expect tab.value(css("#word")) == "h"
}

test "a link that's opened over its own form closes that, so that the remark isn't given away" {
  tab = open_party()
  tab.click("Send a remark")
  fill_in(tab, "Sam", "a question", proposal)
  tab.press("enter")
  tab.visit("/#{code_shown(tab)}")
  expect tab.is_visible("From Sam") and not tab.screen().contains("marry")
}

const damaged = "That link is damaged, so you’re still in the room that you were in."

// link.tests tries every cut and every change.
test "a damaged link says so, changes nothing, and leaves the room to be played" {
  set_time_limit(120s)
  tab = begin_two_games()
  go_to(tab, "The Hall")
  save = stored_save(tab)
  code = link_to(proposal).code
  changed = ["A", "%", "#", "?", "é"].map(char => code[..20] + char + code[21..])
  for broken in changed + [code[..1], code[..40], code[..code.size - 1], "a".repeat(10_000)] {
    tab.reload()
    expect status(tab) != damaged
    tab.visit("/#{broken}")
    expect status(tab) == damaged and tab.is_visible("35 letters left")
    expect stored_save(tab) == save
  }

  lift(tab, "you")
  expect status(tab) == "Wren said “you”. The room gets a little quieter."
}

test "a damaged link closes How to play, so that its message is seen" {
  tab = open_party()
  tab.click("How to play")
  expect tab.count(css("dialog")) == 1
  tab.visit("/#x")
  expect tab.count(css("dialog")) == 0 and status(tab) == damaged
}

test "a damaged link says so over a room that has been won" {
  tab = open_party()
  store_save(tab, save_in(1, lifts(hall_words), best: 3))
  other = open_party("/#x")
  expect status(other) == damaged
  other.click("Play it again")
  expect status(other).starts_with("Your friend Wren")
}

test "a tab stops saying that a link is damaged when it follows another into a party" {
  tab = open_party("/#x")
  expect status(tab) == damaged
  _ = open_party(address_of(link_to(proposal)))
  expect status(tab).starts_with("Your friend Sam")
}

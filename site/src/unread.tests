// A save that can't be read is never passed over without a word.
import test_tabs { BrowserTab, css }

import ./helpers {
  address_of, birthday, cut_short, go_to, hall_prompt, hall_ribbon, hall_words, lift, link_to,
  open_party, proposal, ribbon_text, sams_code, sent_rows, status, store_save, stored_save,
  unread_warning, whereabouts,
}

with test_tabs

const four_stars = `{"current":1,"visits":[[1,{"moves":[],"best":4}]]}`

test "a save that was cut in half gets a warning until the next move, and is kept" {
  set_time_limit(120s)
  tab = open_party()
  expect status(tab).starts_with("Your friend Wren")
  lift(tab, hall_words)
  save = stored_save(tab) else panic("a win is saved")
  half = save[..save.size / 2]
  store_save(tab, half, is_heard: false)
  tab.reload()
  expect status(tab) == unread_warning and ribbon_text(tab) == hall_ribbon
  expect stored_save(tab) == half
  lift(tab, "glad")
  expect status(tab) == "Wren said “glad”. The room gets a little quieter."
  tab.reload()
  expect status(tab).starts_with("Your friend Wren") and tab.is_visible("35 letters left")
  expect tab.stored(:local, "progress.unread") == half
}

test "a save with four stars or one that's cut short gets a warning, even on arriving by a link" {
  set_time_limit(120s)
  save = each(four_stars, cut_short)
  (address, title) = each((Text("/"), "The Hall"), (address_of(link_to(proposal)), "From Sam"))
  tab = open_party(address, save: save)
  expect status(tab) == unread_warning and whereabouts(tab) == title
  go_to(tab, "The Kitchen")
  expect status(tab).starts_with("Only some letters")
  expect tab.stored(:local, "progress.unread") == save
}

// How the page comes upon the save. A tab that's frozen doesn't hear it being written.
type Meeting = load | load_link | hear | miss_then_link | miss_then_move | miss_then_leave

fn meet(meeting: Meeting) -> BrowserTab {
  address = address_of(link_to(proposal))
  if meeting is :load | :load_link {
    return open_party(if meeting == :load { "/" } else { address }, save: cut_short)
  }

  tab = open_party()
  store_save(tab, cut_short, is_heard: meeting == :hear)
  match meeting {
    :miss_then_link => tab.visit(address)
    :miss_then_move => lift(tab, "cold")
    :miss_then_leave => go_to(tab, "The Gallery")
    else => {}
  }

  tab
}

test "however the page meets an unread save, it warns until the next move or change of room" {
  set_time_limit(120s)
  tab = meet(each(Meeting.all))
  expect status(tab) == unread_warning
  tab.type(css("#word"), "gl")
  tab.reload()
  expect status(tab) == unread_warning
  if each(true, false) { tab.click("Lean in") } else { go_to(tab, "The Kitchen") }
  expect status(tab) != unread_warning
  tab.reload()
  expect status(tab) != unread_warning and tab.stored(:local, "progress.unread") == cut_short
}

test "a tab that still has the game goes on with it, and doesn't warn of an unread save" {
  set_time_limit(120s)
  tab = open_party()
  lift(tab, "glad")
  store_save(tab, cut_short, is_heard: each(true, false))
  lift(tab, "cold")
  expect status(tab) == "Hugo said “cold”. The room gets a little quieter."
  tab.reload()
  expect status(tab) != unread_warning and tab.is_visible("31 letters left")
}

test "a link in another tab leaves the warning of an unread save in both, until a move in either" {
  set_time_limit(120s)
  first = open_party(address_of(link_to(proposal)), save: cut_short)
  second = open_party(address_of(link_to(proposal, name: "Jo")))
  expect status(first) == unread_warning and status(second) == unread_warning
  lift(second, "marry")
  expect status(first).starts_with("Your friend Jo")
}

test "a second link in the same tab is a change of room, which ends the warning of an unread save" {
  set_time_limit(120s)
  tab = open_party(address_of(link_to(proposal)), save: cut_short)
  tab.visit(address_of(link_to(proposal, name: "Jo")))
  expect status(tab).starts_with("Your friend Jo")
}

test "a damaged link doesn't hide the warning of an unread save" {
  expect status(open_party("/#x", save: cut_short)) == "{unread_warning} That link is damaged, too."
}

test "a sent party stays on the list after an unread save, without its moves or stars" {
  set_time_limit(120s)
  tab = open_party("/#{sams_code}")
  lift(tab, "happy birthday the book was better found sand every time that goal should count")
  expect sent_rows(tab) == ["7 pm Sam, on a secret “Happy birthday” ★★★"]
  save = stored_save(tab) else panic("a win is saved")
  store_save(tab, save[..save.size / 2], is_heard: false)
  tab.reload()
  expect whereabouts(tab) == "The Hall" and status(tab) == unread_warning
  expect sent_rows(tab) == ["7 pm Sam, on a secret ☆☆☆"]
  go_to(tab, "Sam, on")
  expect tab.is_visible("66 letters left") and status(tab) == hall_prompt.replace("Wren", "Sam")
}

// Several tabs of one browser, some of which may have missed what the others saved.
import test_tabs { BrowserTab, css }

import ./helpers {
  address_of, bubble_of, click_at, go_to, hall_ribbon, hall_words, homecoming, lift, lifts, link_to,
  open_party, proposal, ribbon_text, save_in, save_of, scene_in, sent_rows, status, store_save,
  stored_save, tap_letters, whereabouts, words_in,
}
import ./progress { Visit }

with test_tabs

test "two tabs play the same game, and neither loses the other's words" {
  set_time_limit(120s)
  (first, second) = (open_party(), open_party())
  first.type(css("#word"), "glad")
  second.type(css("#word"), "cold")
  first.press("enter")
  second.press("enter")
  expect first.is_visible("31 letters left") and second.is_visible("31 letters left")
}

test "two tabs keep each other's words in a sent party" {
  set_time_limit(120s)
  address = address_of(link_to(proposal))
  (first, second) = (open_party(address), open_party(address))
  first.type(css("#word"), "will")
  second.type(css("#word"), "marry")
  first.press("enter")
  second.press("enter")
  expect bubble_of(first, "Sam") == "Sam, on a question: will (3 letters) marry me?"
  expect ribbon_text(first) == ribbon_text(second)
}

test "tapped letters are let go when another tab changes the game" {
  set_time_limit(120s)
  (tab, other) = (open_party(), open_party())
  click_at(tab, scene_in(tab, 1, []).cells[0].middle())
  expect tab.value(css("#word")) == "w"
  lift(other, "wipe")
  expect tab.value(css("#word")) == ""

  // The kitchen's last letter is past the end of the hall's ribbon.
  go_to(other, "The Kitchen")
  click_at(tab, scene_in(tab, 2, []).cells[60].middle())
  expect tab.value(css("#word")) == "e"
  go_to(other, "The Hall")
  expect tab.value(css("#word")) == "" and tab.is_visible("35 letters left")
}

test "a tab that missed another's moves doesn't save stars for a game that isn't won" {
  set_time_limit(120s)
  tab = open_party()
  lift(tab, hall_words.replace(" feet", ""))

  // The other tab has started over.
  store_save(tab, save_in(1, lifts("fee")), is_heard: false)
  lift(tab, "feet")
  expect tab.is_visible("36 letters left")
  tab.click(css(".whereabouts"))
  expect tab.texts(css(".rooms li"))[0] == "7 pm The Hall ☆☆☆"
}

test "a tab that missed another's moves still saves the stars of a win" {
  set_time_limit(120s)
  tab = open_party()
  store_save(tab, save_in(1, lifts(hall_words.replace(" feet", ""))), is_heard: false)
  lift(tab, "feet")
  tab.click(css(".whereabouts"))
  expect tab.texts(css(".rooms li"))[0] == "7 pm The Hall “Glad you came.” ★★★"
}

test "a tab that missed another's moves doesn't put back the wrong word" {
  tab = open_party()
  lift(tab, "win")
  store_save(tab, save_in(1, [:lift("win"), :put_back(0), :lift("ice")]), is_heard: false)
  tab.click("Put back win")
  expect tab.texts(css(".misheard button")) == ["ice"]
  tab.click("Put back ice")
  expect ribbon_text(tab) == hall_ribbon
}

test "a tab that insists on a letter which another has lifted only catches up" {
  set_time_limit(120s)
  tab = open_party()
  store_save(tab, save_in(1, lifts("wipe")), is_heard: false)
  tap_letters(tab, 1, [3, 4, 5, 14])
  tab.click("Lift these letters")
  expect status(tab) == "Some of those letters have already been lifted."
  expect ribbon_text(tab) == "niccolegladyodyournigfeeuhacamhttet"
  lift(tab, hall_words.replace(" wipe", ""))
  expect tab.texts(css(".score")) == ["★★★ 0 hints, 0 misheard words put back"]
}

test "a tab that still shows an old win doesn't wipe the game that another has begun" {
  set_time_limit(120s)
  tab = open_party()
  lift(tab, hall_words)
  store_save(tab, save_in(1, lifts("glad cold")), is_heard: false)
  tab.click("Play it again")
  expect tab.is_visible("31 letters left")
}

test "a tab that missed another's change of room shows the room that its move was made in" {
  tab = open_party()
  store_save(tab, save_of(2, []), is_heard: false)
  lift(tab, "win")
  expect status(tab) == "“win” is there, but nobody said it. 5 letters are stranded."
  expect whereabouts(tab) == "The Hall"
}

test "a tab that missed another's link plays in the party that it shows, and both are kept" {
  set_time_limit(120s)
  first = open_party(address_of(link_to(proposal)))

  // The second tab is in another browser, so that the first hears nothing of what it saves.
  second = open_party(address_of(link_to(proposal)), browser: "elsewhere")
  second.visit(address_of(link_to(homecoming, name: "Jo")))
  lift(second, "home")
  store_save(first, stored_save(second), is_heard: false)
  lift(first, "will")
  expect bubble_of(first, "Sam") == "Sam, on a question: will (3 letters) (5 letters) me?"
  expect ribbon_text(first).size == words_in(link_to(proposal)).replace(" ", "").size - 4
  expect sent_rows(first) == ["7 pm Jo, on a question ☆☆☆", "7 pm Sam, on a question ☆☆☆"]
  go_to(first, "Jo, on")
  expect bubble_of(first, "Jo") == "Jo, on a question: I'm home at 7, José!"
  expect ribbon_text(first) == ribbon_text(second)
}

type Act = lift_word | lift_nonsense | insist | undo | put_back | lean_in | play_again

// What the page shows after this is done in the hall, when the save says that it's in `current`.
fn screen_after(tab: BrowserTab, act: Act, current: Int) -> Text {
  words = if act == :play_again { hall_words } else { "glad win" }
  hall = Visit { moves: lifts(words), best: 3 }
  store_save(tab, save_of(1, [(1, hall)]))
  store_save(tab, save_of(current, [(1, hall)]), is_heard: false)
  match act {
    :lift_word => lift(tab, "cold")
    :lift_nonsense => lift(tab, "zzz")
    :insist => {
      // This is "cold", with the "c" of "nice".
      tap_letters(tab, 1, [2, 4, 5, 11])
      tab.click("Lift these letters")
    }
    :undo => tab.click("Undo")
    :put_back => tab.click("Put back win")
    :lean_in => tab.click("Lean in")
    :play_again => tab.click("Play it again")
  }

  tab.screen()
}

test "whatever is done in a room looks the same, wherever other tabs have gone" {
  set_time_limit(120s)
  tab = open_party()
  act = each(Act.all)
  expect screen_after(tab, act, 3) == screen_after(tab, act, 1)
}

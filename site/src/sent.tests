// Opening, playing and keeping a party that someone has sent.
import test_tabs { BrowserTab, css }

import ./helpers {
  address_of, birthday, bubble_of, fill_in, go_to, hall_words, homecoming, letters_of, lift, lifts,
  link_to, love_note, open_party, proposal, ribbon_text, save_in, sent_rows, status, store_save,
  stored_save, whereabouts, words_in,
}

with test_tabs

test "a link opens the same party in any browser, and its guests' words win it" {
  set_time_limit(120s)
  link = link_to(proposal)
  (tab, other) = (open_party(address_of(link)), open_party(address_of(link), browser: "phone"))
  expect tab.screen() == other.screen()
  expect bubble_of(tab, "Sam") == "Sam, on a question: (4 letters) (3 letters) (5 letters) me?"
  expect letters_of(tab, "Sam") == "willyoumarry"
  expect status(tab).starts_with("Your friend Sam is being drowned out.")
  expect not tab.screen().contains("Wren") and not tab.screen().contains("marry")
  lift(tab, words_in(link))
  expect status(tab) == "The room falls quiet. Sam turns around: “Will you marry me?”"
  expect tab.name_of(css(".score .stars")) == "3 of 3 stars"
  expect sent_rows(tab) == ["7 pm Sam, on a question “Will you marry me?” ★★★"]
  tab.click("Play it again")
  expect tab.texts(css(".stage li")) == other.texts(css(".stage li"))
  expect ribbon_text(tab) == ribbon_text(other)
}

test "only a sender's hidden letters are hints, and a win leads back to the room that was left" {
  set_time_limit(120s)
  tab = open_party()
  go_to(tab, "The Gallery")
  tab.visit(address_of(link_to(homecoming)))
  expect bubble_of(tab, "Sam") == "Sam, on a question: I'm (4 letters) at 7, José!"
  for letter in ["h", "o", "m", "e"] {
    tab.press_in("Lean toward Sam", "enter")
    expect status(tab) == "You lean toward Sam, and catch the letter “{letter}”."
  }

  tab.press_in("Lean toward Sam", "enter")
  expect status(tab) == "There’s nothing more to catch from Sam just now."
  lift(tab, words_in(link_to(homecoming)))
  expect tab.texts(css(".score")) == ["★★☆ 4 hints, 0 misheard words put back"]
  expect status(tab) == "The room falls quiet. Sam turns around: “I'm HOME at 7, José!”"
  tab.click("Back to the evening")
  expect whereabouts(tab) == "The Gallery"
}

test "a cake doesn't give a birthday away" {
  set_time_limit(120s)
  link = link_to(birthday, :hall, "Sam", "a secret")
  tab = open_party(address_of(link))
  expect bubble_of(tab, "Sam") == "Sam, on a secret: (5 letters) (8 letters)🎂"
  expect letters_of(tab, "Sam") == "happybirthday" and not tab.screen().contains("birthday")
  lift(tab, words_in(link))
  expect status(tab) == "The room falls quiet. Sam turns around: “Happy birthday🎂”"
  expect tab.name_of(css(".score .stars")) == "3 of 3 stars"
}

test "nor does a skin tone" {
  set_time_limit(120s)
  tab = open_party()
  tab.click("Send a remark")
  fill_in(tab, "Sam", "a secret", "Happy birthday🏽")
  expect tab.texts(css("mark")) == ["Happy", "birthday"]
  tab.click("Make a link")
  link = link_to("Happy birthday🏽", :hall, "Sam", "a secret")
  expect tab.value("Your link").ends_with(address_of(link))
  tab.visit(address_of(link))
  expect bubble_of(tab, "Sam") == "Sam, on a secret: (5 letters) (8 letters)🏽"
  expect letters_of(tab, "Sam") == "happybirthday"
  lift(tab, words_in(link))
  expect status(tab) == "The room falls quiet. Sam turns around: “Happy birthday🏽”"
}

test "marks are read out in their places, and are never hints" {
  set_time_limit(120s)
  link = link_to(love_note)
  tab = open_party(address_of(link))
  expect bubble_of(tab, "Sam") == "Sam, on a question: (“(4 letters) (3 letters)…”) ❤️(3 letters)❤️"
  for letter in "loveyoumum".chars {
    tab.press_in("Lean toward Sam", "enter")
    expect status(tab) == "You lean toward Sam, and catch the letter “{letter}”."
  }

  tab.press_in("Lean toward Sam", "enter")
  expect status(tab) == "There’s nothing more to catch from Sam just now."
  lift(tab, words_in(link))
  expect tab.texts(css(".score")) == ["★☆☆ 10 hints, 0 misheard words put back"]
  expect bubble_of(tab, "Sam") == "Sam, on a question: {love_note}"
}

test "the longest word can be typed, a key at a time, and lifted by Enter or Space" {
  set_time_limit(120s)
  tab = open_party(address_of(link_to("Congratulations!")))
  for char in "congratulations".chars { tab.press("{char}") }
  tab.press(each("enter", "space"))
  expect status(tab) == "Sam said “congratulations”. The room gets a little quieter."
}

test "a name that looks like markup is shown as it was typed" {
  tab = open_party(address_of(link_to(proposal, name: "<b>Al</b>")))
  expect whereabouts(tab) == "From <b>Al</b>" and tab.is_visible("Lean toward <b>Al</b>")
  expect sent_rows(tab) == ["7 pm <b>Al</b>, on a question ☆☆☆"]
}

// The save is from before there were links. Then "marry" is lifted and a hint is taken.
fn begin_two_games() -> BrowserTab {
  tab = open_party()
  store_save(tab, `{"current":1,"visits":[[1,{"moves":[{"lift":"glad"}],"best":0}]]}`)
  tab.visit(address_of(link_to(proposal)))
  lift(tab, "marry")
  tab.press_in("Lean toward Sam", "enter")
  tab
}

const begun = "Sam, on a question: w(4 letters) (3 letters) marry me?"

test "a sent party is kept apart from the rooms, and its link resumes it" {
  set_time_limit(120s)
  tab = begin_two_games()
  tab.reload()
  expect bubble_of(tab, "Sam") == begun
  go_to(tab, "The Hall")
  tab.reload()
  expect whereabouts(tab) == "The Hall" and tab.is_visible("35 letters left")
  expect sent_rows(tab) == ["7 pm Sam, on a question ☆☆☆"]
  lift(tab, hall_words.replace("glad ", ""))
  expect tab.texts(css(".score")) == ["★★★ 0 hints, 0 misheard words put back"]

  tab.visit(address_of(link_to(proposal)))
  expect bubble_of(tab, "Sam") == begun and sent_rows(tab).size == 1
  tab.visit(address_of(link_to(proposal, :roof)))
  expect bubble_of(tab, "Sam") == "Sam, on a question: (4 letters) (3 letters) (5 letters) me?"
  expect sent_rows(tab) == ["dawn Sam, on a question ☆☆☆", "7 pm Sam, on a question ☆☆☆"]

  tab.click(css(".whereabouts"))
  tab.click(css(".sent button", showing: "7 pm"))
  lift(tab, words_in(link_to(proposal)).replace("marry", ""))
  expect tab.texts(css(".score")) == ["★★★ 1 hint, 0 misheard words put back"]
}

// This link and this save were both made by the first release.
test "a game that was begun from an old link goes on, with the same words given" {
  set_time_limit(120s)
  code = "eyJuIjoiU2FtIiwidCI6ImEgcXVlc3Rpb24iLCJyIjoiSGFwcHkgYmlydGhkYXnwn46CIiwicCI6ImhhbGwi"
    + "LCJlIjowfQ30c8b6a7"
  tab = open_party()
  save = `{"current":1,"visits":[],"current_code":null,`
    + `"sent":{"CODE":{"moves":[{"lift":"happy"}],"best":0}}}`
  store_save(tab, save.replace("CODE", code))
  expect sent_rows(tab) == ["7 pm Sam, on a question ☆☆☆"]
  tab.visit("/#{code}")
  expect bubble_of(tab, "Sam") == "Sam, on a question: happy birthday🎂"
  expect ribbon_text(tab) == "shenocoubodldsleflepysybutsawslotheallrudaywlyg"
  expect sent_rows(tab).size == 1
}

const damaged = "That link is damaged, so you’re still in the room that you were in."

// link.tests tries every cut and every change.
test "a damaged link says so, changes nothing, and leaves the room to be played" {
  set_time_limit(120s)
  tab = begin_two_games()
  go_to(tab, "The Hall")
  save = stored_save(tab)
  code = link_to(proposal).code
  changed = ["A", "%", "#", "?", "é"].map(char => code[..20] + char + code[21..])
  for broken in changed + [code[..1], code[..40], code[..code.size - 1], "a".repeat(10_000)] {
    tab.reload()
    expect status(tab) != damaged
    tab.visit("/#{broken}")
    expect status(tab) == damaged and tab.is_visible("35 letters left")
    expect stored_save(tab) == save
  }

  lift(tab, "you")
  expect status(tab) == "Wren said “you”. The room gets a little quieter."
}

test "a damaged link says so over a room that has been won" {
  tab = open_party()
  store_save(tab, save_in(1, lifts(hall_words), best: 3))
  other = open_party("/#x")
  expect status(other) == damaged
  other.click("Play it again")
  expect status(other).starts_with("Your friend Wren")
}

test "a tab stops saying so when it follows another into a party" {
  tab = open_party("/#x")
  expect status(tab) == damaged
  _ = open_party(address_of(link_to(proposal)))
  expect status(tab).starts_with("Your friend Sam")
}

test "a tab that missed another's link plays in the party that it shows, and both are kept" {
  set_time_limit(120s)
  first = open_party(address_of(link_to(proposal)))

  // The second tab is in another browser, so that the first hears nothing of what it saves.
  second = open_party(address_of(link_to(proposal)), browser: "elsewhere")
  second.visit(address_of(link_to(homecoming, name: "Jo")))
  lift(second, "home")
  store_save(first, stored_save(second), is_heard: false)
  lift(first, "will")
  expect bubble_of(first, "Sam") == "Sam, on a question: will (3 letters) (5 letters) me?"
  expect ribbon_text(first).size == words_in(link_to(proposal)).replace(" ", "").size - 4
  expect sent_rows(first) == ["7 pm Jo, on a question ☆☆☆", "7 pm Sam, on a question ☆☆☆"]
  go_to(first, "Jo, on")
  expect bubble_of(first, "Jo") == "Jo, on a question: I'm home at 7, José!"
  expect ribbon_text(first) == ribbon_text(second)
}

test "two tabs keep each other's words in a sent party" {
  set_time_limit(120s)
  address = address_of(link_to(proposal))
  (first, second) = (open_party(address), open_party(address))
  first.type(css("#word"), "will")
  second.type(css("#word"), "marry")
  first.press("enter")
  second.press("enter")
  expect bubble_of(first, "Sam") == "Sam, on a question: will (3 letters) marry me?"
  expect ribbon_text(first) == ribbon_text(second)
}

test "a link can be played with no room to save it" {
  tab = open_party()
  tab.set_storage_full(true)
  tab.visit(address_of(link_to(proposal)))
  lift(tab, "will marry")
  expect bubble_of(tab, "Sam") == "Sam, on a question: will (3 letters) marry me?"
}

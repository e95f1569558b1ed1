// Playing a party that someone has sent.
import test_tabs { css }

import ./helpers {
  address_of, bubble_of, go_to, homecoming, letters_of, lift, link_to, open_party, proposal,
  ribbon_text, sent_rows, status, whereabouts, words_in,
}

with test_tabs

test "a link opens the same party in any browser, and its guests' words win it" {
  set_time_limit(120s)
  link = link_to(proposal)
  (tab, other) = (open_party(address_of(link)), open_party(address_of(link), browser: "phone"))
  expect tab.screen() == other.screen()
  expect bubble_of(tab, "Sam") == "Sam, on a question: (4 letters) (3 letters) (5 letters) me?"
  expect letters_of(tab, "Sam") == "willyoumarry"
  expect status(tab).starts_with("Your friend Sam is being drowned out.")
  expect not tab.screen().contains("Wren") and not tab.screen().contains("marry")
  lift(tab, words_in(link))
  expect status(tab) == "The room falls quiet. Sam turns around: “Will you marry me?”"
  expect tab.name_of(css(".score .stars")) == "3 of 3 stars"
  expect sent_rows(tab) == ["7 pm Sam, on a question “Will you marry me?” ★★★"]
  tab.click("Play it again")
  expect tab.texts(css(".stage li")) == other.texts(css(".stage li"))
  expect ribbon_text(tab) == ribbon_text(other)
}

test "only a sender's hidden letters are hints, and a win leads back to the room that was left" {
  set_time_limit(120s)
  tab = open_party()
  go_to(tab, "The Gallery")
  tab.visit(address_of(link_to(homecoming)))
  expect bubble_of(tab, "Sam") == "Sam, on a question: I'm (4 letters) at 7, José!"
  for letter in ["h", "o", "m", "e"] {
    tab.press_in("Lean toward Sam", "enter")
    expect status(tab) == "You lean toward Sam, and catch the letter “{letter}”."
  }

  tab.press_in("Lean toward Sam", "enter")
  expect status(tab) == "There’s nothing more to catch from Sam just now."
  lift(tab, words_in(link_to(homecoming)))
  expect tab.texts(css(".score")) == ["★★☆ 4 hints, 0 misheard words put back"]
  expect status(tab) == "The room falls quiet. Sam turns around: “I'm HOME at 7, José!”"
  tab.click("Back to the evening")
  expect whereabouts(tab) == "The Gallery"
}

test "the longest word can be typed, a key at a time, and lifted by Enter or Space" {
  set_time_limit(120s)
  tab = open_party(address_of(link_to("Congratulations!")))
  for char in "congratulations".chars { tab.press("{char}") }
  tab.press(each("enter", "space"))
  expect status(tab) == "Sam said “congratulations”. The room gets a little quieter."
}

test "a name that looks like markup is shown as it was typed" {
  tab = open_party(address_of(link_to(proposal, name: "<b>Al</b>")))
  expect whereabouts(tab) == "From <b>Al</b>" and tab.is_visible("Lean toward <b>Al</b>")
  expect sent_rows(tab) == ["7 pm <b>Al</b>, on a question ☆☆☆"]
}

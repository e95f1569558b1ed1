// A sent party whose remark has marks round its hidden words.
import test_tabs { css }

import ./helpers {
  address_of, birthday, bubble_of, fill_in, letters_of, lift, link_to, love_note, open_party,
  status, words_in,
}

with test_tabs

test "a cake doesn't give a birthday away" {
  set_time_limit(120s)
  link = link_to(birthday, :hall, "Sam", "a secret")
  tab = open_party(address_of(link))
  expect bubble_of(tab, "Sam") == "Sam, on a secret: (5 letters) (8 letters)🎂"
  expect letters_of(tab, "Sam") == "happybirthday" and not tab.screen().contains("birthday")
  lift(tab, words_in(link))
  expect status(tab) == "The room falls quiet. Sam turns around: “Happy birthday🎂”"
  expect tab.name_of(css(".score .stars")) == "3 of 3 stars"
}

test "a skin tone doesn't give a birthday away, in the form or in the party" {
  set_time_limit(120s)
  tab = open_party()
  tab.click("Send a remark")
  fill_in(tab, "Sam", "a secret", "Happy birthday🏽")
  expect tab.texts(css("mark")) == ["Happy", "birthday"]
  tab.click("Make a link")
  link = link_to("Happy birthday🏽", :hall, "Sam", "a secret")
  expect tab.value("Your link").ends_with(address_of(link))
  tab.visit(address_of(link))
  expect bubble_of(tab, "Sam") == "Sam, on a secret: (5 letters) (8 letters)🏽"
  expect letters_of(tab, "Sam") == "happybirthday"
  lift(tab, words_in(link))
  expect status(tab) == "The room falls quiet. Sam turns around: “Happy birthday🏽”"
}

test "marks are read out in their places, and are never hints" {
  set_time_limit(120s)
  link = link_to(love_note)
  tab = open_party(address_of(link))
  expect bubble_of(tab, "Sam") == "Sam, on a question: (“(4 letters) (3 letters)…”) ❤️(3 letters)❤️"
  for letter in "loveyoumum".chars {
    tab.press_in("Lean toward Sam", "enter")
    expect status(tab) == "You lean toward Sam, and catch the letter “{letter}”."
  }

  tab.press_in("Lean toward Sam", "enter")
  expect status(tab) == "There’s nothing more to catch from Sam just now."
  lift(tab, words_in(link))
  expect tab.texts(css(".score")) == ["★☆☆ 10 hints, 0 misheard words put back"]
  expect bubble_of(tab, "Sam") == "Sam, on a question: {love_note}"
}

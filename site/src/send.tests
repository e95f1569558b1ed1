import test_tabs { BrowserTab, css }

import ./dealing { deal_sent }
import ./helpers {
  address_of, birthday, code_shown, fill_in, hall_words, homecoming, lift, link_to, love_note,
  open_party, proposal, ribbon_text, stored_save, words_in,
}

with test_tabs

fn open_form() -> BrowserTab {
  tab = open_party()
  tab.click("Send a remark")
  tab
}

test "the form shows what will be hidden, makes a link to copy, and changes no game" {
  set_time_limit(120s)
  tab = open_party()
  lift(tab, "glad")
  (save, ribbon) = (stored_save(tab), ribbon_text(tab))
  tab.click("Send a remark")
  expect tab.count(css(".problem")) == 0
  fill_in(tab, "Sam", "a question", "Will you mar")
  expect tab.texts(css("mark")) == ["Will", "you", "mar"]
  tab.type("Remark", proposal)
  expect tab.texts(css(".preview")) == ["Will be hidden: Will you marry"]
  tab.click("Make a link")
  expect tab.is_focused("Your link") and code_shown(tab) == link_to(proposal).code
  tab.click("Copy")
  expect tab.copied() == tab.value("Your link") and tab.is_visible("Copied.")
  expect tab.value("Your link").starts_with("http") and tab.value("Your link").contains("/#")

  tab.type("Room", "The Roof")
  tab.type("Remark", homecoming)
  expect tab.texts(css("mark")) == ["HOME"] and not tab.is_visible("Copied.")
  expect code_shown(tab) == link_to(homecoming, :roof).code
  tab.click("Close")
  expect stored_save(tab) == save and ribbon_text(tab) == ribbon
  expect tab.value(css("#word")) == ""
}

test "a mistake is explained, keeps the text and makes no link" {
  set_time_limit(120s)
  tab = open_form()
  longest = "Thank you for everything, Otto"
  fill_in(tab, "Christabella", "our anniversary", longest)
  tab.press("enter")
  expect tab.texts(css("mark")) == ["Thank", "you", "for", "everything"]
  mistakes = [
    ("Remark", "Hi Sam", "The remark hides nothing. It needs a word that’s in the game’s list."),
    (
      "Remark",
      "Thank you for everything, Mabel",
      "The remark has 31 characters, and the most is 30.",
    ),
    ("Your name", "   ", "The name can’t be blank."),
    ("Your name", "Christabellas", "The name has 13 characters, and the most is 12."),
    ("Topic", "our anniversary!", "The topic has 16 characters, and the most is 15."),
  ]

  for (field, text, reason) in mistakes {
    expect tab.count(css("#link")) == 1
    right = tab.value(field)
    tab.type(field, text)
    tab.click("Make a link")
    expect tab.texts(css(".problem")) == [reason] and tab.count(css("#link")) == 0
    expect tab.value(field) == text and tab.is_focused(field)
    tab.type(field, right)
  }
}

test "the form shows hidden words without their marks, and they're the sender's in its party" {
  set_time_limit(120s)
  tab = open_form()
  remarks = [
    (birthday, "Happy birthday"),
    (love_note, "Love you Mum"),
    ("Merry Christmas!", "Merry Christmas"),
    ("I'm pregnant!", "pregnant"),
    ("See you on Friday:)", "See you Friday"),
    ("Congratulations, you did well!", "Congratulations you did well"),
    ("Will you marry me?", "Will you marry"),
    ("I'm HOME at 7, José!", "HOME"),
    ("*sorry* (about) “every” night…", "sorry about every night"),
  ]

  for (remark, hidden) in remarks {
    fill_in(tab, "Sam", "a secret", remark)
    expect tab.texts(css("mark")).join(" ") == hidden
    tab.click("Make a link")
    party = deal_sent(Link.read(code_shown(tab)) else panic("the link is damaged"))
    expect party.friend().remark.text == hidden.lower_ascii()
  }
}

test "marks alone, and words with a mark, an accent or a digit in them, make no link" {
  set_time_limit(120s)
  tab = open_form()
  for remark in [
    "Mother's well-done ros\u{e9} 4you",
    "Mother's well-done rose\u{301} 4you",
    "?! 🎂 …",
  ] {
    fill_in(tab, "Sam", "a secret", remark)
    tab.click("Make a link")
    expect tab.count(css("mark")) == 0 and tab.count(css("#link")) == 0
    expect tab.texts(css(".problem"))
      == ["The remark hides nothing. It needs a word that’s in the game’s list."]
  }
}

test "a character that doesn't print is the one problem with a remark, which gets the focus" {
  tab = open_form()
  fill_in(tab, "Sam", "a secret", "Love you\u{200b}")
  tab.click("Make a link")
  expect tab.texts(css(".problem")) == ["The remark has a character that doesn’t print."]
  expect tab.count(css("#link")) == 0 and tab.is_focused("Remark")
}

test "an empty form says all that's missing" {
  tab = open_form()
  tab.click("Make a link")
  expect tab.texts(css(".problem"))
    == ["The name can’t be blank.", "The topic can’t be blank.", "The remark can’t be blank."]
}

test "the form can be reached from a won room, and by Send one back" {
  set_time_limit(120s)
  tab = open_party()
  lift(tab, hall_words)
  expect not tab.is_visible("Send one back")
  tab.click("Send a remark")
  tab.click("Close")
  tab.visit(address_of(link_to(proposal)))
  lift(tab, words_in(link_to(proposal)))
  tab.click("Send one back")
  expect tab.is_focused("Your name") and tab.value("Remark") == ""
}

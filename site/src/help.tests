import test_tabs { css }

import ./helpers { open_party }

with test_tabs

test "letters that are pressed over the help don't reach the game" {
  tab = open_party()
  tab.click("How to play")
  expect tab.texts(css(".example .first")).join("") == "cake"
  tab.press("g")
  tab.click("Back to the party")
  expect tab.value(css("#word")) == ""
}

test "How to play warns that a real word may be missing" {
  tab = open_party()
  tab.click("How to play")
  expect tab.has_text(css(".help"), "a real word may be missing")
}

test "How to play explains insisting, by tapping and by the keys" {
  tab = open_party()
  tab.click("How to play")
  expect tab.count(css(".help li"), showing: "Lift these letters") == 2
}

test "How to play explains sending, and where a sent party is kept" {
  tab = open_party()
  tab.click("How to play")
  expect tab.has_text(css(".help"), "Send a remark") and tab.has_text(css(".help"), "Sent to you")
}

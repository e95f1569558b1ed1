// Playing a room by typing.
import test_tabs { css, wait }

import ./helpers { go_to, hall_ribbon, hall_words, lift, open_party, ribbon_text, status }

with test_tabs

test "a spoken word leaves the ribbon, and Undo brings it back" {
  tab = open_party()
  expect ribbon_text(tab) == hall_ribbon and tab.is_disabled("Undo")
  lift(tab, "WIPE")
  expect ribbon_text(tab) == "niccolegladyodyournigfeeuhacamhttet"
  expect tab.is_visible("35 letters left") and tab.value(css("#word")) == ""
  tab.click("Undo")
  expect ribbon_text(tab) == hall_ribbon and status(tab) == "“wipe” is back on the ribbon."
}

test "Undo puts back the latest word" {
  tab = open_party()
  lift(tab, "glad cold hat")
  tab.click("Undo")
  expect status(tab) == "“hat” is back on the ribbon."
  tab.click("Undo")
  expect status(tab) == "“cold” is back on the ribbon." and tab.is_visible("35 letters left")
}

test "Lean in is off once every letter that's left is stranded" {
  set_time_limit(120s)
  tab = open_party()
  lift(tab, "win ice glad cold you your came hat night")
  expect not tab.is_disabled("Lean in")
  lift(tab, "fee")
  expect ribbon_text(tab) == "pet" and tab.is_disabled("Lean in")
}

test "one last letter that's stranded is counted in the singular, and is no hint" {
  set_time_limit(120s)
  tab = open_party()
  lift(tab, "glad you came hat cold night wipe your feet ice")
  expect tab.is_visible("1 letter left") and tab.is_disabled("Lean in")
  expect status(tab) == "“ice” is only part of somebody’s word. 1 letter is stranded."
}

test "the keyboard can choose which guest to lean toward" {
  tab = open_party()

  // Lean in would choose Otto. Yuki is the last guest, just before the field.
  tab.press("shift+tab")
  tab.press("enter")
  expect status(tab) == "You lean toward Yuki, and catch the letter “n”."
}

test "a refused word changes nothing, and the page says why" {
  tab = open_party()
  lift(tab, "we")
  expect status(tab) == "Words have three letters or more."
  lift(tab, "café")
  expect status(tab) == "“café” isn’t in the word list."
  lift(tab, "twin")
  tab.press("enter")
  expect status(tab) == "“twin” doesn’t appear in order along the ribbon."
  expect ribbon_text(tab) == hall_ribbon
}

test "accidents strand letters, and can be put back in any order" {
  tab = open_party()
  lift(tab, "ice")
  expect status(tab) == "“ice” is only part of somebody’s word. 1 letter is stranded."
  lift(tab, "cold win")
  expect status(tab) == "“win” is there, but nobody said it. 2 letters are stranded."
  expect tab.texts(css(".misheard button")) == ["ice", "win"]
  tab.double_click("Put back ice")
  expect tab.texts(css(".misheard button")) == ["win"]
  expect ribbon_text(tab) == "iceglapedyoyournigfeeuhacamhttet"
}

test "the field warns of letters that aren't in order, and a space lifts the word" {
  tab = open_party()
  tab.type(css("#word"), "tw")
  expect tab.attribute(css("#word"), "aria-invalid") == "true"
  tab.press("escape")
  expect tab.attribute(css("#word"), "aria-invalid") == "false"
  tab.type(css("#word"), "glad you ca")
  expect tab.is_visible("32 letters left") and tab.value(css("#word")) == "ca"
}

test "typing carries on after a click on a button" {
  tab = open_party()
  lift(tab, "hat cold")
  tab.click("Undo")
  for key in ["y", "o", "u", "enter"] { tab.press(key) }
  expect status(tab) == "Wren said “you”. The room gets a little quieter."
}

test "after a click on a button, a capital reaches the field, and a key with Ctrl or Alt doesn't" {
  tab = open_party()
  lift(tab, "cold")
  tab.click("Undo")
  for key in ["ctrl+g", "alt+g"] {
    tab.press(key)
    expect tab.value(css("#word")) == ""
  }

  tab.press("shift+g")
  expect tab.value(css("#word")) == "G"
}

test "a letter that's pressed after a win isn't kept for the next game" {
  set_time_limit(120s)
  tab = open_party()
  lift(tab, hall_words)
  tab.press("g")
  tab.click("Play it again")
  expect tab.value(css("#word")) == "" and tab.is_visible("39 letters left")
}

test "a heard word fills in its own speaker's bubble, and an accident fills in none" {
  tab = open_party()
  lift(tab, "you night ice")
  bubbles = tab.texts(css(".stage li")).map(text => text.cut_text(", on ").1 else "")
  expect bubbles.sorted() == [
    "clothes: (4 letters) (3 letters)",
    "seeing you: (4 letters) you (4 letters)",
    "the doormat: (4 letters) (4 letters) (4 letters)",
    "the weather: (4 letters) night",
  ]
}

test "the guests' words win, and the last one ends the game" {
  set_time_limit(120s)
  tab = open_party()
  lift(tab, "glad you came nice hat cold night wipe your")
  expect ribbon_text(tab) == "feet" and not tab.is_visible("Play it again")
  lift(tab, "feet")
  expect status(tab) == "The room falls quiet. Wren turns around: “Glad you came.”"
  expect tab.name_of(css(".score .stars")) == "3 of 3 stars"
  tab.click("Play it again")
  expect ribbon_text(tab) == hall_ribbon
}

test "any complete separation wins" {
  set_time_limit(120s)
  tab = open_party()
  lift(tab, "win ice glad cold you your came hat night")
  expect ribbon_text(tab) == "pefeet"
  lift(tab, "pet fee")
  expect status(tab) == "You cleared it your own way! Wren turns around: “Glad you came.”"
}

test "the sound starts off, and a game can be played through with it on" {
  set_time_limit(120s)
  tab = open_party()
  expect tab.attribute("Sound", "aria-pressed") == "false"
  tab.click("Sound")
  expect tab.attribute("Sound", "aria-pressed") == "true"
  wait(1s)
  lift(tab, "win ice glad cold you your came hat night pet fee")
  tab.click("On to The Kitchen")
  wait(1s)
  tab.click("Sound")
  expect tab.attribute("Sound", "aria-pressed") == "false"
}

test "a held key, which fits in thousands of ways, doesn't hang the page" {
  tab = open_party()
  go_to(tab, "The Roof")
  lift(tab, "eeeeeeeeeeeeee")
  expect status(tab) == "“eeeeeeeeeeeeee” isn’t in the word list."
}

test "random clicks and keys never panic" {
  set_time_limit(120s)
  open_party().run_random_steps(60)
}

test "an everyday word that runs along the ribbon is lifted" {
  tab = open_party()
  lift(tab, "clod")
  expect status(tab) == "“clod” is there, but nobody said it. 4 letters are stranded."
}

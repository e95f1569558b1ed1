// The list of rooms, and going from one to another.
import test_tabs { css }

import ./helpers {
  go_to, hall_words, lift, lifts, open_party, save_in, save_of, store_save, whereabouts,
}
import ./progress { Visit }

with test_tabs

test "the list keeps a room's best stars, and gives away only the remarks that were heard" {
  set_time_limit(120s)
  tab = open_party()
  lift(tab, hall_words)
  tab.click("Play it again")
  for _ in 0..2 {
    lift(tab, "win")
    tab.click("Put back win")
  }

  lift(tab, hall_words)
  expect tab.texts(css(".score")) == ["★★☆ 0 hints, 2 misheard words put back"]
  tab.click(css(".whereabouts"))
  rows = tab.texts(css(".rooms li"))
  expect rows[..2] == ["7 pm The Hall “Glad you came.” ★★★", "8 pm The Kitchen ☆☆☆"]
}

test "six slips earn two stars and seven earn one, and the list keeps the two" {
  set_time_limit(120s)
  tab = open_party()
  for _ in 0..6 { tab.click("Lean in") }
  lift(tab, hall_words)
  expect tab.texts(css(".score")) == ["★★☆ 6 hints, 0 misheard words put back"]
  tab.click("Play it again")
  for _ in 0..6 { tab.click("Lean in") }
  lift(tab, "win")
  tab.click("Put back win")
  lift(tab, hall_words)
  expect tab.texts(css(".score")) == ["★☆☆ 6 hints, 1 misheard word put back"]
  tab.click(css(".whereabouts"))
  expect tab.texts(css(".rooms li"))[0] == "7 pm The Hall “Glad you came.” ★★☆"
}

test "the after-party follows the roof" {
  set_time_limit(120s)
  tab = open_party()
  go_to(tab, "The Roof")
  lift(tab, "here comes the sun anyone want eggs and coffee best party this year")
  lift(tab, "meet your new neighbor")
  tab.click("On to After-party 1")
  expect whereabouts(tab) == "After-party 1"
}

test "starting a room over leaves the other rooms' words" {
  set_time_limit(120s)
  tab = open_party()
  lift(tab, "glad")
  go_to(tab, "The Kitchen")
  lift(tab, "saved you some cake this cheese smells who burnt the toast more ice please")
  tab.click("Play it again")
  expect tab.is_visible("61 letters left")
  go_to(tab, "The Hall")
  expect tab.is_visible("35 letters left")
}

test "the next room, and the list's last after-party, are the first that haven't been won" {
  set_time_limit(120s)
  tab = open_party()
  won = Visit { best: 1 }
  store_save(tab, save_of(1, [(2, won), (3, won), (11, won)]))
  lift(tab, hall_words)
  expect tab.is_visible("On to The Ballroom")
  tab.click(css(".whereabouts"))
  expect tab.texts(css(".rooms b"))[10..] == ["After-party 1", "After-party 2"]
  expect tab.texts(css(".rooms li"))[11] == "later After-party 2 ☆☆☆"
}

test "an after-party that's being played again can be left, and found again" {
  tab = open_party()
  store_save(tab, save_in(11, lifts("the"), best: 1))
  go_to(tab, "The Hall")
  go_to(tab, "After-party 1")
  expect tab.is_visible("57 letters left")
}

test "an after-party that has been begun is listed once" {
  tab = open_party()
  go_to(tab, "After-party 1")
  lift(tab, "the")
  tab.click(css(".whereabouts"))
  expect tab.texts(css(".rooms b"))[9..] == ["The Roof", "After-party 1"]
}

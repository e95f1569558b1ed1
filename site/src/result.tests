// Where the focus goes during the finale.
import test_tabs { css, wait }

import ./helpers { hall_ribbon, hall_words, lift, open_party, ribbon_text, whereabouts }

with test_tabs

test "a win leads on to the next room, but a second Enter doesn't skip the finale" {
  set_time_limit(120s)
  tab = open_party()
  lift(tab, hall_words)
  tab.press("enter")
  wait(3s)
  expect tab.is_focused("On to The Kitchen")
  tab.press("enter")
  expect whereabouts(tab) == "The Kitchen" and tab.is_visible("61 letters left")
  expect tab.is_focused(css("#word"))
}

test "Enter plays the room again, if the player has moved there during the finale" {
  set_time_limit(120s)
  tab = open_party()
  lift(tab, hall_words)
  tab.focus("Play it again")
  wait(3s)
  tab.press("enter")
  expect ribbon_text(tab) == hall_ribbon
}

test "the focus stays on any button that the player gives it to during the finale" {
  set_time_limit(120s)
  tab = open_party()
  lift(tab, hall_words)
  for tabs in 0..tab.count(css("button")) {
    // A reload starts the page's timers again.
    tab.reload()
    tab.focus(css(".whereabouts"))
    for _ in 0..tabs { tab.press("tab") }
    focused = tab.name_of(css(":focus"))
    wait(4s)
    expect tab.name_of(css(":focus")) == focused
  }
}

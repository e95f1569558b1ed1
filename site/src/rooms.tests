import test_tabs { BrowserTab, css, wait }

import ./helpers {
  go_to, hall_ribbon, hall_words, lift, lifts, open_party, ribbon_text, save_in, save_of, status,
  store_save, tap_letters, whereabouts,
}
import ./progress { Visit }

with test_tabs

test "a win leads on to the next room, but a second Enter doesn't skip the finale" {
  set_time_limit(120s)
  tab = open_party()
  lift(tab, hall_words)
  tab.press("enter")
  wait(3s)
  expect tab.is_focused("On to The Kitchen")
  tab.press("enter")
  expect whereabouts(tab) == "The Kitchen" and tab.is_visible("61 letters left")
  expect tab.is_focused(css("#word"))
}

test "Enter plays the room again, if the player has moved there during the finale" {
  set_time_limit(120s)
  tab = open_party()
  lift(tab, hall_words)
  tab.focus("Play it again")
  wait(3s)
  tab.press("enter")
  expect ribbon_text(tab) == hall_ribbon
}

test "the focus stays on any button that the player gives it to during the finale" {
  set_time_limit(120s)
  tab = open_party()
  lift(tab, hall_words)
  for tabs in 0..tab.count(css("button")) {
    // A reload starts the page's timers again.
    tab.reload()
    tab.focus(css(".whereabouts"))
    for _ in 0..tabs { tab.press("tab") }
    focused = tab.name_of(css(":focus"))
    wait(4s)
    expect tab.name_of(css(":focus")) == focused
  }
}

test "each room keeps its words through a reload" {
  tab = open_party()
  lift(tab, "glad win")
  go_to(tab, "The Kitchen")
  lift(tab, "cheese")
  tab.reload()
  expect tab.is_visible("55 letters left")
  tab.type(css("#word"), "toa")
  go_to(tab, "The Hall")
  expect tab.is_visible("32 letters left") and tab.is_visible("Put back win")
  expect tab.value(css("#word")) == ""
  expect status(tab) == "5 letters are stranded. Carry on, or put a word back."
}

test "the list keeps a room's best stars, and gives away only the remarks that were heard" {
  set_time_limit(120s)
  tab = open_party()
  lift(tab, hall_words)
  tab.click("Play it again")
  for _ in 0..2 {
    lift(tab, "win")
    tab.click("Put back win")
  }

  lift(tab, hall_words)
  expect tab.texts(css(".score")) == ["★★☆ 0 hints, 2 misheard words put back"]
  tab.click(css(".whereabouts"))
  rows = tab.texts(css(".rooms li"))
  expect rows[..2] == ["7 pm The Hall “Glad you came.” ★★★", "8 pm The Kitchen ☆☆☆"]
}

test "the after-party follows the roof" {
  set_time_limit(120s)
  tab = open_party()
  go_to(tab, "The Roof")
  lift(tab, "here comes the sun anyone want eggs and coffee best party this year")
  lift(tab, "meet your new neighbor")
  tab.click("On to After-party 1")
  expect whereabouts(tab) == "After-party 1"
}

test "two tabs play the same game, and neither loses the other's words" {
  set_time_limit(120s)
  (first, second) = (open_party(), open_party())
  first.type(css("#word"), "glad")
  second.type(css("#word"), "cold")
  first.press("enter")
  second.press("enter")
  expect first.is_visible("31 letters left") and second.is_visible("31 letters left")
}

test "the game can be played with a damaged save, or with no room to save" {
  tab = open_party()
  store_save(tab, `{"current": -3}`)
  tab.reload()
  expect ribbon_text(tab) == hall_ribbon
  tab.set_storage_full(true)
  lift(tab, "glad cold")
  expect tab.is_visible("31 letters left")
}

test "a save from the first release still gives its game" {
  tab = open_party()
  save = `{"current":1,"visits":[[1,{"moves":`
    + `[{"lift":"win"},{"lean_in":1},{"lift":"cold"},{"put_back":0}],"best":2}]]}`
  store_save(tab, save)
  tab.reload()
  expect ribbon_text(tab) == "winiceglapedyoyournigfeeuhacamhttet"
  expect tab.is_visible("Wren, on seeing you: g(4 letters) (3 letters) (4 letters)")
  tab.click(css(".whereabouts"))
  expect tab.texts(css(".rooms li"))[0] == "7 pm The Hall “Glad you came.” ★★☆"
}

test "a tab that missed another's moves doesn't save stars for a game that isn't won" {
  set_time_limit(120s)
  tab = open_party()
  lift(tab, hall_words.replace(" feet", ""))

  // The other tab has started over.
  store_save(tab, save_in(1, lifts("fee")), is_heard: false)
  lift(tab, "feet")
  expect tab.is_visible("36 letters left")
  tab.click(css(".whereabouts"))
  expect tab.texts(css(".rooms li"))[0] == "7 pm The Hall ☆☆☆"
}

test "a tab that missed another's moves still saves the stars of a win" {
  set_time_limit(120s)
  tab = open_party()
  store_save(tab, save_in(1, lifts(hall_words.replace(" feet", ""))), is_heard: false)
  lift(tab, "feet")
  tab.click(css(".whereabouts"))
  expect tab.texts(css(".rooms li"))[0] == "7 pm The Hall “Glad you came.” ★★★"
}

test "a tab that missed another's moves doesn't put back the wrong word" {
  tab = open_party()
  lift(tab, "win")
  store_save(tab, save_in(1, [:lift("win"), :put_back(0), :lift("ice")]), is_heard: false)
  tab.click("Put back win")
  expect tab.texts(css(".misheard button")) == ["ice"]
  tab.click("Put back ice")
  expect ribbon_text(tab) == hall_ribbon
}

test "a tab that still shows an old win doesn't wipe the game that another has begun" {
  set_time_limit(120s)
  tab = open_party()
  lift(tab, hall_words)
  store_save(tab, save_in(1, lifts("glad cold")), is_heard: false)
  tab.click("Play it again")
  expect tab.is_visible("31 letters left")
}

test "a tab that missed another's change of room shows the room that its move was made in" {
  tab = open_party()
  store_save(tab, save_of(2, []), is_heard: false)
  lift(tab, "win")
  expect status(tab) == "“win” is there, but nobody said it. 5 letters are stranded."
  expect whereabouts(tab) == "The Hall"
}

type Act = lift_word | lift_nonsense | insist | undo | put_back | lean_in | play_again

// What the page shows after this is done in the hall, when the save says that it's in `current`.
fn screen_after(tab: BrowserTab, act: Act, current: Int) -> Text {
  words = if act == :play_again { hall_words } else { "glad win" }
  hall = Visit { moves: lifts(words), best: 3 }
  store_save(tab, save_of(1, [(1, hall)]))
  store_save(tab, save_of(current, [(1, hall)]), is_heard: false)
  match act {
    :lift_word => lift(tab, "cold")
    :lift_nonsense => lift(tab, "zzz")
    :insist => {
      // This is "cold", with the "c" of "nice".
      tap_letters(tab, 1, [2, 4, 5, 11])
      tab.click("Lift these letters")
    }
    :undo => tab.click("Undo")
    :put_back => tab.click("Put back win")
    :lean_in => tab.click("Lean in")
    :play_again => tab.click("Play it again")
  }

  tab.screen()
}

test "whatever is done in a room looks the same, wherever other tabs have gone" {
  set_time_limit(120s)
  tab = open_party()
  act = each(Act.all)
  expect screen_after(tab, act, 3) == screen_after(tab, act, 1)
}

test "starting a room over leaves the other rooms' words" {
  set_time_limit(120s)
  tab = open_party()
  lift(tab, "glad")
  go_to(tab, "The Kitchen")
  lift(tab, "saved you some cake this cheese smells who burnt the toast more ice please")
  tab.click("Play it again")
  expect tab.is_visible("61 letters left")
  go_to(tab, "The Hall")
  expect tab.is_visible("35 letters left")
}

test "the next room, and the list's last after-party, are the first that haven't been won" {
  set_time_limit(120s)
  tab = open_party()
  won = Visit { best: 1 }
  store_save(tab, save_of(1, [(2, won), (3, won), (11, won)]))
  lift(tab, hall_words)
  expect tab.is_visible("On to The Ballroom")
  tab.click(css(".whereabouts"))
  expect tab.texts(css(".rooms b"))[10..] == ["After-party 1", "After-party 2"]
  expect tab.texts(css(".rooms li"))[11] == "later After-party 2 ☆☆☆"
}

test "an after-party that's being played again can be left, and found again" {
  tab = open_party()
  store_save(tab, save_in(11, lifts("the"), best: 1))
  go_to(tab, "The Hall")
  go_to(tab, "After-party 1")
  expect tab.is_visible("57 letters left")
}

test "an after-party that has been begun is listed once" {
  tab = open_party()
  go_to(tab, "After-party 1")
  lift(tab, "the")
  tab.click(css(".whereabouts"))
  expect tab.texts(css(".rooms b"))[9..] == ["The Roof", "After-party 1"]
}

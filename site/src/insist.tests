// Lifting the very letters that were picked. Letters are counted from 1, as a player would.
import test_tabs { BrowserTab, css }

import ./helpers {
  go_to, hall_ribbon, hall_words, lift, open_party, pick_letters, ribbon_text, status, tap_letters,
}
import ./party { PartyNumber }

with test_tabs

const insist = "Lift these letters"

// Has `enter` lift each word in turn. The words count along the ribbon as it is to begin with, and
// `enter` is given their letters as they're counted by then.
fn separate(tab: BrowserTab, words: [List<Int>], enter: fn([Int])) {
  var left = List.filled_by(ribbon_text(tab).size, i => i + 1)
  for word in words {
    enter(word.map(letter => left.count(other => other <= letter)))
    left.retain(letter => not word.has(letter))
  }
}

fn insist_on(tab: BrowserTab, number: PartyNumber, letters: [Int]) {
  tap_letters(tab, number, letters)
  tab.click(if tab.is_visible(insist) { insist } else { "Lift" })
}

fn has_three_stars(tab: BrowserTab) -> Bool {
  tab.texts(css(".score")) == ["★★★ 0 hints, 0 misheard words put back"]
}

test "the library's last letters separate into burp, legs, letter and teas" {
  set_time_limit(120s)
  tab = open_party()
  go_to(tab, "The Library")
  lift(tab, "the still folds your the trust read who never always have ending")
  expect ribbon_text(tab) == "butlerletpategesrs"
  words: List<List<Int>> = [[1, 2, 6, 10], [4, 13, 14, 16], [7, 8, 9, 12, 15, 17], [3, 5, 11, 18]]
  separate(tab, words, letters => insist_on(tab, 5, letters))
  expect ribbon_text(tab) == "" and has_three_stars(tab)
}

// "wet icon nice cold era gym life aha put dough yet", which can't be typed in any order.
const hall_separation: List<List<Int>> = [
  [1, 9, 36], [2, 5, 17, 23], [3, 4, 32, 38], [6, 7, 8, 15], [14, 22, 31], [10, 16, 34],
  [11, 24, 26, 27], [12, 30, 33], [13, 29, 37], [18, 20, 21, 25, 35], [19, 28, 39],
]

test "a separation of the whole hall wins in either order, and outlasts a reload" {
  set_time_limit(120s)
  tab = open_party()
  words = if each(true, false) { hall_separation } else { hall_separation.reversed() }
  separate(tab, words, letters => insist_on(tab, 1, letters))
  expect has_three_stars(tab)
  tab.reload()
  expect has_three_stars(tab)
}

test "the keyboard alone can enter a separation of the whole hall" {
  set_time_limit(120s)
  tab = open_party()
  separate(tab, hall_separation, letters => {
    pick_letters(tab, letters)
    if tab.is_visible(insist) { tab.press("tab") }
    tab.press("enter")
  })

  expect has_three_stars(tab)
  tab.reload()
  expect has_three_stars(tab)
}

test "Lift, Enter and Space still let the game choose, whichever letters were tapped" {
  set_time_limit(120s)
  tab = open_party()
  tap_letters(tab, 1, [3, 4, 5, 14])
  expect tab.is_visible(insist)
  match each(0..3) {
    0 => tab.click("Lift")
    1 => tab.press("enter")
    else => tab.press("space")
  }

  expect ribbon_text(tab) == "wicolglapedyodyournigfeeuhacamhttet"
  expect status(tab) == "Yuki said “nice”. The room gets a little quieter."
}

test "insisting is offered only for a picked word that the game would take from other letters" {
  set_time_limit(120s)
  tab = open_party()
  tab.type(css("#word"), "nice")
  expect not tab.is_visible(insist)
  tab.press("escape")
  tap_letters(tab, 1, [3, 4, 5])
  expect not tab.is_visible(insist)
  tap_letters(tab, 1, [9])
  expect tab.value(css("#word")) == "nice" and not tab.is_visible(insist)
  tap_letters(tab, 1, [9, 14])
  expect tab.is_visible(insist)
}

test "an insisted word is misheard, keeps its letters through a reload, and is a slip to put back" {
  set_time_limit(120s)
  tab = open_party()
  insist_on(tab, 1, [3, 4, 5, 14])
  expect status(tab) == "“nice” was said, but with other letters. 4 letters are stranded."
  expect tab.is_visible("Yuki, on clothes: (4 letters) (3 letters)")
  expect tab.is_focused(css("#word")) and tab.value(css("#word")) == ""
  tab.reload()
  expect ribbon_text(tab) == "wicoleglapdyodyournigfeeuhacamhttet"
  tab.click("Put back nice")
  expect ribbon_text(tab) == hall_ribbon
  lift(tab, hall_words)
  expect tab.texts(css(".score")) == ["★★★ 0 hints, 1 misheard word put back"]
}

test "neither the ribbon nor a button moves when insisting is offered, or when it's done" {
  set_time_limit(120s)
  tab = open_party()
  (width, height) = each((320, 568), (390, 844), (844, 390), (1280, 800))
  tab.resize(width, height)
  fixed = css("canvas, .entry button:not(.insist)")
  before = tab.bounding_boxes(fixed)
  tap_letters(tab, 1, [3, 4, 5, 14])
  expect tab.is_visible(insist) and tab.bounding_boxes(fixed) == before
  tab.click(insist)
  expect not tab.is_visible(insist) and tab.bounding_boxes(fixed) == before
}

test "the ribbon is one stop for Tab, which keeps its place as letters are lifted" {
  set_time_limit(120s)
  tab = open_party()
  pick_letters(tab, [3, 4, 5, 9])
  expect tab.count(css(".letter[aria-pressed=true]")) == 4
  tab.press("enter")

  // The "e" has gone, and the "g" of "glad" came next. The four guests lie between.
  for _ in 0..5 { tab.press("shift+tab") }
  tab.press("enter")
  expect tab.value(css("#word")) == "g"
  tab.press("shift+tab")
  expect tab.is_focused("How to play")
}

test "the ribbon can still be reached after its last letter is lifted, or in a shorter room" {
  set_time_limit(120s)
  tab = open_party()
  go_to(tab, "The Roof")
  tab.press_in(css("#word"), "up")
  tab.press("end")
  go_to(tab, "The Hall")
  tab.press_in(css("#word"), "up")
  tab.press("left")
  tab.press("space")
  expect tab.value(css("#word")) == "t"
  lift(tab, "hat")
  for key in ["up", "space"] { tab.press(key) }
  expect tab.value(css("#word")) == "w"
}

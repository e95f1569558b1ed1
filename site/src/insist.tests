// Lifting the very letters that were picked. Letters are counted from 1, as a player would.
import test_tabs { BrowserTab, css }

import ./helpers { go_to, lift, open_party, ribbon_text, tap_letters }
import ./party { PartyNumber }

with test_tabs

const insist = "Lift these letters"

// Has `enter` lift each word in turn. The words count along the ribbon as it is to begin with, and
// `enter` is given their letters as they're counted by then.
fn separate(tab: BrowserTab, words: [List<Int>], enter: fn([Int])) {
  var left = List.filled_by(ribbon_text(tab).size, i => i + 1)
  for word in words {
    enter(word.map(letter => left.count(other => other <= letter)))
    left.retain(letter => not word.has(letter))
  }
}

fn insist_on(tab: BrowserTab, number: PartyNumber, letters: [Int]) {
  tap_letters(tab, number, letters)
  tab.click(if tab.is_visible(insist) { insist } else { "Lift" })
}

fn has_three_stars(tab: BrowserTab) -> Bool {
  tab.texts(css(".score")) == ["★★★ 0 hints, 0 misheard words put back"]
}

test "the library's last letters separate into burp, legs, letter and teas" {
  set_time_limit(120s)
  tab = open_party()
  go_to(tab, "The Library")
  lift(tab, "the still folds your the trust read who never always have ending")
  expect ribbon_text(tab) == "butlerletpategesrs"
  words: List<List<Int>> = [[1, 2, 6, 10], [4, 13, 14, 16], [7, 8, 9, 12, 15, 17], [3, 5, 11, 18]]
  separate(tab, words, letters => insist_on(tab, 5, letters))
  expect ribbon_text(tab) == "" and has_three_stars(tab)
}

// "wet icon nice cold era gym life aha put dough yet", which can't be typed in any order.
const hall_separation: List<List<Int>> = [
  [1, 9, 36], [2, 5, 17, 23], [3, 4, 32, 38], [6, 7, 8, 15], [14, 22, 31], [10, 16, 34],
  [11, 24, 26, 27], [12, 30, 33], [13, 29, 37], [18, 20, 21, 25, 35], [19, 28, 39],
]

test "a separation of the whole hall wins in either order, and outlasts a reload" {
  set_time_limit(120s)
  tab = open_party()
  words = if each(true, false) { hall_separation } else { hall_separation.reversed() }
  separate(tab, words, letters => insist_on(tab, 1, letters))
  expect has_three_stars(tab)
  tab.reload()
  expect has_three_stars(tab)
}

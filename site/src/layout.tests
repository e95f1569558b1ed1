// Everything that's needed for a word is on a small screen together.
import test_tabs { BoundingBox, BrowserTab, css, wait }

import ./fit { all_fits }
import ./helpers { open_party, tap_letters }
import ./party { PartyNumber, deal }

with test_tabs

data Screen { width: Int, height: Int }

const upright = Screen { width: 320, height: 568 }
const sideways = Screen { width: 844, height: 390 }

fn open_on(screen: Screen, number: PartyNumber) -> BrowserTab {
  tab = open_party()
  tab.resize(screen.width, screen.height)
  tab.store(:local, "progress", `{"current":` + "{number}" + `,"visits":[]}`)
  wait(1s)
  tab
}

// The guests' and the letters' buttons lie just over their bubbles and their tiles. The header is
// here to show that the page hasn't been scrolled.
const needed = "main > header, .guest, .letter, footer [role=status], .entry :is(input, button)"

fn expect_all_in_sight(tab: BrowserTab, screen: Screen) {
  boxes = tab.bounding_boxes(css(needed))
  for i, box in boxes {
    expect box.x >= 0.0 and box.x + box.width <= F64(screen.width)
    expect box.y >= 0.0 and box.y + box.height <= F64(screen.height)

    // Neighboring letters touch, and the browser rounds their edges to 1/64 of a pixel.
    inside = BoundingBox { ..box, x: box.x + 0.05, width: box.width - 0.1 }
    expect not boxes[..i].any(other => other.overlaps(inside))
  }

  expect not tab.overflows_horizontally(css("html"))
}

// Letters that spell one of a party's words, but aren't its own.
fn other_letters(number: PartyNumber) -> List<Int> {
  ribbon = deal(number).ribbon()
  fits = ribbon.spoken.flat_map(word => all_fits(ribbon.slots(), word.text.bytes))
  places = fits.first_where(fit => ribbon.damage(fit) > 0) else panic("every word fits just once")
  places.map(place => place + 1)
}

// After-party 45, with 79 letters, is as long as any of the first hundred.
expect List.filled_by(100, i => deal(11 + i).letters.size).max() == deal(55).letters.size

test "the hall, the roof and the longest after-party fit a small screen, with letters as large" {
  set_time_limit(120s)
  screen = each(upright, sideways)
  (number, letter_width) = each((1, 23.0), (10, 17.55), (55, 16.45))
  tab = open_on(screen, number)
  expect_all_in_sight(tab, screen)
  letters = tab.bounding_boxes(css(".letter"))
  expect letters.size == deal(number).letters.size and tab.count(css(".guest")) == 4
  expect letters.all(letter => letter.width >= letter_width)
  tap_letters(tab, number, other_letters(number))
  expect tab.is_visible("Lift these letters")
  expect_all_in_sight(tab, screen)
}

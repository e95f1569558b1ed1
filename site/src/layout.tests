// Everything that's needed for a word is on a small screen together.
import test_tabs { BoundingBox, BrowserTab, css, wait }

import ./dealing { deal, deal_sent }
import ./fit { all_fits }
import ./helpers {
  Screen, address_of, birthday, code_shown, fill_in, go_to, lift, lifts, link_to, open_party,
  save_in, status, store_save, tap_letters, words_in,
}
import ./party { PartyNumber }

with test_tabs

// Stet's look gives a touch screen larger buttons, so that's the tighter fit.
const upright = Screen { width: 320, height: 568, has_touch: true }
const sideways = Screen { width: 844, height: 390, has_touch: true }

fn show_save(tab: BrowserTab, number: PartyNumber, words: Str) {
  store_save(tab, save_in(number, lifts(words)))
  wait(1s)
}

// The guests' and the letters' buttons lie just over their bubbles and their tiles. The header is
// here to show that the page hasn't been scrolled.
const needed = "main > header, .guest, .letter, footer [role=status], .entry :is(input, button)"

fn expect_all_in_sight(tab: BrowserTab, screen: Screen) {
  boxes = tab.bounding_boxes(css(needed))
  for i, box in boxes {
    expect box.x >= 0.0 and box.x + box.width <= F64(screen.width)
    expect box.y >= 0.0 and box.y + box.height <= F64(screen.height)

    // Neighboring letters touch, and the browser rounds their edges to 1/64 of a pixel.
    inside = BoundingBox { ..box, x: box.x + 0.05, width: box.width - 0.1 }
    expect not boxes[..i].any(other => other.overlaps(inside))
  }

  expect not tab.overflows_horizontally(css("html"))
}

// Letters that spell one of a party's words, but aren't its own.
fn other_letters(number: PartyNumber) -> List<Int> {
  ribbon = deal(number).ribbon()
  fits = ribbon.spoken.flat_map(word => all_fits(ribbon.slots(), word.text.bytes))
  places = fits.first_where(fit => ribbon.damage(fit) > 0) else panic("every word fits just once")
  places.map(place => place + 1)
}

// After-party 45, with 79 letters, is as long as any of the first hundred.
expect List.filled_by(100, i => deal(11 + i).letters.size).max() == deal(55).letters.size

test "the hall, the roof and the longest after-party fit a small screen, with letters as large" {
  set_time_limit(120s)
  screen = each(upright, sideways)
  (number, letter_width) = each((1, 23.0), (10, 17.55), (55, 16.45))
  tab = open_party(screen: Screen { ..screen, has_touch: each(true, false) })
  show_save(tab, number, "")
  expect_all_in_sight(tab, screen)
  letters = tab.bounding_boxes(css(".letter"))
  expect letters.size == deal(number).letters.size and tab.count(css(".guest")) == 4
  expect letters.all(letter => letter.width >= letter_width)
  tap_letters(tab, number, other_letters(number))
  expect tab.is_visible("Lift these letters") and not tab.overflows_horizontally(css(".insist"))
  expect_all_in_sight(tab, screen)
}

test "every room fits a small screen, and its canvas has the height that the picture needs" {
  set_time_limit(120s)
  (screen, least_height) = each((upright, 384.0), (sideways, 272.0))
  tab = open_party(screen: screen)

  // The last of these has a long title.
  for number in [2, 3, 4, 5, 6, 7, 8, 9, 110] {
    show_save(tab, number, "")
    expect_all_in_sight(tab, screen)
    expect tab.bounding_box(css("canvas")).height >= least_height
  }

  tap_letters(tab, 110, other_letters(110))
  expect tab.is_visible("Lift these letters")
  expect_all_in_sight(tab, screen)

  // The button after this win has that title too.
  show_save(tab, 109, deal(109).guests.map(guest => guest.remark.text).join(" "))
  expect tab.is_visible("On to After-party 100")
  expect not tab.overflows_horizontally(css(".whereabouts span"))
  expect_all_in_sight(tab, screen)
}

test "a long message, many misheard words and a win all fit, on any screen that's no smaller" {
  set_time_limit(120s)
  screen = each(
    upright,
    sideways,
    Screen { width: 390, height: 664, has_touch: true },
    Screen { width: 600, height: 568, has_touch: true },
    Screen { width: 601, height: 568, has_touch: true },
    Screen { width: 800, height: 652, has_touch: true },
    Screen { width: 1280, height: 600, has_touch: true },
  )

  tab = open_party(screen: screen)
  show_save(tab, 10, "meant boy tent hand cost note went hero")
  lift(tab, "this")
  expect status(tab).size > 90 and tab.count(css(".misheard button")) >= 7
  expect_all_in_sight(tab, screen)

  show_save(tab, 1, "win ice glad cold you your came hat night pet fee")
  expect tab.is_visible("Play it again")
  expect_all_in_sight(tab, screen)
}

fn press_keys(tab: BrowserTab, text: Str) {
  for char in text.chars {
    tab.press(if char == ' ' { "space" } else { "{char}" })
  }
}

fn tab_to(tab: BrowserTab, target: Str) {
  for _ in 0..12 {
    if tab.is_focused(target) { return }
    tab.press("shift+tab")
  }

  expect tab.is_focused(target)
}

test "the keyboard alone sends the longest remarks on a small screen, and wins them, all in sight" {
  set_time_limit(300s)
  screen = each(upright, sideways)
  remark = each(
    "Congratulations, you did well!",
    "sorry about every piano night",
    "sees sees sees sees sees sees",
  )

  tab = open_party(screen: screen)
  tab_to(tab, "Send a remark")
  tab.press("enter")
  for text in ["Christabella", "our anniversary", remark] {
    press_keys(tab, text)
    tab.press("tab")
  }

  tab.press("end")
  tab.press("shift+tab")
  tab.press("enter")
  link = link_to(remark, :roof, "Christabella", "our anniversary")
  expect tab.value("Your link").ends_with(address_of(link))
  expect not tab.overflows_horizontally(css("dialog"))
  tab.press("tab")
  tab.press("enter")
  expect tab.copied() == tab.value("Your link")

  tab.visit(address_of(link))
  wait(1s)
  expect tab.count(css(".letter")) == deal_sent(link).letters.size
  expect not tab.overflows_horizontally(css(".whereabouts span"))
  expect_all_in_sight(tab, screen)
  press_keys(tab, words_in(link) + " ")
  expect status(tab) == "The room falls quiet. Christabella turns around: “{remark}”"
  expect tab.count(css(".result button")) == 3 and not tab.overflows_horizontally(css(".result"))
  expect_all_in_sight(tab, screen)
}

test "a sender's widest name and remark leave the messages room on a small screen" {
  set_time_limit(120s)
  screen = each(upright, sideways)
  wide = each("W", "😀")
  link = link_to("you " + wide.repeat(26), :hall, wide.repeat(12), wide.repeat(15))
  tab = open_party(screen: screen)
  tab.visit(address_of(link))
  wait(1s)
  expect_all_in_sight(tab, screen)
  lift(tab, words_in(link))
  expect tab.is_visible("Send one back")
  expect_all_in_sight(tab, screen)
  tab.click(css(".whereabouts"))
  expect not tab.overflows_horizontally(css("dialog"))
}

// scene/seats.tests has the place of each mark and blank.
test "a remark with marks round every word is sent, and needs no scroll" {
  set_time_limit(120s)
  screen = each(upright, sideways)
  tab = open_party(screen: screen)
  tab.click("Send a remark")
  fill_in(tab, "Sam", "a secret", "*sorry* (about) “every” night…")
  tab.type("Room", "The Roof")
  tab.click("Make a link")
  expect tab.texts(css("mark")).join("").size == 20
  tab.visit("/#{code_shown(tab)}")
  wait(1s)
  expect tab.texts(css(".stage li"))
    .has("Sam, on a secret: *(5 letters)* ((5 letters)) “(5 letters)” (5 letters)…")
  expect_all_in_sight(tab, screen)
}

test "a newcomer in The Kitchen is told who's speaking and what to do, with everything in sight" {
  set_time_limit(120s)
  screen = each(upright, sideways)
  name = each("Sam", "W".repeat(12), "😀".repeat(12))
  tab = open_party(screen: screen)
  tab.visit(address_of(link_to("Happy birthday", :kitchen, name)))
  wait(1s)
  expect status(tab)
    == "Your friend {name} is being drowned out. Type a word that runs left to right along the ribbon."
  expect_all_in_sight(tab, screen)
}

test "the page fits a small phone" {
  tab = open_party()
  tab.resize(320, 640, pixel_ratio: 2.0)
  go_to(tab, "The Ballroom")
  expect not tab.overflows_horizontally(css("html"))
}

test "the header's buttons show only icons up to 800 pixels wide, and the others up to 600" {
  set_time_limit(120s)
  tab = open_party()
  for width in [600, 601, 800, 801] {
    tab.resize(width, 700)
    for (part, widest) in [("header", 800), ("footer", 600)] {
      captions = tab.bounding_boxes(css("{part} .caption"))
      expect captions.all(caption => (caption.width <= 1.0) == (width <= widest))
    }
  }
}

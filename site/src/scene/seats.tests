import ../dealing { deal, deal_sent }
import ../game { replay }
import ../helpers { birthday, drawn_remark, homecoming, link_to, love_note }
import ../party { PartyNumber }
import ../script { Room }
import ./scene { Scene }

// The least height that the style sheet gives the canvas.
fn least_height(width: Int) -> Int {
  if width <= 600 { 384 } else { 272 }
}

// No screen's letters may be narrower than these, which a ribbon has on a canvas of 320x440.
table least_cell(letter_count: Int) -> F64 {
  0..=44  => 23.02
  45..=48 => 21.99
  49..=52 => 20.3
  53..=56 => 18.85
  57..=70 => 18.41
  71..=75 => 17.59
  76..=80 => 16.49
  81..=85 => 15.52
  else    => 15.34
}

fn expect_readable(party: Party, width: Int, height: Int, shows_heads: Bool = true) {
  scene = Scene(replay(party, []), F64(width), F64(height))
  expect scene.folds.cell >= least_cell(scene.cells.size)
  for i, seat in scene.seats {
    expect seat.bubble.top >= 0.0 and seat.bubble.left >= 0.0 and seat.bubble.right() <= F64(width)
    if i > 0 { expect scene.seats[i - 1].bubble.right() < seat.bubble.left }
    expect seat.cell >= 7.5

    // A head is 100 units across, and shows whole between its bubble and the ribbon.
    (middle, radius) = (seat.waist.y - head_height * seat.scale, 50.0 * seat.scale)
    expect radius >= 10.0
    expect seat.bubble.bottom() < min(middle - radius, scene.folds.area.top)
    if shows_heads { expect middle + radius < scene.folds.area.top }
    for given in seat.given {
      expect seat.bubble.has(given.middle)
      expect (given.middle.x - seat.bubble.middle().x).abs() + given.width / 2.0
        < seat.bubble.width / 2.0
    }
  }

  for letter in scene.party.letters {
    seat = scene.seats[letter.speaker]
    expect seat.bubble.has(seat.blanks[letter.offset])
  }
}

type Width = Int where 320 <= it <= 3000
type Spare = Int where 0 <= it <= 1750

test "bubbles fit on the canvas, keep apart and hold their blanks, above whole heads and letters" (
  number: PartyNumber,
  width: Width,
  spare_height: Spare,
) {
  expect_readable(deal(number), width, least_height(width) + spare_height)
}

test "bubbles fit on the shortest canvases, in every room and a hundred after-parties" {
  width = each(320, 360, 480, 600, 601, 667, 740, 844, 1280)
  for number in 1..=110 { expect_readable(deal(number), width, least_height(width)) }
}

test "bubbles fit on the shortest canvases in a sent party" (
  first: u16,
  rest: List<u16>,
  room: Room,
) {
  link = link_to(drawn_remark(first, rest), room, "Christabella", "our anniversary")
  for width in [320, 360, 600, 601, 844, 1280] {
    expect_readable(deal_sent(link), width, least_height(width))
  }
}

// The guests may then stand so low that the ribbon hides their chins.
test "the widest characters that the form takes still fit above the ribbon" {
  wide = each("W", "語", "😀")
  remark = each(
    "you " + "#".repeat(26),
    "### ### ### ### ### ### ## you",
    "a ##### a ##### a ##### you ##",
  )
  for room in Room.all {
    link = link_to(remark.replace("#", wide), room, wide.repeat(12), wide.repeat(15))
    for width in [320, 360, 600, 601, 844, 1280] {
      expect_readable(deal_sent(link), width, least_height(width), shows_heads: false)
    }
  }
}

test "the widest marks and the longest words still fit above the ribbon" {
  remark = each(
    "#############you##############",
    "######you ######you ######you#",
    "#you# #you# #you# #you# #you##",
    "#######congratulations########",
    "congratulations anniversary###",
    "a ##### a #####you##### a ####",
    "#############you🏽##############",
    "#you🏽# #you🏽# #you🏽# #you🏽# #you🏽##",
    "you🏽 you🏽 you🏽 you🏽 you🏽 you🏽 you🏽##",
  )
  for room in Room.all {
    link = link_to(remark.replace("#", "😀"), room, "😀".repeat(12), "😀".repeat(15))
    for width in [320, 360, 600, 601, 844, 1280] {
      expect_readable(deal_sent(link), width, least_height(width), shows_heads: false)
    }
  }
}

data Drawn { text: Text, middle: Point, width: F64 }

// The sender's bubble as it's placed, with a dot for each blank, a space for each gap and a bar
// between lines. Everything has to be inside the bubble, and clear of everything else.
fn read_bubble(remark: Str, width: Int) -> Text {
  party = deal_sent(link_to(remark, :roof))
  scene = Scene(replay(party, []), F64(width), F64(least_height(width)))
  seat = scene.seats[party.friend_seat()]
  var drawn = seat.given.map(it => Drawn { text: it.text, middle: it.middle, width: it.width })
  for offset, middle in seat.blanks {
    if seat.spelling[offset] != ' ' { drawn.push(Drawn { text: ".", middle, width: seat.cell }) }
  }

  drawn.sort_by(it => (it.middle.y, it.middle.x))
  var text = ""
  for i, it in drawn {
    (x, y) = (it.middle.x, it.middle.y)
    expect seat.bubble.has(Point { x: x - it.width / 2.0, y: y - seat.cell })
    expect seat.bubble.has(Point { x: x + it.width / 2.0, y: y + seat.cell })
    if i > 0 and drawn[i - 1].middle.y < y {
      expect y - drawn[i - 1].middle.y > seat.cell * 1.6
      text.add("|")
    } else if i > 0 {
      gap = x - drawn[i - 1].middle.x - (it.width + drawn[i - 1].width) / 2.0
      expect gap > -0.001
      if gap > 0.001 { text.add(" ") }
    }

    text.add(it.text)
  }

  text
}

test read_bubble {
  birthday, 320                         => ".....|........🎂"
  birthday, 844                         => "..... ........🎂"
  "Happy birthday🏽", 320               => ".....|........🏽"
  "Happy birthday\u{fe0f}🎂", 320       => ".....|........🎂"
  "Happy\u{200d} birthday\u{fe0f}", 844 => "..... ........"
  love_note, 320                        => "(“....|...…”)|❤️...❤️"
  love_note, 844                        => "(“.... ...…”)|❤️...❤️"
  "*sorry* (about) “every” night…", 320 => "*.....*|(.....)|“.....”|.....…"
  "*sorry* (about) “every” night…", 844 => "*.....* (.....)|“.....” .....…"
}

test "a mark isn't written in one run with the word that's next to it" {
  party = deal_sent(link_to("hello؟ مرحبا"))
  seat = seats_for(party, 1280.0, 450.0)[party.friend_seat()]
  expect seat.given.map(given => given.text) == ["؟", " مرحبا"]
}

test "what's given is in its place among the blanks" {
  party = deal_sent(link_to(homecoming))
  seat = seats_for(party, 1280.0, 450.0)[party.friend_seat()]
  expect seat.given.map(given => given.text) == ["I'm ", " at 7,", "José!"]
  expect seat.given[0].middle.x < seat.blanks[0].x and seat.blanks[3].x < seat.given[1].middle.x
  expect seat.heading.lines.map(line => line.text) == ["Sam, on a question"]
    and seat.spelling == "HOME"
}

import ../game { replay }
import ../party { PartyNumber, deal }
import ./scene { Scene }

expect wrap("saved you some cake", 9) == ["saved you", "some cake"]
expect wrap("saved you some cake", 8) == ["saved", "you some", "cake"]

// The least height that the style sheet gives the canvas.
fn least_height(width: Int) -> Int {
  if width <= 600 { 384 } else { 272 }
}

// No screen's letters may be narrower than these, which a ribbon has on a canvas of 320x440.
table least_cell(letter_count: Int) -> F64 {
  0..=44  => 23.02
  45..=48 => 21.99
  49..=52 => 20.3
  53..=56 => 18.85
  57..=70 => 18.41
  71..=75 => 17.59
  76..=80 => 16.49
  81..=85 => 15.52
  else    => 15.34
}

fn expect_readable(number: PartyNumber, width: Int, height: Int) {
  scene = Scene(replay(deal(number), []), F64(width), F64(height))
  expect scene.folds.cell >= least_cell(scene.cells.size)
  for i, seat in scene.seats {
    expect seat.bubble.top >= 0.0 and seat.bubble.left >= 0.0 and seat.bubble.right() <= F64(width)
    if i > 0 { expect scene.seats[i - 1].bubble.right() < seat.bubble.left }
    expect seat.cell >= 7.5

    // A head is 100 units across, and shows whole between its bubble and the ribbon.
    (middle, radius) = (seat.waist.y - head_height * seat.scale, 50.0 * seat.scale)
    expect radius >= 10.0
    expect seat.bubble.bottom() < middle - radius and middle + radius < scene.folds.area.top
  }

  for letter in scene.party.letters {
    seat = scene.seats[letter.speaker]
    expect seat.bubble.has(seat.blanks[letter.offset])
  }
}

type Width = Int where 320 <= it <= 3000
type Spare = Int where 0 <= it <= 1750

test "bubbles fit on the canvas, keep apart and hold their blanks, above whole heads and letters" (
  number: PartyNumber,
  width: Width,
  spare_height: Spare,
) {
  expect_readable(number, width, least_height(width) + spare_height)
}

test "so they do on the shortest canvases, in every room and a hundred after-parties" {
  width = each(320, 360, 480, 600, 601, 667, 740, 844, 1280)
  for number in 1..=110 { expect_readable(number, width, least_height(width)) }
}

import ../game { replay }
import ../party { PartyNumber, deal }
import ./scene { Scene }

expect wrap("saved you some cake", 9) == ["saved you", "some cake"]
expect wrap("saved you some cake", 8) == ["saved", "you some", "cake"]

// The style sheet keeps the canvas at least 440 pixels high.
type Width = Int where 320 <= it <= 3000
type Height = Int where 440 <= it <= 2000

test "bubbles fit on the canvas, keep apart and hold their blanks" (
  number: PartyNumber,
  width: Width,
  height: Height,
) {
  scene = Scene(replay(deal(number), []), F64(width), F64(height))
  for i, seat in scene.seats {
    expect seat.bubble.top >= 0.0 and seat.bubble.left >= 0.0 and seat.bubble.right() <= F64(width)
    if i > 0 { expect scene.seats[i - 1].bubble.right() < seat.bubble.left }
  }

  for letter in scene.party.letters {
    seat = scene.seats[letter.speaker]
    expect seat.bubble.has(seat.blanks[letter.offset])
  }
}

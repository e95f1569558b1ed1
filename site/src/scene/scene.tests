import ../dealing { deal }
import ../game { Move, replay }
import ../party { PartyNumber }
import ./motion { Motion }

// The hall's ribbon is "winiccoleglapedyodyournigfeeuhacamhttet", and Wren has the second seat.
fn hall_after(words: Str) -> Scene {
  Scene(replay(deal(1), words.words().list().map(word => Move.lift(word))), 1280.0, 600.0)
}

test "a heard letter flies to its own blank, and a misheard one falls off the canvas" {
  scene = hall_after("glad win")
  expect scene.home_of(14) == scene.seats[1].blanks[3]
  expect scene.home_of(0).y > 600.0
}

test "a guest stops talking once all their letters are gone" {
  scene = hall_after("glad you came cold")
  expect [0, 1, 2, 3].map(speaker => scene.is_talking(speaker)) == [true, false, true, true]
  expect scene.noise == 24.0 / 39.0
}

test "a win with other words still fills in every bubble" {
  scene = hall_after("win ice glad cold you your came hat night pet fee")
  expect scene.is_won and scene.tiles.all(tile => tile.whereabouts == :heard)
}

// A canvas throws on a radius that's below zero, and a point that isn't finite never eases back.
fn expect_paintable(game: Game, width: Int, height: Int) {
  scene = Scene(game, F64(width), F64(height))
  var lengths: List<F64> = [scene.width, scene.folds.cell, scene.folds.area.height]
  for seat in scene.seats {
    lengths += [seat.cell, seat.scale, seat.bubble.width, seat.bubble.height, seat.heading.size]
  }

  expect lengths.all(length => length > 0.0 and length.is_finite())
  expect scene.cells.size == game.ribbon.remaining().size
  expect Motion(scene).sprites.all(sprite => sprite.at.x.is_finite() and sprite.at.y.is_finite())
}

test "a canvas of any size can be painted" (number: PartyNumber, width: u16, height: u16) {
  expect_paintable(replay(deal(number), []), width, height)
}

// After-party 45 has a ribbon that's as long as any.
test "the smallest canvases can be painted, whether or not the room has been won" {
  (number, is_won) = each((1, false), (1, true), (55, false))
  words = if is_won { deal(number).ribbon().spoken } else { [] }
  game = replay(deal(number), words.map(word => Move.lift(word.text)))
  for width in 0..50 {
    for height in [0, 1, 50, 100, 200, 384] { expect_paintable(game, width, height) }
  }
}

import ../game { Move, replay }
import ../party { deal }

// The hall's ribbon is "winiccoleglapedyodyournigfeeuhacamhttet", and Wren has the second seat.
fn hall_after(words: Str) -> Scene {
  Scene(replay(deal(1), words.words().list().map(word => Move.lift(word))), 1280.0, 600.0)
}

test "a heard letter flies to its own blank, and a misheard one falls off the canvas" {
  scene = hall_after("glad win")
  expect scene.home_of(14) == scene.seats[1].blanks[3]
  expect scene.home_of(0).y > 600.0
}

test "a guest stops talking once all their letters are gone" {
  scene = hall_after("glad you came cold")
  expect [0, 1, 2, 3].map(speaker => scene.is_talking(speaker)) == [true, false, true, true]
  expect scene.noise == 24.0 / 39.0
}

test "a win with other words still fills in every bubble" {
  scene = hall_after("win ice glad cold you your came hat night pet fee")
  expect scene.is_won and scene.tiles.all(tile => tile.whereabouts == :heard)
}

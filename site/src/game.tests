import ./dealing { deal }

// The hall's ribbon is "winiccoleglapedyodyournigfeeuhacamhttet".
fn hall(moves: [Move]) -> Game { replay(deal(1), moves) }

fn seat_of(game: Game, topic: Str) -> Int {
  game.party.guests.find_where(guest => guest.remark.topic == topic) else panic("no such topic")
}

test "a refused word says why" {
  var game = hall([:lift("glad")])
  expect game.play(:lift("we")) == :too_short
  expect game.play(:lift("winic")) == :not_a_word("winic")
  expect game.play(:lift("twin")) == :not_in_order("twin")
  expect game.play(:lift("glad")) == :already_lifted("glad")
}

test "a lifted word is somebody's, part of somebody's, or an accident" {
  var game = hall([])
  expect game.play(:lift("cold")) == :heard("cold", seat_of(game, "the weather"))
  expect game.play(:lift("ice")) == :part_of_word("ice")
  expect game.stranded_count() == 1
  expect game.play(:lift("win")) == :accident("win")

  // It took the n that "ice" had stranded, and left the "pe" of "wipe".
  expect game.stranded_count() == 2
}

test "a spoken word whose letters are gone names the word that took them" {
  var game = hall([:lift("win")])
  expect game.play(:lift("wipe")) == :blocked("wipe", "win")
  game = hall([:lift("ice"), :lift("fee")])
  expect game.play(:lift("nice")) == :wrong_letters("nice", "ice")
}

test "putting back an accident is a slip, and putting back a spoken word isn't" {
  var game = hall([:lift("win"), :lift("cold")])
  expect game.play(:put_back(1)) == :returned("cold") and game.slips() == 0
  expect game.play(:put_back(0)) == :returned("win") and game.slips() == 1
  expect game.play(:put_back(0)) == :ignored and game.slips() == 1
}

test "hints spell out a guest's next unheard word, and then run out" {
  var game = hall([:lift("nice")])
  seat = seat_of(game, "clothes")
  for char in "hat".bytes { expect game.play(:lean_in(seat)) == :hinted(seat, char) }
  expect game.play(:lean_in(seat)) == :no_hint(seat)
  expect game.slips() == 3
  expect game.nearest_speaker() == seat_of(game, "the doormat")
}

test "hints pass over a broken word, and go on with it once it's mended" {
  var game = hall([])
  seat = seat_of(game, "the doormat")
  expect game.play(:lean_in(seat)) == :hinted(seat, 'w')
  _ = game.play(:lift("win"))
  expect game.play(:lean_in(seat)) == :hinted(seat, 'y')
  _ = game.play(:put_back(0))
  expect game.play(:lean_in(seat)) == :hinted(seat, 'i')
}

expect [0, 1, 2, 6, 7].map(stars_for) == [3, 3, 2, 2, 1]

test "each word quiets the room, and no letter loses its color" {
  var game = replay(deal(each(2..=10)), [])
  places = game.ribbon.remaining()
  share = 100 * places.count(place => game.is_clear(place)) / places.size
  expect (share - game.party.room.clarity).abs() <= 4
  for word in copy game.ribbon.spoken {
    before = game
    _ = game.play(:lift(word.text))
    expect game.quiet() > before.quiet()
    expect places.all(place => game.is_clear(place) or not before.is_clear(place))
  }

  expect game.is_won() and places.all(place => game.is_clear(place))
}

test "any saved moves can be replayed" (moves: List<Move>) {
  expect hall(moves).slips() <= moves.size
}

test "an accident doesn't swallow a spoken word when stranded letters would do" {
  // In the kitchen, "mine" strands letters of "this", "more" and "cheese" that spell "these".
  var game = replay(deal(2), [:lift("mine"), :lift("these")])
  expect game.play(:lift("the")) == :heard("the", seat_of(game, "the smoke"))
}

test "an insisted word is credited just when it's on a guest's own letters" {
  var game = hall([])
  expect game.play(:insist("nice", [2, 3, 4, 13])) == :said_with_others("nice")
  expect game.ribbon.remaining().filter(place => game.ribbon.is_stranded(place)) == [0, 1, 8, 12]
  expect game.slips() == 0
  expect game.play(:put_back(0)) == :returned("nice") and game.slips() == 1
  expect game.play(:insist("nice", [2, 3, 4, 8])) == :heard("nice", seat_of(game, "clothes"))
}

test "a save can't insist on letters that have gone, or that don't spell a built-in word in order" {
  var game = hall([:lift("wipe")])
  before = game
  expect game.play(:insist("nice", [2, 3, 4, 13])) == :letters_gone
  expect game.play(:insist("nic", [2, 3, 4])) == :not_a_word("nic")
  expect game.play(:insist("", [])) == :not_a_word("")
  forged: List<List<Int>> = [
    [],
    [2, 3, 4],
    [2, 3, 4, 9],
    [22, 3, 4, 8],
    [-1, 3, 4, 8],
    [2, 3, 4, 39],
  ]
  for places in forged { expect not game.play(:insist("nice", places)).took_effect() }
  expect not game.play(:insist("fee", [25, 26, 26])).took_effect()
  expect game == before
}

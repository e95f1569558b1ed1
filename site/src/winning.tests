import random

import ./dealing { deal }
import ./party { PartyNumber }

// The claims cover the games that don't panic, so these see that real ones get to the end.
test "a real party is played through" (number: PartyNumber, seed: u16) {
  party = deal(number)
  var words =
    party.guests.flat_map(guest => guest.remark.text.words().list()).map(word => Text(word))
  var rng = random.new(seed)
  rng.shuffle(edit words)
  expect play_through(party, words).stars() == 3
}

test "a game whose stranded letters have been used up by other accidents is played through" {
  game = replay(deal(1), [:lift("win"), :lift("ice"), :lift("fee"), :lift("pet")])
  expect game.stranded_count() == 0
  expect finish(game, ["hat", "your", "glad", "came", "night", "you", "cold"]).is_won()
}

test "a separation that the game wouldn't choose is played through" {
  // These two have swapped their last letters.
  swapped = [
    Word { text: "feet", places: [25, 26, 27, 38] },
    Word { text: "hat", places: [29, 30, 36] },
  ]
  others = deal(1).ribbon().spoken.filter(word => word.text != "feet" and word.text != "hat")
  expect separate(deal(1), swapped + others).is_won()
}

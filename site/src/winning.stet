// The promise that a party can be won. The page doesn't call these functions. They play a game as
// a player would, so that their claims can say how it ends.
import ./dictionary { built_in }
import ./fit { is_fit }
import ./game { Game, replay }
import ./party { Party }
import ./ribbon { Ribbon }
import ./word { Word, is_separation }

// Any complete separation into built-in words can be entered, in any order, and earns three stars.
pub fn separate(party: Party, words: [Word]) -> Game {
  proved require is_separation(party.chars(), words)
  proved require every word in words { built_in.has(word.text) }
  claim result.ribbon.lifted == words and result.is_won() and result.stars() == 3

  var game = replay(party, [])
  for done, word in words {
    invariant game.ribbon.lifted == words[..done] and game.ribbon.chars == party.chars()
    invariant game.slips() == 0

    enter(edit game, word)
  }

  game
}

// The page lets the player insist only on letters that the game wouldn't choose.
fn enter(edit game: Game, word: Word) {
  proved require built_in.has(word.text) and word.text.size > 0
  proved require is_fit(game.ribbon.slots(), word.text.bytes, word.places)
  claim game.ribbon.lifted == old game.ribbon.lifted + [word]
  claim game.ribbon.chars == old game.ribbon.chars and game.slips() == old game.slips()

  is_games_choice = game.ribbon.best_fit(word.text) == word.places
  _ = game.play(if is_games_choice { :lift(word.text) } else { :insist(word.text, word.places) })
}

// The guests' own words win any party, in any order, and earn three stars.
pub fn play_through(party: Party, words: [Text]) -> Game {
  proved require is_permutation(words.map(word => word.bytes), party.texts())
  claim result.is_won() and result.stars() == 3

  game = replay(party, [])
  prove every text: Text {
    words.count(word => word == text) == words.map(word => word.bytes).count_of(text.bytes)
  }

  prove every text: Text {
    times_waiting(game.ribbon, text)
      == game.ribbon.spoken.map(word => word.text.bytes).count_of(text.bytes)
  }

  finish(game, words)
}

// Whatever has been played, if no letter is stranded, then the spoken words that are left win, in
// any order and with no further slip.
pub fn finish(take game: Game, words: [Text]) -> Game {
  proved require has_none_stranded(game.ribbon) and are_the_rest(words, game.ribbon)
  claim result.is_won()
  claim result.hinted == old game.hinted and result.retractions == old game.retractions

  for done, word in words {
    invariant has_none_stranded(game.ribbon) and are_the_rest(words[done..], game.ribbon)

    say(edit game, word)
  }

  prove every word in game.ribbon.spoken { times_waiting(game.ribbon, word.text) == 0 }
  prove every word in game.ribbon.spoken { not game.ribbon.is_intact(word) }
  game
}

spec fn has_none_stranded(ribbon: Ribbon) -> Bool {
  every place in 0..ribbon.chars.size { not ribbon.is_stranded(place) }
}

// Whether these are the spoken words that are still whole, each as often as it was said.
spec fn are_the_rest(words: [Text], ribbon: Ribbon) -> Bool {
  every text: Text {
    words.count(word => word == text) == times_waiting(ribbon, text)
  }
}

spec fn times_waiting(ribbon: Ribbon, text: Str) -> Int {
  ribbon.spoken.count(word => word.text == text and ribbon.is_intact(word))
}

// Lifts one spoken word that's still whole.
fn say(edit game: Game, text: Text) {
  spec before = old game
  proved require has_none_stranded(game.ribbon) and times_waiting(game.ribbon, text) > 0
  claim has_none_stranded(game.ribbon)
  claim every other: Text {
    times_waiting(game.ribbon, other) == times_waiting(before.ribbon, other) - Int(other == text)
  }

  claim game.hinted == before.hinted and game.retractions == before.retractions

  prove game.ribbon.is_waiting(text)
  prove not game.is_won()
  _ = game.play(:lift(text))
  prove game.ribbon.lifted.size == before.ribbon.lifted.size + 1
  spec own = game.ribbon.lifted[before.ribbon.lifted.size]
  proof lifting_a_spoken_word(before.ribbon, own, game.ribbon)
}

proof fn lifting_a_spoken_word(before: Ribbon, own: Word, after: Ribbon) {
  require before.spoken.has(own),
    after.spoken == before.spoken,
    after.lifted == before.lifted + [own]
  claim every text: Text {
    times_waiting(after, text) == times_waiting(before, text) - Int(text == own.text)
  } by {
    one_fewer(before, own, after, text)
  }

  claim if has_none_stranded(before) and after.chars == before.chars { has_none_stranded(after) }
}

proof fn one_fewer(before: Ribbon, own: Word, after: Ribbon, text: Text) {
  require before.spoken.has(own),
    after.spoken == before.spoken,
    after.lifted == before.lifted + [own]
  claim times_waiting(after, text) == times_waiting(before, text) - Int(text == own.text)

  // Spoken words share no letters, so lifting one leaves the others as they were.
  if before.spoken.find(own) is some(at) {
    prove own.places.has(own.places[0])
    prove every i, word in before.spoken {
      i == at or after.is_intact(word) == before.is_intact(word)
    }
  }
}

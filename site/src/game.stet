// One party being played: the moves, what comes of each, the hints and the score.
import json { Json }

import ./dictionary { built_in, shortest_word }
import ./fit { is_fit }
import ./party { Party }
import ./ribbon { Refusal, Ribbon }
import ./word { Word, is_in_one_of }

// The game chooses the letters for `lift`, and the player does for `insist`.
pub type Move =
  | lift(text: Text)
  | put_back(index: Int)
  | lean_in(speaker: Int)
  | insist(text: Text, places: List<Int>)

Move is Json

pub type Outcome =
  | heard(text: Text, speaker: Int)
  | part_of_word(text: Text)
  | wrong_letters(text: Text, taken_by: Text)
  | said_with_others(text: Text)
  | accident(text: Text)
  | too_short
  | not_a_word(text: Text)
  | not_in_order(text: Text)
  | already_lifted(text: Text)
  | blocked(text: Text, taken_by: Text)
  | letters_gone
  | returned(text: Text)
  | hinted(speaker: Int, char: u8)
  | no_hint(speaker: Int)
  | ignored

// Whether the move changed the game.
pub fn Outcome.took_effect(self) -> Bool {
  match self {
    :heard(_, _) | :part_of_word(_) | :wrong_letters(_, _) | :accident(_) => true
    :said_with_others(_) | :returned(_) | :hinted(_, _) => true
    :too_short | :not_a_word(_) | :not_in_order(_) | :already_lifted(_) | :blocked(_, _) => false
    :letters_gone | :no_hint(_) | :ignored => false
  }
}

pub type Stars = Int where 0 <= it <= 3

// `hinted` has the places that hints have given away. `retractions` counts the times that a word
// which nobody said was put back.
pub type Game {
  pub readonly party: Party,
  pub readonly ribbon: Ribbon,
  pub readonly hinted: List<Int> = [],
  pub readonly retractions: Int = 0,
}
  claim @party.matches(@ribbon)
  claim every word in @ribbon.lifted { built_in.has(word.text) }
  claim @retractions >= 0
  // No letter is paid for twice.
  claim every j, place in @hinted { not @hinted[..j].has(place) }
  // Hints give a word's letters from its start, which is how its speech bubble reads them out.
  claim every word in @ribbon.spoken {
    every j, place in word.places {
      if @hinted.has(place) {
        every i in 0..j { @hinted.has(word.places[i]) }
      }
    }
  }
  // No move wipes out a slip, or adds more than one.
  claim every method {
    0 <= @hinted.size + @retractions - old (@hinted.size + @retractions) <= 1
  }
  claim every method {
    identical(@party, old @party) and @ribbon.spoken == old @ribbon.spoken
  }

pub fn replay(take party: Party, moves: [Move]) -> Game {
  claim identical(result.party, old party) and result.ribbon.spoken == (old party).ribbon().spoken
  claim if moves.is_empty() { result.ribbon.lifted.is_empty() and result.slips() == 0 }

  var game = Game { ribbon: party.ribbon(), party }
  for move in moves { _ = game.play(move) }
  game
}

// The game as this move would leave it.
pub fn Game.after(self, move: Move) -> Game {
  var game = copy self
  _ = game.play(move)
  game
}

// Replaying one more move is the same as playing it.
pub proof fn replay_goes_on(party: Party, moves: [Move]) {
  require moves.size > 0
  claim if replay(party, moves) returns game
      and replay(party, moves[..moves.size - 1]) returns before {
    game == before.after(moves[moves.size - 1])
  }

  // The two replays are alike for as long as the shorter one lasts.
  earlier = moves[..moves.size - 1]
  if replay(party, moves) returns _ and replay(party, earlier) returns _ {
    prove every i in 0..moves.size {
      identical(
        replay.given(party, moves).after(i).game,
        replay.given(party, earlier).after(i).game,
      )
    }
  }
}

pub fn Game.is_won(self) -> Bool {
  // Any words will do, whether or not they're the ones that were spoken.
  claim result == every place in 0..@party.letters.size { is_in_one_of(@ribbon.lifted, place) }

  @ribbon.is_separated()
}

pub fn Game.play(edit self, move: Move) -> Outcome {
  spec before = old self

  // No move can break a saved game. Only a count of slips could overflow.
  claim never panics except [Game.put_back]

  // Only the moves that take effect are saved, so the others mustn't change anything.
  claim result.took_effect() or identical(self, old self)
  claim if old @is_won() { identical(self, old self) }
  claim if before.is_won() {
    result == :ignored
  } else {
    match move {
      :lift(text) => follows_lift(before, text, result, self)
      :insist(text, places) => follows_insist(before, Word { text, places }, result, self)
      :put_back(index) => follows_put_back(before, index, result, self)
      :lean_in(speaker) => follows_lean_in(before, speaker, result, self)
    }
  }

  if @is_won() { return :ignored }
  match move {
    :lift(text) => @lift(text)
    :insist(text, places) => @insist(Word { text, places })
    :put_back(index) => @put_back(index)
    :lean_in(speaker) => @lean_in(speaker)
  }
}

// A word is accepted just when it's built in, and appears in order among the letters that are left.
spec fn follows_lift(before: Game, text: Str, outcome: Outcome, after: Game) -> Bool {
  slots = before.ribbon.slots()
  can_be_lifted = built_in.has(text) and any places: List<Int> { is_fit(slots, text.bytes, places) }
  if not can_be_lifted { return not outcome.took_effect() }
  word = after.ribbon.lifted.last() else return false
  outcome.took_effect()
    and word.text == text
    and after.ribbon.lifted == before.ribbon.lifted + [word]
    and before.ribbon.best_fit(text) == word.places
    and is_best_fit(before.ribbon, word)
    and is_credited(before, word, outcome)
    and after.hinted == before.hinted
    and after.retractions == before.retractions
}

// No other fit breaks fewer spoken words, and a spoken word that's still whole takes its own
// letters.
spec fn is_best_fit(ribbon: Ribbon, word: Word) -> Bool {
  every other: List<Int> {
    if is_fit(ribbon.slots(), word.text.bytes, other) {
      ribbon.damage(word.places) <= ribbon.damage(other)
    }
  } and if ribbon.is_waiting(word.text) { ribbon.spoken.has(word) }
}

// The player is told that a guest said a word just when that guest did, with those very letters.
spec fn is_credited(game: Game, word: Word, outcome: Outcome) -> Bool {
  :heard(text, speaker) = outcome else return not game.ribbon.spoken.has(word)
  text == word.text and game.ribbon.spoken.has(word) and game.party.says(speaker, word)
}

fn Game.lift(edit self, text: Str) -> Outcome {
  claim follows_lift(old self, text, result, self)

  taken_by = @blocker_of(text)
  word = @ribbon.lift(text, built_in) catch refusal { return @explain(refusal, text) }
  @judge(word, taken_by)
}

// The player's own letters are taken just when they're all on the ribbon, and spell a built-in word
// in order. No others ever are, and it's no slip.
spec fn follows_insist(before: Game, word: Word, outcome: Outcome, after: Game) -> Bool {
  fits = is_fit(before.ribbon.slots(), word.text.bytes, word.places)
  if not (built_in.has(word.text) and fits) { return not outcome.took_effect() }
  was_said_with_others = before.ribbon.is_waiting(word.text) and not before.ribbon.spoken.has(word)
  outcome.took_effect()
    and after.ribbon.lifted == before.ribbon.lifted + [word]
    and is_credited(before, word, outcome)
    and (outcome == :said_with_others(word.text)) == was_said_with_others
    and after.hinted == before.hinted
    and after.retractions == before.retractions
}

fn Game.insist(edit self, word: Word) -> Outcome {
  claim follows_insist(old self, word, result, self)

  // Lifting the word may break the one that was said, so these are asked first.
  was_whole = @ribbon.spoken.any(spoken => spoken.text == word.text and @ribbon.is_intact(spoken))
  taken_by = @blocker_of(word.text)
  @ribbon.lift_exactly(word, built_in) catch refusal {
    return if refusal == :not_a_word { :not_a_word(word.text) } else { :letters_gone }
  }

  if was_whole and @speaker_of(word) is none { return :said_with_others(word.text) }
  @judge(word, taken_by)
}

// What a word that has just been lifted turns out to be. `taken_by` is the blocker that it had.
fn Game.judge(self, word: Word, taken_by: Text?) -> Outcome {
  if @speaker_of(word) is some(speaker) { return :heard(word.text, speaker) }
  if taken_by is some(other) { return :wrong_letters(word.text, other) }
  is_part = @ribbon.spoken.any(spoken => word.places.all(place => spoken.places.has(place)))
  if is_part { :part_of_word(word.text) } else { :accident(word.text) }
}

fn Game.explain(self, refusal: Refusal, text: Str) -> Outcome {
  if text.size < shortest_word { return :too_short }
  if refusal == :not_a_word { return :not_a_word(text) }
  if @blocker_of(text) is some(other) { return :blocked(text, other) }
  if @ribbon.lifted.any(word => word.text == text) { return :already_lifted(text) }
  :not_in_order(text)
}

// If somebody said this text, the lifted word that has taken some of its letters.
fn Game.blocker_of(self, text: Str) -> Text? {
  for spoken in @ribbon.spoken {
    if spoken.text != text { continue }
    for word in @ribbon.lifted {
      if word != spoken and word.places.any(place => spoken.places.has(place)) { return word.text }
    }
  }

  none
}

// Who said a lifted word, or none if it was there by accident.
pub fn Game.speaker_of(self, word: Word) -> Int? {
  claim if result is some(speaker) {
    @ribbon.spoken.has(word) and @party.says(speaker, word)
  } else {
    not @ribbon.spoken.has(word)
  }

  if @ribbon.spoken.has(word) { @party.letters[word.places[0]].speaker } else { none }
}

// Any lifted word can be put back, and that's a slip just when nobody said it.
spec fn follows_put_back(before: Game, index: Int, outcome: Outcome, after: Game) -> Bool {
  word = before.ribbon.lifted.get(index) else return outcome == :ignored
  outcome == :returned(word.text)
    and after.ribbon.lifted == before.ribbon.lifted.without(index)
    and after.hinted == before.hinted
    and after.retractions == before.retractions + Int(not before.ribbon.spoken.has(word))
}

fn Game.put_back(edit self, index: Int) -> Outcome {
  claim follows_put_back(old self, index, result, self)

  word = @ribbon.put_back(index) else return :ignored
  if @speaker_of(word) is none { @retractions += 1 }
  :returned(word.text)
}

// Whether this letter hasn't been given yet, and is in a spoken word that's still whole.
spec fn Game.is_worth_a_hint(self, place: Int) -> Bool {
  not @hinted.has(place)
    and any word in @ribbon.spoken { word.places.has(place) and @ribbon.is_intact(word) }
}

// A guest gives a hint whenever they have one. It's their own letter, and the right one.
spec fn follows_lean_in(before: Game, speaker: Int, outcome: Outcome, after: Game) -> Bool {
  if not before.has_hint(speaker) { return outcome == :no_hint(speaker) }
  place = after.hinted.last() else return false
  before.party.is_said_by(place, speaker)
    and before.is_worth_a_hint(place)
    and outcome == :hinted(speaker, before.party.letters[place].char)
    and after.hinted == before.hinted + [place]
    and after.ribbon == before.ribbon
    and after.retractions == before.retractions
}

spec fn Game.has_hint(self, speaker: Int) -> Bool {
  any place, letter in @party.letters { letter.speaker == speaker and @is_worth_a_hint(place) }
}

fn Game.lean_in(edit self, speaker: Int) -> Outcome {
  claim follows_lean_in(old self, speaker, result, self)

  // A slip is never spent on a letter that's gone, or that's stranded.
  claim every place in @hinted[old @hinted.size..] {
    not @ribbon.is_lifted(place) and not @ribbon.is_stranded(place)
  }

  place = @next_hints().first_where(at => @party.letters[at].speaker == speaker)
    else return :no_hint(speaker)

  // The letter is in just one word, whose earlier letters have all been given.
  prove every word in @ribbon.spoken {
    if word.places.has(place) { @next_hint(word) == place }
  }

  prove every word in @ribbon.spoken {
    every j in 0..word.places.size {
      every i in 0..j { word.places[i] < word.places[j] }
    }
  }

  prove every word in @ribbon.spoken {
    every j, at in word.places {
      if at == place {
        every i in 0..j { @hinted.has(word.places[i]) }
      }
    }
  }

  @hinted.push(place)
  :hinted(speaker, @ribbon.chars[place])
}

// The next letter of each word that a hint could help with. They're in order by word, so that
// several hints in a row spell one word out.
fn Game.next_hints(self) -> List<Int> {
  claim every place in result {
    any word in @ribbon.spoken { @ribbon.is_intact(word) and @next_hint(word) == place }
  }

  claim every word in @ribbon.spoken {
    if @ribbon.is_intact(word) and @next_hint(word) is some(place) { result.has(place) }
  }

  intact = @ribbon.spoken.filter(word => @ribbon.is_intact(word)).sorted_by(word => word.places[0])
  intact.filter_map(word => @next_hint(word))
}

fn Game.next_hint(self, word: Word) -> Int? {
  word.places.first_where(place => not @hinted.has(place))
}

// Who to lean toward, when the player doesn't say.
pub fn Game.nearest_speaker(self) -> Int? {
  claim if result is some(speaker) {
    @has_hint(speaker)
  } else {
    every speaker: Int { not @has_hint(speaker) }
  }

  @party.letters[try @next_hints().first()].speaker
}

pub fn Game.slips(self) -> Int { @hinted.size + @retractions }

pub fn Game.stars(self) -> Stars {
  spec slips = @hinted.size + @retractions

  // Every win earns a star, which is how a save knows that its room has been won.
  claim (result > 0) == @is_won()
  claim if @is_won() {
    (result == 3) == (slips <= 1) and (result >= 2) == (slips <= 6)
  }

  if @is_won() { stars_for(@slips()) } else { 0 }
}

table stars_for(slips: Int) -> Stars {
  0..=1 => 3
  2..=6 => 2
  else  => 1
}

pub fn Game.stranded_count(self) -> Int {
  claim result == range_list(0, @party.letters.size).count(place => @ribbon.is_stranded(place))

  @ribbon.remaining().count(place => @ribbon.is_stranded(place))
}

// The percentage of the letters that have been lifted.
pub fn Game.quiet(self) -> Int {
  100 * @ribbon.lifted.sum(word => word.places.size) / @ribbon.chars.size
}

// Whether a letter shows whose it is.
pub fn Game.is_clear(self, place: Int) -> Bool {
  @hinted.has(place) or carries(place, @party.room.clarity, @quiet())
}

// Steps of 61 in 100 are near the golden ratio, which spreads the clear letters evenly.
fn carries(place: Int, clarity: Int, quiet: Int) -> Bool { place * 61 % 100 < clarity + quiet }

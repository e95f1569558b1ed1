// One party being played: the moves, what comes of each, the hints and the score.
import json { Json }

import ./dictionary { built_in, shortest_word }
import ./party { Party }
import ./ribbon { Refusal, Ribbon }
import ./word { Word }

pub type Move = lift(text: Text) | put_back(index: Int) | lean_in(speaker: Int)
Move is Json

pub type Outcome =
  | heard(text: Text, speaker: Int)
  | part_of_word(text: Text)
  | wrong_letters(text: Text, taken_by: Text)
  | accident(text: Text)
  | too_short
  | not_a_word(text: Text)
  | not_in_order(text: Text)
  | already_lifted(text: Text)
  | blocked(text: Text, taken_by: Text)
  | returned(text: Text)
  | hinted(speaker: Int, char: u8)
  | no_hint(speaker: Int)
  | ignored

// Whether the move changed the game.
pub fn Outcome.took_effect(self) -> Bool {
  match self {
    :heard(_, _) | :part_of_word(_) | :wrong_letters(_, _) | :accident(_) => true
    :returned(_) | :hinted(_, _) => true
    :too_short | :not_a_word(_) | :not_in_order(_) | :already_lifted(_) | :blocked(_, _) => false
    :no_hint(_) | :ignored => false
  }
}

pub type Stars = Int where 0 <= it <= 3

// `hinted` has the places that hints have given away. `retractions` counts the times that a word
// which nobody said was put back.
pub type Game {
  pub readonly party: Party,
  pub readonly ribbon: Ribbon,
  pub readonly hinted: List<Int> = [],
  pub readonly retractions: Int = 0,
}

pub fn replay(take party: Party, moves: [Move]) -> Game {
  var game = Game { ribbon: party.ribbon(), party }
  for move in moves { _ = game.play(move) }
  game
}

pub fn Game.is_won(self) -> Bool { @ribbon.is_separated() }

pub fn Game.play(edit self, move: Move) -> Outcome {
  // Only the moves that take effect are saved, so the others mustn't change anything.
  claim result.took_effect() or identical(self, old self)
  claim if old @is_won() { identical(self, old self) }

  if @is_won() { return :ignored }
  match move {
    :lift(text) => @lift(text)
    :put_back(index) => @put_back(index)
    :lean_in(speaker) => @lean_in(speaker)
  }
}

fn Game.lift(edit self, text: Str) -> Outcome {
  taken_by = @blocker_of(text)
  word = @ribbon.lift(text, built_in) catch refusal { return @explain(refusal, text) }
  if @speaker_of(word) is some(speaker) { return :heard(text, speaker) }
  if taken_by is some(other) { return :wrong_letters(text, other) }
  is_part = @ribbon.spoken.any(spoken => word.places.all(place => spoken.places.has(place)))
  if is_part { :part_of_word(text) } else { :accident(text) }
}

fn Game.explain(self, refusal: Refusal, text: Str) -> Outcome {
  if text.size < shortest_word { return :too_short }
  if refusal == :not_a_word { return :not_a_word(text) }
  if @blocker_of(text) is some(other) { return :blocked(text, other) }
  if @ribbon.lifted.any(word => word.text == text) { return :already_lifted(text) }
  :not_in_order(text)
}

// If somebody said this text, the lifted word that has taken some of its letters.
fn Game.blocker_of(self, text: Str) -> Text? {
  for spoken in @ribbon.spoken {
    if spoken.text != text { continue }
    for word in @ribbon.lifted {
      if word != spoken and word.places.any(place => spoken.places.has(place)) { return word.text }
    }
  }

  none
}

// Who said a lifted word, or none if it was there by accident.
pub fn Game.speaker_of(self, word: Word) -> Int? {
  if @ribbon.spoken.has(word) { @party.letters[word.places[0]].speaker } else { none }
}

fn Game.put_back(edit self, index: Int) -> Outcome {
  word = @ribbon.put_back(index) else return :ignored
  if @speaker_of(word) is none { @retractions += 1 }
  :returned(word.text)
}

fn Game.lean_in(edit self, speaker: Int) -> Outcome {
  place = @hints_left().first_where(at => @party.letters[at].speaker == speaker)
    else return :no_hint(speaker)

  @hinted.push(place)
  :hinted(speaker, @ribbon.chars[place])
}

// The places that a hint could give away. They're in order by word, so that several hints in a row
// spell one word out.
fn Game.hints_left(self) -> List<Int> {
  intact = @ribbon.spoken.filter(word => @ribbon.is_intact(word)).sorted_by(word => word.places[0])
  intact.flat_map(word => word.places).filter(place => not @hinted.has(place))
}

// Who to lean toward, when the player doesn't say.
pub fn Game.nearest_speaker(self) -> Int? { @party.letters[try @hints_left().first()].speaker }

pub fn Game.slips(self) -> Int { @hinted.size + @retractions }

pub fn Game.stars(self) -> Stars {
  if @is_won() { stars_for(@slips()) } else { 0 }
}

table stars_for(slips: Int) -> Stars {
  0..=1 => 3
  2..=6 => 2
  else  => 1
}

pub fn Game.stranded_count(self) -> Int {
  @ribbon.remaining().count(place => @ribbon.is_stranded(place))
}

// The percentage of the letters that have been lifted.
pub fn Game.quiet(self) -> Int {
  100 * @ribbon.lifted.sum(word => word.places.size) / @ribbon.chars.size
}

// Whether a letter shows whose it is.
pub fn Game.is_clear(self, place: Int) -> Bool {
  @hinted.has(place) or carries(place, @party.room.clarity, @quiet())
}

// Steps of 61 in 100 are near the golden ratio, which spreads the clear letters evenly.
fn carries(place: Int, clarity: Int, quiet: Int) -> Bool { place * 61 % 100 < clarity + quiet }

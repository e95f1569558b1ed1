// The ribbon, and the rules for lifting words out of it and putting them back.
import ./fit { Slot, continuations, first_fit, fits_at, is_fit, spread }
import ./word { Word, is_in_one_of, is_separation, spells }

pub type Refusal = not_a_word | does_not_fit

// `spoken` has the words that the guests really said, and `lifted` the ones that the player took.
pub type Ribbon {
  pub readonly chars: List<u8>,
  pub readonly spoken: List<Word>,
  pub readonly lifted: List<Word>,
}
  // Each lifted word is spelled, in order, by its letters.
  claim every word in @lifted { spells(@chars, word) }
  // No letter belongs to two lifted words.
  claim every i, word in @lifted {
    every j, other in @lifted {
      i == j or every place in word.places { not other.places.has(place) }
    }
  }
  // The spoken words are one way to separate the ribbon.
  claim is_separation(@chars, @spoken)

pub fn Ribbon.new(take chars: List<u8>, take spoken: List<Word>) -> Ribbon {
  proved require is_separation(chars, spoken)

  Ribbon { chars, spoken, lifted: [] }
}

pub fn Ribbon.is_lifted(self, place: Int) -> Bool {
  claim result == is_in_one_of(@lifted, place)

  @lifted.any(word => word.places.has(place))
}

pub fn Ribbon.slots(self) -> List<Slot> {
  claim result.size == @chars.size
  claim every place, slot in result {
    if @is_lifted(place) { slot is none } else { slot == @chars[place] }
  }

  List.filled_by(@chars.size, place => if @is_lifted(place) { none } else { some(@chars[place]) })
}

// The places whose letters are still on the ribbon.
pub fn Ribbon.remaining(self) -> List<Int> {
  claim every place: Int {
    result.has(place) == (0 <= place < @chars.size and not is_in_one_of(@lifted, place))
  }

  claim result == range_list(0, @chars.size).filter(place => not @is_lifted(place))
  claim every j in 0..result.size {
    every i in 0..j { result[i] < result[j] }
  }

  List.filled_by(@chars.size, place => place).filter(place => not @is_lifted(place))
}

pub fn Ribbon.is_separated(self) -> Bool {
  // Any words will do, whether or not they're the ones that were spoken.
  claim result == every place in 0..@chars.size {
    any word in @lifted { word.places.has(place) }
  }

  @slots().all(slot => slot is none)
}

pub fn Ribbon.is_intact(self, word: Word) -> Bool {
  claim result == every place in word.places {
    every taken in @lifted { not taken.places.has(place) }
  }

  word.places.all(place => not @is_lifted(place))
}

// Whether this letter was left behind when others from its spoken word were lifted.
pub fn Ribbon.is_stranded(self, place: Int) -> Bool {
  claim result
    == (not is_in_one_of(@lifted, place) and any word in @spoken {
      word.places.has(place) and any other in word.places { is_in_one_of(@lifted, other) }
    })

  not @is_lifted(place) and @spoken.any(word => word.places.has(place) and not @is_intact(word))
}

spec fn Ribbon.are_stranded(self, places: [Int]) -> Bool {
  every place in places { @is_stranded(place) }
}

// Whether lifting these places would take some of a word's letters and leave the rest.
fn splits(places: [Int], word: Word) -> Bool {
  word.places.any(place => places.has(place)) and word.places.any(place => not places.has(place))
}

// How many spoken words that are still intact would be broken by lifting these places.
pub fn Ribbon.damage(self, places: [Int]) -> Int {
  claim result == @spoken.count(word => not @spares(places, word))
  claim result >= 0 and (result == 0) == @is_harmless(places)

  @spoken.count(word => splits(places, word) and @is_intact(word))
}

// Whether this word, if it's intact, would be either lifted whole or left whole.
spec fn Ribbon.spares(self, places: [Int], word: Word) -> Bool {
  not @is_intact(word)
    or every place in word.places { places.has(place) }
    or every place in word.places { not places.has(place) }
}

pub spec fn Ribbon.is_harmless(self, places: [Int]) -> Bool {
  every word in @spoken { @spares(places, word) }
}

// How many spoken words that are still intact would vanish into a longer word at these places.
// That strands nothing, but their guests can't be heard to say them.
pub fn Ribbon.swallowed(self, places: [Int]) -> Int {
  claim result == @spoken.count(word => @swallows(places, word))
  claim result >= 0 and (result == 0) == every word in @spoken { not @swallows(places, word) }

  @spoken.count(word => {
    word.places != places and word.places.all(place => places.has(place)) and @is_intact(word)
  })
}

spec fn Ribbon.swallows(self, places: [Int], word: Word) -> Bool {
  @is_intact(word) and places != word.places and every place in word.places { places.has(place) }
}

// Whether somebody said this text, and none of its letters have been lifted.
pub spec fn Ribbon.is_waiting(self, text: Str) -> Bool {
  any word in @spoken { word.text == text and @is_intact(word) }
}

proof fn Ribbon.own_letters_fit(self, word: Word) {
  require @spoken.has(word), @is_intact(word)
  claim is_fit(@slots(), word.text.bytes, word.places) and @is_harmless(word.places)
  claim @swallowed(word.places) == 0
}

proof fn Ribbon.stranded_letters_cost_nothing(self, places: [Int]) {
  require @are_stranded(places)
  claim @damage(places) == 0 and @swallowed(places) == 0

  prove every word in @spoken {
    if @is_intact(word) {
      every place in word.places { not @is_stranded(place) }
    }
  }
}

// The letters that lifting this text would take. Of the fits that do the least damage, it prefers
// those that swallow the fewest words, then one where somebody said that very word, and then the
// one whose letters are closest together.
pub fn Ribbon.best_fit(self, text: Str) -> List<Int>? {
  claim if result is some(best) { is_fit(@slots(), text.bytes, best) }
  claim every other: List<Int> {
    if is_fit(@slots(), text.bytes, other) {
      result is some(best) and @damage(best) <= @damage(other)
    }
  }

  claim every other: List<Int> {
    if is_fit(@slots(), text.bytes, other) and result is some(best) {
      @damage(best) < @damage(other) or @swallowed(best) <= @swallowed(other)
    }
  }

  // A spoken word takes its own letters.
  claim if @is_waiting(text) {
    result is some(best) and any word in @spoken { word.text == text and word.places == best }
  }

  proof {
    if @spoken.first_where(word => word.text == text and @is_intact(word)) is some(own) {
      @own_letters_fit(own)
    }
  }

  @gentlest_fits(text.bytes).min_by(places => {
    is_accident = not @spoken.any(word => word.places == places)
    (@damage(places), @swallowed(places), is_accident, spread(places))
  })
}

// The fits that do the least damage, from the leftmost on. A sender's remark can give a word a
// hundred thousand fits, so this allows a little more damage each time, until some are found.
fn Ribbon.gentlest_fits(self, text: [u8]) -> List<List<Int>> {
  claim every places in result { is_fit(@slots(), text, places) }
  claim every other: List<Int> {
    if is_fit(@slots(), text, other) {
      result.has(other) or any places in result { @damage(places) < @damage(other) }
    }
  }

  leftmost = first_fit(@slots(), text) else return []
  most = @damage(leftmost)
  for allowed in 0..most {
    fits = @fits_within(text, allowed)
    if not fits.is_empty() { return fits }
  }

  @fits_within(text, most)
}

// The fits that break no more than `allowed` words. A start that's sure to break more is dropped.
fn Ribbon.fits_within(self, text: [u8], allowed: Int) -> List<List<Int>> {
  claim every places in result {
    is_fit(@slots(), text, places) and @damage(places) <= allowed
  }

  claim every places: List<Int> {
    if is_fit(@slots(), text, places) and @damage(places) <= allowed { result.has(places) }
  }

  slots = @slots()
  var starts: List<List<Int>> = [[]]
  for done, char in text {
    invariant every start in starts { is_fit(slots, text[..done], start) }
    invariant every places: List<Int> {
      if is_fit(slots, text, places) and @damage(places) <= allowed { starts.has(places[..done]) }
    }

    prove every places: List<Int> {
      if is_fit(slots, text, places) {
        @sure_damage(places[..done + 1], text[done + 1..]) <= @damage(places)
      }
    } by {
      if is_fit(slots, text, places) { @sure_damage_is_done(text, places, done + 1) }
    }

    longer = continuations(slots, starts, char)
    starts = longer.filter(start => @sure_damage(start, text[done + 1..]) <= allowed)
  }

  starts.filter(places => @damage(places) <= allowed)
}

// How many intact words are broken by any fit that starts like this, and goes on to spell `rest`.
fn Ribbon.sure_damage(self, start: [Int], rest: [u8]) -> Int {
  @spoken.count(word => @dooms(start, rest, word))
}

// The start has a letter of this word, and has passed another, or will have no use for it.
fn Ribbon.dooms(self, start: [Int], rest: [u8], word: Word) -> Bool {
  end = start.last() else return false
  word.places.any(place => start.has(place))
    and word.places.any(place => {
      not start.has(place) and (place < end or not rest.has(@chars[place]))
    })
    and @is_intact(word)
}

proof fn Ribbon.sure_damage_is_done(self, text: [u8], places: [Int], count: Int) {
  require is_fit(@slots(), text, places), 0 < count <= text.size
  claim @sure_damage(places[..count], text[count..]) <= @damage(places)

  prove every word in @spoken {
    if @dooms(places[..count], text[count..], word) { not @spares(places, word) }
  }
}

pub fn Ribbon.lift(edit self, text: Str, dictionary: Set<Text>) -> Word {
  spec before = old self

  // A word is accepted just when it's in the dictionary and appears in order in what's left.
  claim succeeds
    == (dictionary.has(text)
      and any places: List<Int> { is_fit(before.slots(), text.bytes, places) })
  claim if fails { identical(self, before) }
  claim if succeeds { result.text == text and @lifted == before.lifted + [result] }
  claim @chars == before.chars and @spoken == before.spoken

  // It takes the letters that `best_fit` gave, which are lit as the word is typed.
  claim if succeeds { before.best_fit(text) == result.places }

  // No other fit would have broken fewer spoken words, so none is broken when none need be.
  claim every other: List<Int> {
    if succeeds and is_fit(before.slots(), text.bytes, other) {
      before.damage(result.places) <= before.damage(other)
    }
  }

  // If stranded letters could spell the word, then no other spoken word loses a letter to it.
  claim every other: List<Int> {
    if succeeds and is_fit(before.slots(), text.bytes, other) and before.are_stranded(other) {
      every word in @spoken { word == result or @is_intact(word) == before.is_intact(word) }
    }
  }

  // A spoken word that's still whole is accepted, and takes its own letters.
  claim if dictionary.has(text) and before.is_waiting(text) { succeeds and @spoken.has(result) }

  // Lifting a spoken word leaves the stranded letters as they were.
  claim if succeeds and @spoken.has(result) {
    every place: Int { @is_stranded(place) == before.is_stranded(place) }
  }

  if not dictionary.has(text) { fail Refusal.not_a_word }
  places = @best_fit(text) else fail Refusal.does_not_fit

  prove every other: List<Int> {
    if is_fit(@slots(), text.bytes, other) and @are_stranded(other) {
      @is_harmless(places) and @swallowed(places) == 0
    }
  } by {
    if @are_stranded(other) { @stranded_letters_cost_nothing(other) }
  }

  word = Word { text, places }
  @add_lifted(word)
  word
}

// Lifts a word on just these letters, whichever ones `best_fit` would have chosen.
pub fn Ribbon.lift_exactly(edit self, word: Word, dictionary: Set<Text>) {
  spec before = old self
  claim succeeds
    == (dictionary.has(word.text) and is_fit(before.slots(), word.text.bytes, word.places))
  claim if fails { identical(self, before) } else { @lifted == before.lifted + [word] }
  claim @chars == before.chars and @spoken == before.spoken

  if not dictionary.has(word.text) { fail Refusal.not_a_word }
  if not fits_at(@slots(), word.text.bytes, word.places) { fail Refusal.does_not_fit }
  @add_lifted(word)
}

fn Ribbon.add_lifted(edit self, word: Word) {
  proved require is_fit(@slots(), word.text.bytes, word.places)
  claim @lifted == old @lifted + [word] and @chars == old @chars and @spoken == old @spoken

  // A fit has only letters that are still on the ribbon.
  prove every place in word.places { not @is_lifted(place) }

  @lifted.push(word)
}

// Returns a lifted word's letters to their places. It's none if there's no such word.
pub fn Ribbon.put_back(edit self, index: Int) -> Word? {
  spec before = old @lifted
  claim result == before.get(index)
  claim @lifted == if result is none { before } else { before[..index] + before[index + 1..] }
  claim @chars == old @chars and @spoken == old @spoken

  if 0 <= index < @lifted.size { @lifted.remove(index) } else { none }
}

// Finds the ways in which a word appears, in order, along a row of letters.

// A place on the ribbon has a letter, or none once that has been lifted out.
pub type Slot = u8?

// Whether these places run from left to right, and their letters spell the word.
pub spec fn is_fit(slots: [Slot], word: [u8], places: [Int]) -> Bool {
  places.size == word.size
    and every i, place in places { 0 <= place < slots.size and slots[place] == word[i] }
    and every i in 1..places.size { places[i - 1] < places[i] }
}

pub fn fits_at(slots: [Slot], word: [u8], places: [Int]) -> Bool {
  claim result == is_fit(slots, word, places)

  if places.size != word.size { return false }
  for i, place in places {
    if not (0 <= place < slots.size and slots[place] == word[i]) { return false }
    if i > 0 and places[i - 1] >= place { return false }
  }

  true
}

// The fit whose letters are furthest to the left. This takes one pass, whatever the text.
pub fn first_fit(slots: [Slot], word: [u8]) -> List<Int>? {
  claim if result is some(places) { is_fit(slots, word, places) }
  claim every other: List<Int> {
    if is_fit(slots, word, other) { result is not none }
  }

  var places = List<Int>()
  for place, slot in slots {
    invariant every other: List<Int> {
      if is_fit(slots, word, other) and places.size < word.size { other[places.size] >= place }
    }

    if word.get(places.size) is some(char) and slot == char { places.push(place) }
  }

  if places.size == word.size { places } else { none }
}

// Every fit, from the leftmost on. There can be too many for the page to list, so it's the tests
// that call this, to check the search that the page uses.
pub fn all_fits(slots: [Slot], word: [u8]) -> List<List<Int>> {
  claim every places in result { is_fit(slots, word, places) }
  claim every places: List<Int> {
    if is_fit(slots, word, places) { result.has(places) }
  }

  last = word.last() else return [[]]
  starts = all_fits(slots, word[..word.size - 1])
  continuations(slots, starts, last)
}

// Each way to follow one of `starts` with a later place that has this letter.
pub fn continuations(slots: [Slot], starts: [List<Int>], char: u8) -> List<List<Int>> {
  claim every places: List<Int> {
    result.has(places) == (ends_on(slots, places, char) and starts.has(places[..places.size - 1]))
  }

  var found = List<List<Int>>()
  for start in starts { found.append(continuations_of(slots, start, char)) }

  found
}

fn continuations_of(slots: [Slot], start: [Int], char: u8) -> List<List<Int>> {
  claim every places: List<Int> {
    result.has(places) == (ends_on(slots, places, char) and places[..places.size - 1] == start)
  }

  var found = List<List<Int>>()
  for place, slot in slots {
    if slot == char and place > (start.last() else -1) { found.push(start + [place]) }
  }

  found
}

// Whether the last of these places has this letter, and comes after the one before it.
spec fn ends_on(slots: [Slot], places: [Int], char: u8) -> Bool {
  end = places.last() else return false
  0 <= end < slots.size
    and slots[end] == char
    and (places.size == 1 or places[places.size - 2] < end)
}

// How far it is from the first of these places to the last.
pub fn spread(places: [Int]) -> Int { (places.last() else 0) - (places.first() else 0) }

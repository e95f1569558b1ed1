// Finds the ways in which a word appears, in order, along a row of letters.

// A place on the ribbon has a letter, or none once that has been lifted out.
pub type Slot = u8?

// Whether these places run from left to right, and their letters spell the word.
pub spec fn is_fit(slots: [Slot], word: [u8], places: [Int]) -> Bool {
  places.size == word.size
    and every i, place in places { 0 <= place < slots.size and slots[place] == word[i] }
    and every i in 1..places.size { places[i - 1] < places[i] }
}

// A real word fits a party's ribbon in a few hundred ways at most, so it's cheap to list them all.
pub fn all_fits(slots: [Slot], word: [u8]) -> List<List<Int>> {
  claim every places in result { is_fit(slots, word, places) }
  claim every places: List<Int> {
    if is_fit(slots, word, places) { result.has(places) }
  }

  last = word.last() else return [[]]
  starts = all_fits(slots, word[..word.size - 1])
  fits = continuations(slots, starts, last)
  prove every places: List<Int> {
    is_fit(slots, word, places)
      == (ends_on(slots, places, last)
        and is_fit(slots, word[..word.size - 1], places[..places.size - 1]))
  } by {
    fit_by_last_letter(slots, word, places)
  }

  fits
}

// Each way to follow one of `starts` with a later place that has this letter.
fn continuations(slots: [Slot], starts: [List<Int>], char: u8) -> List<List<Int>> {
  claim every places: List<Int> {
    result.has(places) == (ends_on(slots, places, char) and starts.has(places[..places.size - 1]))
  }

  var found = List<List<Int>>()
  for at, start in starts {
    invariant every places: List<Int> {
      found.has(places)
        == (ends_on(slots, places, char) and starts[..at].has(places[..places.size - 1]))
    }

    found.append(continuations_of(slots, start, char))
  }

  found
}

fn continuations_of(slots: [Slot], start: [Int], char: u8) -> List<List<Int>> {
  claim every places: List<Int> {
    result.has(places) == (ends_on(slots, places, char) and places[..places.size - 1] == start)
  }

  var found = List<List<Int>>()
  for place, slot in slots {
    invariant every places: List<Int> {
      found.has(places)
        == (ends_on(slots, places, char)
          and places[..places.size - 1] == start
          and places[places.size - 1] < place)
    }

    if slot == char and place > (start.last() else -1) { found.push(start + [place]) }
  }

  found
}

// Whether the last of these places has this letter, and comes after the one before it.
spec fn ends_on(slots: [Slot], places: [Int], char: u8) -> Bool {
  end = places.last() else return false
  0 <= end < slots.size
    and slots[end] == char
    and (places.size == 1 or places[places.size - 2] < end)
}

proof fn fit_by_last_letter(slots: [Slot], word: [u8], places: [Int]) {
  require word.size > 0
  claim is_fit(slots, word, places)
    == (ends_on(slots, places, word[word.size - 1])
      and is_fit(slots, word[..word.size - 1], places[..places.size - 1]))
}

// How far it is from the first of these places to the last.
pub fn spread(places: [Int]) -> Int { (places.last() else 0) - (places.first() else 0) }

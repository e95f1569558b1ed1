// Words that have places along a row of letters, and what it means for them to separate it.

// A word, and the places on the ribbon that its letters have. A letter keeps its place number when
// others are lifted out.
pub data Word { text: Text, places: List<Int> }

// Whether each word is spelled, in order, by its letters, and each letter is in just one word.
pub spec fn is_separation(chars: [u8], words: [Word]) -> Bool {
  every word in words { word.text.size > 0 and spells(chars, word) }
    and are_apart(words)
    and every place in 0..chars.size { is_in_one_of(words, place) }
}

pub spec fn are_apart(words: [Word]) -> Bool {
  every i, word in words {
    every j, other in words {
      i == j or every place in word.places { not other.places.has(place) }
    }
  }
}

pub spec fn is_in_one_of(words: [Word], place: Int) -> Bool {
  any word in words { word.places.has(place) }
}

pub spec fn spells(chars: [u8], word: Word) -> Bool {
  word.places.size == word.text.size
    and every i, place in word.places { chars.get(place) == word.text[i] }
    and every i in 1..word.places.size { word.places[i - 1] < word.places[i] }
}

// Whether each word ends before the next one begins.
pub spec fn are_in_order(words: [Word]) -> Bool {
  every j, later in words {
    every i in 0..j {
      every a in words[i].places {
        every b in later.places { a < b }
      }
    }
  }
}

pub spec fn joined(texts: [[u8]]) -> [u8] { texts.flat_map(text => text) }

// Gives each text the next few places. `chars` is there for the claims.
pub fn share_out(chars: [u8], texts: [Str], places: [Int]) -> List<Word> {
  spec letters = joined(texts)
  proved require places.size == letters.size
  proved require every i, place in places { chars.get(place) == letters[i] }
  proved require every j in 0..places.size {
    every i in 0..j { places[i] < places[j] }
  }

  claim result.size == texts.size and every i, word in result { word.text == texts[i] }
  claim every word in result { spells(chars, word) }
  claim every place: Int { is_in_one_of(result, place) == places.has(place) }
  claim are_in_order(result)

  var words = List<Word>(), start = 0
  for done, text in texts {
    invariant 0 <= start <= places.size and letters[start..] == joined(texts[done..])
    invariant every place: Int { is_in_one_of(words, place) == places[..start].has(place) }

    word = Word { text, places: places[start..start + text.size] }
    prove every earlier in words {
      every a in earlier.places { places[..start].has(a) }
    }

    words.push(word)
    start += text.size
  }

  words
}

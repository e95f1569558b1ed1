// Finds the words that a party's guests said among its letters, and builds its ribbon from them.
part of party

pub fn Party.chars(self) -> List<u8> { @letters.map(letter => letter.char) }

pub spec fn Party.is_said_by(self, place: Int, speaker: Int) -> Bool {
  0 <= place < @letters.size and @letters[place].speaker == speaker
}

// Where one guest's letters are, from left to right.
fn Party.places_of(self, speaker: Int) -> List<Int> {
  claim every place: Int { result.has(place) == @is_said_by(place, speaker) }
  claim every j in 0..result.size {
    every i in 0..j { result[i] < result[j] }
  }

  claim result.size == said_by(@letters, speaker).size
  claim every i, place in result { @letters[place].char == said_by(@letters, speaker)[i] }

  var places = List<Int>()
  for place, letter in @letters {
    if letter.speaker == speaker { places.push(place) }
  }

  places
}

// One guest's words, in the order that they were said.
pub fn Party.words_of(self, speaker: Int) -> List<Word> {
  require 0 <= speaker < @guests.size
  spec said = @guests[speaker].remark.text.bytes.parts(' ')
  claim result.size == said.size and every i, word in result { word.text.bytes == said[i] }
  claim every word in result { spells(@chars(), word) }

  // They have all of that guest's letters, and nobody else's.
  claim every place: Int { is_in_one_of(result, place) == @is_said_by(place, speaker) }
  claim are_in_order(result)

  remark = @guests[speaker].remark.text
  proof words_have_the_letters(remark.bytes)
  share_out(@chars(), remark.split(' ').list(), @places_of(speaker))
}

// A remark's words, run together, are the letters that were merged.
pub proof fn words_have_the_letters(remark: [u8]) {
  claim joined(remark.parts(' ')) == without_spaces(remark)
  decreases remark.size

  end = remark.find_or_end(' ')
  prove without_spaces(remark[..end]) == remark[..end]
  if end < remark.size { words_have_the_letters(remark[end + 1..]) }
}

// No mark is ever on a ribbon, and so none is ever a hint.
pub proof fn has_no_marks(party: Party, place: Int) {
  require 0 <= place < party.letters.size
  claim party.letters[place].char is 'a'..='z'

  letter = party.letters[place]
  remark = party.guests[letter.speaker].remark.text
  words_have_the_letters(remark.bytes)
  prove said_by(party.letters, letter.speaker).has(letter.char)
  prove any word in remark.bytes.parts(' ') { word.has(letter.char) }
}

// Whether a ribbon has this party's letters, and each spoken word is one guest's and can be typed.
pub spec fn Party.matches(self, ribbon: Ribbon) -> Bool {
  ribbon.chars == @letters.map(letter => letter.char) and every word in ribbon.spoken {
    built_in.has(word.text) and any speaker in 0..@guests.size { @says(speaker, word) }
  }
}

pub spec fn Party.says(self, speaker: Int, word: Word) -> Bool {
  every place in word.places { @is_said_by(place, speaker) }
}

// Every word of every remark.
pub spec fn Party.texts(self) -> [[u8]] {
  @guests.flat_map(guest => guest.remark.text.bytes.parts(' '))
}

pub fn Party.ribbon(self) -> Ribbon {
  claim @matches(result) and result.lifted.is_empty()
  claim result.spoken.map(word => word.text.bytes) == @texts()

  // Its spoken words are the ones in the speech bubbles.
  claim every speaker in 0..@guests.size {
    every word in @words_of(speaker) { result.spoken.has(word) }
  }

  claim every word in result.spoken {
    any speaker in 0..@guests.size { @words_of(speaker).has(word) }
  }

  var spoken = List<Word>()
  for speaker in 0..@guests.size {
    invariant every word in spoken { word.text.size > 0 and spells(@chars(), word) }
    invariant every word in spoken {
      built_in.has(word.text) and any other in 0..@guests.size { @says(other, word) }
    }

    invariant spoken.map(word => word.text.bytes)
      == @guests[..speaker].flat_map(guest => guest.remark.text.bytes.parts(' '))
    invariant every done in 0..speaker {
      every word in @words_of(done) { spoken.has(word) }
    }

    invariant every word in spoken {
      any done in 0..speaker { @words_of(done).has(word) }
    }

    invariant are_apart(spoken)
    invariant every place: Int {
      is_in_one_of(spoken, place)
        == (0 <= place < @letters.size and @letters[place].speaker < speaker)
    }

    words = @words_of(speaker)
    prove are_apart(words)
    prove every word in words {
      word.text.size > 0 and built_in.has(word.text) and @says(speaker, word)
    }

    prove words.map(word => word.text.bytes) == @guests[speaker].remark.text.bytes.parts(' ')
    prove every earlier in spoken {
      every word in words {
        every place in word.places { not earlier.places.has(place) }
      }
    }

    spoken.append(words)
  }

  Ribbon(@chars(), spoken)
}

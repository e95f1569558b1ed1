// Deals a party: four guests, their remarks, and the ribbon that those are merged into.
import random { Rng }
import unicode

import ./dictionary { built_in }
import ./link { Link }
import ./merge { Burst, Letter, merge, said_by, without_spaces }
import ./piece { Piece }
import ./ribbon { Ribbon }
import ./script { FourRemarks, Person, Remark, Room, friend, remark_of }
import ./word { Word, are_apart, are_in_order, is_in_one_of, joined, share_out, spells }

// The first parties are the rooms of the evening, and the after-party goes on from there.
pub type PartyNumber = Int where it >= 1

pub const rooms_in_evening = Room.all.size

pub type PartyId = numbered(PartyNumber) | sent(Link)

// A voice is a color and a mark, which a guest's clothes and letters share. The friend's is gold.
pub type Voice = gold | coral | teal | violet

// Whoever sends a party plays the friend's part, and has just their hidden words as a remark.
pub data Guest { person: Person, voice: Voice, remark: Remark }

// A letter's `speaker` is a position in `guests`, who stand from left to right.
pub type Party {
  pub readonly id: PartyId,
  pub readonly room: Room,
  pub readonly guests: List<Guest>,
  pub readonly letters: List<Letter>,
}
  // The letters are those of four guests' remarks, each in its order, and no others.
  claim @guests.size == 4
  claim every letter in @letters { 0 <= letter.speaker < @guests.size }
  claim every speaker, guest in @guests {
    said_by(@letters, speaker) == without_spaces(guest.remark.text.bytes)
  }

// The same number always gives the same party.
pub fn deal(number: PartyNumber) -> Party {
  claim result.id == :numbered(number)

  // Each room of the evening has the remarks that were written for it.
  claim if number <= rooms_in_evening {
    every remark in script.evening[number - 1] {
      any guest in result.guests { guest.remark == remark }
    }
  }

  // The friend is there, and has the friend's remark.
  claim any guest in result.guests { guest.person == friend }
  claim every guest in result.guests {
    guest.person != friend
      or if number <= rooms_in_evening {
        guest.remark == script.evening[number - 1][0]
      } else {
        any aside in script.asides { guest.remark == aside }
      }
  }

  var rng = random.new(number)
  others = Person.all.filter(person => person != friend)
  guests = invite(remarks_of(number, edit rng), others, edit rng)
  mingle(:numbered(number), room_of(number), guests, edit rng)
}

// The same link always gives the same party.
pub fn deal_sent(link: Link) -> Party {
  spec hidden = link.note.hidden_words().map(word => word.bytes)
  claim result.id == :sent(link) and result.room == link.note.room

  // The sender is there, and their letters on the ribbon are just the hidden words, in order.
  claim any guest in result.guests { guest.person == friend }
  claim every speaker, guest in result.guests {
    if guest.person == friend {
      guest.remark.topic == link.note.topic
        and guest.remark.text.bytes.parts(' ') == hidden
        and said_by(result.letters, speaker) == joined(hidden)
    } else {
      not is_called(guest.person, link.note.name)
    }
  }

  var rng = random.new(link.seed())
  note = link.note
  remark = remark_of(note.topic, note.hidden_words())
  proof words_have_the_letters(remark.text.bytes)
  others = Person.all.filter(person => person != friend and not is_called(person, note.name))
  guests = invite([remark] + draw_small_talk(edit rng), others, edit rng)
  mingle(:sent(link), note.room, guests, edit rng)
}

fn is_called(person: Person, name: Str) -> Bool {
  unicode.name_key(person.label()) == unicode.name_key(name)
}

pub fn PartyId.party(self) -> Party {
  claim result.id == self

  match self {
    :numbered(number) => deal(number)
    :sent(link) => deal_sent(link)
  }
}

fn mingle(id: PartyId, room: Room, guests: [Guest], edit rng: Rng) -> Party {
  proved require guests.size == 4
  claim result.id == id and result.room == room and result.guests == guests

  burst = Burst { shortest: room.burst, longest: 3 }
  letters = merge(guests.map(guest => guest.remark.text), burst, edit rng)
  Party { id, room, guests, letters }
}

// The after-party leaves out the hall, which gives every letter away.
fn room_of(number: PartyNumber) -> Room {
  if number <= rooms_in_evening { return Room.all[number - 1] }
  Room.all[1 + (number - rooms_in_evening - 1) % (rooms_in_evening - 1)]
}

fn remarks_of(number: PartyNumber, edit rng: Rng) -> FourRemarks {
  if number <= rooms_in_evening { return script.evening[number - 1] }
  rng.sample(script.asides, 1) + draw_small_talk(edit rng)
}

fn draw_small_talk(edit rng: Rng) -> List<Remark> { rng.sample(script.small_talk, 3) }

// The friend has the first remark, and three of the others have the rest.
fn invite(remarks: FourRemarks, others: [Person], edit rng: Rng) -> List<Guest> {
  proved require not others.has(friend)
  claim any guest in result { guest.person == friend }
  claim every guest in result {
    if guest.person == friend { guest.remark == remarks[0] } else { others.has(guest.person) }
  }

  claim result.size == remarks.size
  claim every remark in remarks {
    any guest in result { guest.remark == remark }
  }

  people = [friend] + rng.sample(others, 3)
  var guests = List<Guest>()
  for i, remark in remarks {
    guests.push(Guest { person: people[i], voice: Voice.all[i], remark })
  }

  rng.shuffle(edit guests)
  guests
}

pub fn Party.is_after_party(self) -> Bool { @id is :numbered(number) and number > rooms_in_evening }

pub fn Party.title(self) -> Text {
  match @id {
    :sent(link) => "From {link.note.name}"
    :numbered(number) if @is_after_party() => "After-party {number - rooms_in_evening}"
    :numbered(_) => @room.title
  }
}

pub fn Party.hour(self) -> Str {
  if @is_after_party() { "later" } else { @room.hour }
}

pub fn Party.friend_seat(self) -> Int {
  @guests.find_where(guest => guest.person == friend) else panic("the friend is always invited")
}

// The friend's remark, as a sentence.
pub fn Party.friends_remark(self) -> Text {
  if @id is :sent(link) { return link.note.remark }
  text = @guests[@friend_seat()].remark.text
  "{text[..1].upper_ascii()}{text[1..]}."
}

pub fn Party.name_of(self, speaker: Int) -> Text {
  person = @guests[speaker].person
  if @id is :sent(link) and person == friend { link.note.name } else { person.label() }
}

// What's in a guest's speech bubble. The pieces that hide something are that guest's spoken words.
pub fn Party.pieces_of(self, speaker: Int) -> List<Piece> {
  guest = @guests[speaker]
  if @id is :sent(link) and guest.person == friend { return link.note.pieces() }
  guest.remark.text.split(' ').list().map(word => Piece { hidden: word })
}

pub fn Party.chars(self) -> List<u8> { @letters.map(letter => letter.char) }

pub spec fn Party.is_said_by(self, place: Int, speaker: Int) -> Bool {
  0 <= place < @letters.size and @letters[place].speaker == speaker
}

// Where one guest's letters are, from left to right.
fn Party.places_of(self, speaker: Int) -> List<Int> {
  claim every place: Int { result.has(place) == @is_said_by(place, speaker) }
  claim every j in 0..result.size {
    every i in 0..j { result[i] < result[j] }
  }

  claim result.size == said_by(@letters, speaker).size
  claim every i, place in result { @letters[place].char == said_by(@letters, speaker)[i] }

  var places = List<Int>()
  for place, letter in @letters {
    if letter.speaker == speaker { places.push(place) }
  }

  places
}

// One guest's words, in the order that they were said.
pub fn Party.words_of(self, speaker: Int) -> List<Word> {
  require 0 <= speaker < @guests.size
  spec said = @guests[speaker].remark.text.bytes.parts(' ')
  claim result.size == said.size and every i, word in result { word.text.bytes == said[i] }
  claim every word in result { spells(@chars(), word) }

  // They have all of that guest's letters, and nobody else's.
  claim every place: Int { is_in_one_of(result, place) == @is_said_by(place, speaker) }
  claim are_in_order(result)

  remark = @guests[speaker].remark.text
  proof words_have_the_letters(remark.bytes)
  share_out(@chars(), remark.split(' ').list(), @places_of(speaker))
}

// A remark's words, run together, are the letters that were merged.
proof fn words_have_the_letters(remark: [u8]) {
  claim joined(remark.parts(' ')) == without_spaces(remark)
  decreases remark.size

  end = remark.find_or_end(' ')
  prove without_spaces(remark[..end]) == remark[..end]
  if end < remark.size { words_have_the_letters(remark[end + 1..]) }
}

// No mark is ever on a ribbon, and so none is ever a hint.
pub proof fn has_no_marks(party: Party, place: Int) {
  require 0 <= place < party.letters.size
  claim party.letters[place].char is 'a'..='z'

  letter = party.letters[place]
  remark = party.guests[letter.speaker].remark.text
  words_have_the_letters(remark.bytes)
  prove said_by(party.letters, letter.speaker).has(letter.char)
  prove any word in remark.bytes.parts(' ') { word.has(letter.char) }
}

// Whether a ribbon has this party's letters, and each spoken word is one guest's and can be typed.
pub spec fn Party.matches(self, ribbon: Ribbon) -> Bool {
  ribbon.chars == @letters.map(letter => letter.char) and every word in ribbon.spoken {
    built_in.has(word.text) and any speaker in 0..@guests.size { @says(speaker, word) }
  }
}

pub spec fn Party.says(self, speaker: Int, word: Word) -> Bool {
  every place in word.places { @is_said_by(place, speaker) }
}

// Every word of every remark.
pub spec fn Party.texts(self) -> [[u8]] {
  @guests.flat_map(guest => guest.remark.text.bytes.parts(' '))
}

pub fn Party.ribbon(self) -> Ribbon {
  claim @matches(result) and result.lifted.is_empty()
  claim result.spoken.map(word => word.text.bytes) == @texts()

  // Its spoken words are the ones in the speech bubbles.
  claim every speaker in 0..@guests.size {
    every word in @words_of(speaker) { result.spoken.has(word) }
  }

  claim every word in result.spoken {
    any speaker in 0..@guests.size { @words_of(speaker).has(word) }
  }

  var spoken = List<Word>()
  for speaker in 0..@guests.size {
    invariant every word in spoken { word.text.size > 0 and spells(@chars(), word) }
    invariant every word in spoken {
      built_in.has(word.text) and any other in 0..@guests.size { @says(other, word) }
    }

    invariant spoken.map(word => word.text.bytes)
      == @guests[..speaker].flat_map(guest => guest.remark.text.bytes.parts(' '))
    invariant every done in 0..speaker {
      every word in @words_of(done) { spoken.has(word) }
    }

    invariant every word in spoken {
      any done in 0..speaker { @words_of(done).has(word) }
    }

    invariant are_apart(spoken)
    invariant every place: Int {
      is_in_one_of(spoken, place)
        == (0 <= place < @letters.size and @letters[place].speaker < speaker)
    }

    words = @words_of(speaker)
    prove are_apart(words)
    prove every word in words {
      word.text.size > 0 and built_in.has(word.text) and @says(speaker, word)
    }

    prove words.map(word => word.text.bytes) == @guests[speaker].remark.text.bytes.parts(' ')
    prove every earlier in spoken {
      every word in words {
        every place in word.places { not earlier.places.has(place) }
      }
    }

    spoken.append(words)
  }

  Ribbon(@chars(), spoken)
}

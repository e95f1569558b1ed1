// Deals a party: four guests, their remarks, and the ribbon that those are merged into.
import random { Rng }

import ./merge { Burst, Letter, merge, said_by, without_spaces }
import ./ribbon { Ribbon, Word }
import ./script { FourRemarks, Person, Remark, Room, friend }

// The first parties are the rooms of the evening, and the after-party goes on from there.
pub type PartyNumber = Int where it >= 1

pub const rooms_in_evening = Room.all.size

// A voice is a color and a mark, which a guest's clothes and letters share. The friend's is gold.
pub type Voice = gold | coral | teal | violet

pub data Guest { person: Person, voice: Voice, remark: Remark }

// A letter's `speaker` is a position in `guests`, who stand from left to right.
pub type Party {
  pub readonly number: PartyNumber,
  pub readonly room: Room,
  pub readonly guests: List<Guest>,
  pub readonly letters: List<Letter>,
}
  // The letters are those of four guests' remarks, each in its order, and no others.
  claim @guests.size == 4
  claim every letter in @letters { 0 <= letter.speaker < @guests.size }
  claim every speaker, guest in @guests {
    said_by(@letters, speaker) == without_spaces(guest.remark.text.bytes)
  }

// The same number always gives the same party.
pub fn deal(number: PartyNumber) -> Party {
  claim result.number == number

  // Each room of the evening has the remarks that were written for it.
  claim if number <= rooms_in_evening {
    every remark in script.evening[number - 1] {
      any guest in result.guests { guest.remark == remark }
    }
  }

  var rng = random.new(number)
  room = room_of(number)
  guests = invite(remarks_of(number, edit rng), edit rng)
  burst = Burst { shortest: room.burst, longest: 3 }
  letters = merge(guests.map(guest => guest.remark.text), burst, edit rng)
  Party { number, room, guests, letters }
}

// The after-party leaves out the hall, which gives every letter away.
fn room_of(number: PartyNumber) -> Room {
  if number <= rooms_in_evening { return Room.all[number - 1] }
  Room.all[1 + (number - rooms_in_evening - 1) % (rooms_in_evening - 1)]
}

fn remarks_of(number: PartyNumber, edit rng: Rng) -> FourRemarks {
  if number <= rooms_in_evening { return script.evening[number - 1] }
  rng.sample(script.asides, 1) + rng.sample(script.small_talk, 3)
}

fn invite(remarks: [Remark], edit rng: Rng) -> List<Guest> {
  claim result.size == remarks.size
  claim every remark in remarks {
    any guest in result { guest.remark == remark }
  }

  people = [friend] + rng.sample(Person.all.filter(person => person != friend), 3)
  var guests = List<Guest>()
  for i, remark in remarks {
    guests.push(Guest { person: people[i], voice: Voice.all[i], remark })
  }

  rng.shuffle(edit guests)
  guests
}

pub fn Party.is_after_party(self) -> Bool { @number > rooms_in_evening }

pub fn Party.title(self) -> Text {
  if @is_after_party() { "After-party {@number - rooms_in_evening}" } else { @room.title }
}

pub fn Party.hour(self) -> Str {
  if @is_after_party() { "later" } else { @room.hour }
}

pub fn Party.friend_seat(self) -> Int {
  @guests.find_where(guest => guest.person == friend) else panic("the friend is always invited")
}

// The friend's remark, as a sentence.
pub fn Party.friends_remark(self) -> Text {
  text = @guests[@friend_seat()].remark.text
  "{text[..1].upper_ascii()}{text[1..]}."
}

// One guest's words, in the order that they were said.
pub fn Party.words_of(self, speaker: Int) -> List<Word> {
  var words = @guests[speaker].remark.text.words().list().map(text => Word { text, places: [] })
  for place, letter in @letters {
    if letter.speaker == speaker { words[letter.word].places.push(place) }
  }

  words
}

pub fn Party.ribbon(self) -> Ribbon {
  var spoken = List<Word>()
  for speaker in 0..@guests.size { spoken.append(@words_of(speaker)) }
  Ribbon(@letters.map(letter => letter.char), spoken)
}

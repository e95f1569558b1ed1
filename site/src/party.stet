// Deals a party: four guests, their remarks, and the ribbon that those are merged into.
import random { Rng }
import unicode

import ./dictionary { built_in }
import ./link { Link }
import ./merge { Burst, Letter, merge, said_by, without_spaces }
import ./piece { Piece }
import ./ribbon { Ribbon }
import ./script { FourRemarks, Person, Remark, Room, friend, remark_of }
import ./word { Word, are_apart, are_in_order, is_in_one_of, joined, share_out, spells }

part spoken

// The first parties are the rooms of the evening, and the after-party goes on from there.
pub type PartyNumber = Int where it >= 1

pub const rooms_in_evening = Room.all.size

pub type PartyId = numbered(PartyNumber) | sent(Link)

pub fn PartyId.is_after_party(self) -> Bool {
  self is :numbered(number) and number > rooms_in_evening
}

// The after-party leaves out the hall, which gives every letter away.
pub fn PartyId.room(self) -> Room {
  match self {
    :sent(link) => link.note.room
    :numbered(number) if number <= rooms_in_evening => Room.all[number - 1]
    :numbered(number) => Room.all[1 + (number - rooms_in_evening - 1) % (rooms_in_evening - 1)]
  }
}

// A voice is a color and a mark, which a guest's clothes and letters share. The friend's is gold.
pub type Voice = gold | coral | teal | violet

// Whoever sends a party plays the friend's part, and has just their hidden words as a remark.
pub data Guest { person: Person, voice: Voice, remark: Remark }

// A letter's `speaker` is a position in `guests`, who stand from left to right.
pub type Party {
  pub readonly id: PartyId,
  pub readonly room: Room,
  pub readonly guests: List<Guest>,
  pub readonly letters: List<Letter>,
}
  // The letters are those of four guests' remarks, each in its order, and no others.
  claim @guests.size == 4
  claim every letter in @letters { 0 <= letter.speaker < @guests.size }
  claim every speaker, guest in @guests {
    said_by(@letters, speaker) == without_spaces(guest.remark.text.bytes)
  }

// The same number always gives the same party.
pub fn deal(number: PartyNumber) -> Party {
  claim result.id == :numbered(number)

  // Each room of the evening has the remarks that were written for it.
  claim if number <= rooms_in_evening {
    every remark in script.evening[number - 1] {
      any guest in result.guests { guest.remark == remark }
    }
  }

  // The friend is there, and has the friend's remark.
  claim any guest in result.guests { guest.person == friend }
  claim every guest in result.guests {
    guest.person != friend
      or if number <= rooms_in_evening {
        guest.remark == script.evening[number - 1][0]
      } else {
        any aside in script.asides { guest.remark == aside }
      }
  }

  var rng = random.new(number)
  others = Person.all.filter(person => person != friend)
  guests = invite(remarks_of(number, edit rng), others, edit rng)
  mingle(:numbered(number), guests, edit rng)
}

// The same link always gives the same party.
pub fn deal_sent(link: Link) -> Party {
  spec hidden = link.note.hidden_words().map(word => word.bytes)
  claim result.id == :sent(link) and result.room == link.note.room

  // The sender is there, and their letters on the ribbon are just the hidden words, in order.
  claim any guest in result.guests { guest.person == friend }
  claim every speaker, guest in result.guests {
    if guest.person == friend {
      guest.remark.topic == link.note.topic
        and guest.remark.text.bytes.parts(' ') == hidden
        and said_by(result.letters, speaker) == joined(hidden)
    } else {
      not is_called(guest.person, link.note.name)
    }
  }

  var rng = random.new(link.seed())
  note = link.note
  remark = remark_of(note.topic, note.hidden_words())
  proof words_have_the_letters(remark.text.bytes)
  others = Person.all.filter(person => person != friend and not is_called(person, note.name))
  guests = invite([remark] + draw_small_talk(edit rng), others, edit rng)
  mingle(:sent(link), guests, edit rng)
}

fn is_called(person: Person, name: Str) -> Bool {
  unicode.name_key(person.label()) == unicode.name_key(name)
}

pub fn PartyId.party(self) -> Party {
  claim result.id == self

  match self {
    :numbered(number) => deal(number)
    :sent(link) => deal_sent(link)
  }
}

fn mingle(id: PartyId, guests: [Guest], edit rng: Rng) -> Party {
  proved require guests.size == 4
  claim result.id == id and result.room == id.room() and result.guests == guests

  room = id.room()
  burst = Burst { shortest: room.burst, longest: 3 }
  letters = merge(guests.map(guest => guest.remark.text), burst, edit rng)
  Party { id, room, guests, letters }
}

fn remarks_of(number: PartyNumber, edit rng: Rng) -> FourRemarks {
  if number <= rooms_in_evening { return script.evening[number - 1] }
  rng.sample(script.asides, 1) + draw_small_talk(edit rng)
}

fn draw_small_talk(edit rng: Rng) -> List<Remark> { rng.sample(script.small_talk, 3) }

// The friend has the first remark, and three of the others have the rest.
fn invite(remarks: FourRemarks, others: [Person], edit rng: Rng) -> List<Guest> {
  proved require not others.has(friend)
  claim any guest in result { guest.person == friend }
  claim every guest in result {
    if guest.person == friend { guest.remark == remarks[0] } else { others.has(guest.person) }
  }

  claim result.size == remarks.size
  claim every remark in remarks {
    any guest in result { guest.remark == remark }
  }

  people = [friend] + rng.sample(others, 3)
  var guests = List<Guest>()
  for i, remark in remarks {
    guests.push(Guest { person: people[i], voice: Voice.all[i], remark })
  }

  rng.shuffle(edit guests)
  guests
}

pub fn Party.friend_seat(self) -> Int {
  @guests.find_where(guest => guest.person == friend) else panic("the friend is always invited")
}

// The friend's remark, as a sentence.
pub fn Party.friends_remark(self) -> Text {
  if @id is :sent(link) { return link.note.remark }
  text = @guests[@friend_seat()].remark.text
  "{text[..1].upper_ascii()}{text[1..]}."
}

pub fn Party.name_of(self, speaker: Int) -> Text {
  person = @guests[speaker].person
  if @id is :sent(link) and person == friend { link.note.name } else { person.label() }
}

// What's in a guest's speech bubble. The pieces that hide something are that guest's spoken words.
pub fn Party.pieces_of(self, speaker: Int) -> List<Piece> {
  guest = @guests[speaker]
  if @id is :sent(link) and guest.person == friend { return link.note.pieces() }
  guest.remark.text.split(' ').list().map(word => Piece { hidden: word })
}

// A party: four guests, and the letters that their remarks are merged into.
import random { Rng }

import ./dictionary { built_in }
import ./link { Link }
import ./merge { Burst, Letter, merge, said_by, without_spaces }
import ./piece { Piece }
import ./ribbon { Ribbon }
import ./script { Person, Remark, Room, friend }
import ./word { Word, are_apart, are_in_order, is_in_one_of, joined, share_out, spells }

part spoken

// The first parties are the rooms of the evening, and the after-party goes on from there.
pub type PartyNumber = Int where it >= 1

pub const rooms_in_evening = Room.all.size

pub type PartyId = numbered(PartyNumber) | sent(Link)

pub fn PartyId.is_after_party(self) -> Bool {
  self is :numbered(number) and number > rooms_in_evening
}

// The after-party leaves out the hall, which gives every letter away.
pub fn PartyId.room(self) -> Room {
  match self {
    :sent(link) => link.note.room
    :numbered(number) if number <= rooms_in_evening => Room.all[number - 1]
    :numbered(number) => Room.all[1 + (number - rooms_in_evening - 1) % (rooms_in_evening - 1)]
  }
}

// A voice is a color and a mark, which a guest's clothes and letters share. The friend's is gold.
pub type Voice = gold | coral | teal | violet

// Whoever sends a party plays the friend's part, and has just their hidden words as a remark.
pub data Guest { person: Person, voice: Voice, remark: Remark }

// A letter's `speaker` is a position in `guests`, who stand from left to right.
pub type Party {
  pub readonly id: PartyId,
  pub readonly room: Room,
  pub readonly guests: List<Guest>,
  pub readonly letters: List<Letter>,
}
  // The letters are those of four guests' remarks, each in its order, and no others.
  claim @guests.size == 4
  claim every letter in @letters { 0 <= letter.speaker < @guests.size }
  claim every speaker, guest in @guests {
    said_by(@letters, speaker) == without_spaces(guest.remark.text.bytes)
  }

pub fn Party.new(id: PartyId, guests: [Guest], edit rng: Rng) -> Party {
  proved require guests.size == 4
  claim result.id == id and result.room == id.room() and result.guests == guests

  room = id.room()
  burst = Burst { shortest: room.burst, longest: 3 }
  letters = merge(guests.map(guest => guest.remark.text), burst, edit rng)
  Party { id, room, guests, letters }
}

pub fn Party.friend_seat(self) -> Int {
  @guests.find_where(guest => guest.person == friend) else panic("the friend is always invited")
}

// The friend's remark, as a sentence.
pub fn Party.friends_remark(self) -> Text {
  if @id is :sent(link) { return link.note.remark }
  text = @guests[@friend_seat()].remark.text
  "{text[..1].upper_ascii()}{text[1..]}."
}

pub fn Party.name_of(self, speaker: Int) -> Text {
  person = @guests[speaker].person
  if @id is :sent(link) and person == friend { link.note.name } else { person.label() }
}

// What's in a guest's speech bubble. The pieces that hide something are that guest's spoken words.
pub fn Party.pieces_of(self, speaker: Int) -> List<Piece> {
  guest = @guests[speaker]
  if @id is :sent(link) and guest.person == friend { return link.note.pieces() }
  guest.remark.text.split(' ').list().map(word => Piece { hidden: word })
}

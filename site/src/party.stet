// A party: four guests, and the letters that their remarks are merged into.
import random { Rng }

import ./dictionary { built_in }
import ./guest { Guest }
import ./link { Link }
import ./merge { Burst, Letter, merge, said_by, without_spaces }
import ./ribbon { Ribbon }
import ./script { Room }
import ./word { Word, are_apart, are_in_order, is_in_one_of, joined, share_out, spells }

part spoken

// The first parties are the rooms of the evening, and the after-party goes on from there.
pub type PartyNumber = Int where it >= 1

pub const rooms_in_evening = Room.all.size

pub type PartyId = numbered(PartyNumber) | sent(Link)

pub fn PartyId.is_after_party(self) -> Bool {
  self is :numbered(number) and number > rooms_in_evening
}

// The after-party leaves out the hall, which gives every letter away.
pub fn PartyId.room(self) -> Room {
  match self {
    :sent(link) => link.note.room
    :numbered(number) if number <= rooms_in_evening => Room.all[number - 1]
    :numbered(number) => Room.all[1 + (number - rooms_in_evening - 1) % (rooms_in_evening - 1)]
  }
}

// A letter's `speaker` is a position in `guests`, who stand from left to right.
pub type Party {
  pub readonly id: PartyId,
  pub readonly room: Room,
  pub readonly guests: List<Guest>,
  pub readonly letters: List<Letter>,
}
  // The letters are those of four guests' remarks, each in its order, and no others.
  claim @guests.size == 4
  claim every letter in @letters { 0 <= letter.speaker < @guests.size }
  claim every speaker, guest in @guests {
    said_by(@letters, speaker) == without_spaces(guest.remark.text.bytes)
  }

pub fn Party.new(id: PartyId, guests: [Guest], edit rng: Rng) -> Party {
  proved require guests.size == 4
  claim result.id == id and result.room == id.room() and result.guests == guests

  room = id.room()
  burst = Burst { shortest: room.burst, longest: 3 }
  letters = merge(guests.map(guest => guest.remark.text), burst, edit rng)
  Party { id, room, guests, letters }
}

pub fn Party.friend_seat(self) -> Int {
  @guests.find_where(guest => guest.is_friend()) else panic("the friend is always invited")
}

pub fn Party.friend(self) -> read Guest { @guests[@friend_seat()] }

// Deals a party from its number or its link: who is there, and what each of them says.
import random { Rng }
import unicode

import ./guest { Guest, Voice }
import ./link { Link }
import ./merge { said_by }
import ./party { Party, PartyId, PartyNumber, rooms_in_evening, words_have_the_letters }
import ./script { FourRemarks, Person, Remark, friend }
import ./word { joined }

pub fn party_of(id: PartyId) -> Party {
  claim result.id == id

  match id {
    :numbered(number) => deal(number)
    :sent(link) => deal_sent(link)
  }
}

// The same number always gives the same party.
pub fn deal(number: PartyNumber) -> Party {
  claim result.id == :numbered(number)

  // Each room of the evening has the remarks that were written for it.
  claim if number <= rooms_in_evening {
    every remark in script.evening[number - 1] {
      any guest in result.guests { guest.remark == remark }
    }
  }

  // The friend is there as Wren, and has the friend's remark.
  claim any guest in result.guests { guest.is_friend() }
  claim every guest in result.guests {
    if guest.is_friend() {
      guest.name == friend.label()
        and guest.looks_like == friend
        and if number <= rooms_in_evening {
          guest.remark == script.evening[number - 1][0]
        } else {
          any aside in script.asides { guest.remark == aside }
        }
    } else {
      guest.looks_like != friend
    }
  }

  var rng = random.new(number)
  remarks = remarks_of(number, edit rng)
  prove number <= rooms_in_evening or any aside in script.asides { remarks[0] == aside }
  others = Person.all.filter(person => person != friend)
  guests = invite(Guest.regular(friend, :gold, remarks[0]), remarks[1..], others, edit rng)
  Party(:numbered(number), guests, edit rng)
}

// The same link always gives the same party.
pub fn deal_sent(link: Link) -> Party {
  spec hidden = link.note.hidden_words().map(word => word.bytes)
  claim result.id == :sent(link) and result.room == link.note.room

  // The sender is there, and their letters on the ribbon are just the hidden words, in order.
  claim any guest in result.guests { guest.is_friend() }
  claim every speaker, guest in result.guests {
    if guest.is_friend() {
      guest.name == link.note.name
        and guest.looks_like == friend
        and guest.remark.topic == link.note.topic
        and guest.remark.text.bytes.parts(' ') == hidden
        and said_by(result.letters, speaker) == joined(hidden)
    } else {
      guest.looks_like != friend and not is_same_name(guest.name, link.note.name)
    }
  }

  var rng = random.new(link.seed())
  sender = Guest.sender(link.note)
  proof words_have_the_letters(sender.remark.text.bytes)
  others = Person.all.filter(person => {
    person != friend and not is_same_name(person.label(), sender.name)
  })

  guests = invite(sender, draw_small_talk(edit rng), others, edit rng)
  Party(:sent(link), guests, edit rng)
}

fn is_same_name(name: Str, other: Str) -> Bool { unicode.name_key(name) == unicode.name_key(other) }

fn remarks_of(number: PartyNumber, edit rng: Rng) -> FourRemarks {
  if number <= rooms_in_evening { return script.evening[number - 1] }
  rng.sample(script.asides, 1) + draw_small_talk(edit rng)
}

type ThreeRemarks = List<Remark> where it.size == 3

fn draw_small_talk(edit rng: Rng) -> ThreeRemarks { rng.sample(script.small_talk, 3) }

// Three of the others join the host, who plays the friend's part, and have one remark each.
fn invite(host: Guest, remarks: [Remark], others: [Person], edit rng: Rng) -> List<Guest> {
  proved require remarks.size == 3
  claim result.size == 4 and result.has(host)
  claim every guest in result {
    guest == host
      or (not guest.is_friend()
        and others.has(guest.looks_like)
        and guest.name == guest.looks_like.label())
  }

  claim every remark in remarks {
    any guest in result { guest.remark == remark }
  }

  people = rng.sample(others, 3)
  var guests: List<Guest> = [host]
  for i, remark in remarks {
    guests.push(Guest.regular(people[i], Voice.all[i + 1], remark))
  }

  rng.shuffle(edit guests)
  guests
}

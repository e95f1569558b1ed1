// Deals a party from its number or its link: who is there, and what each of them says.
import random { Rng }
import unicode

import ./link { Link }
import ./merge { said_by }
import ./party {
  Guest, Party, PartyId, PartyNumber, Voice, rooms_in_evening, words_have_the_letters,
}
import ./script { FourRemarks, Person, Remark, friend, remark_of }
import ./word { joined }

pub fn party_of(id: PartyId) -> Party {
  claim result.id == id

  match id {
    :numbered(number) => deal(number)
    :sent(link) => deal_sent(link)
  }
}

// The same number always gives the same party.
pub fn deal(number: PartyNumber) -> Party {
  claim result.id == :numbered(number)

  // Each room of the evening has the remarks that were written for it.
  claim if number <= rooms_in_evening {
    every remark in script.evening[number - 1] {
      any guest in result.guests { guest.remark == remark }
    }
  }

  // The friend is there, and has the friend's remark.
  claim any guest in result.guests { guest.person == friend }
  claim every guest in result.guests {
    guest.person != friend
      or if number <= rooms_in_evening {
        guest.remark == script.evening[number - 1][0]
      } else {
        any aside in script.asides { guest.remark == aside }
      }
  }

  var rng = random.new(number)
  others = Person.all.filter(person => person != friend)
  guests = invite(remarks_of(number, edit rng), others, edit rng)
  Party(:numbered(number), guests, edit rng)
}

// The same link always gives the same party.
pub fn deal_sent(link: Link) -> Party {
  spec hidden = link.note.hidden_words().map(word => word.bytes)
  claim result.id == :sent(link) and result.room == link.note.room

  // The sender is there, and their letters on the ribbon are just the hidden words, in order.
  claim any guest in result.guests { guest.person == friend }
  claim every speaker, guest in result.guests {
    if guest.person == friend {
      guest.remark.topic == link.note.topic
        and guest.remark.text.bytes.parts(' ') == hidden
        and said_by(result.letters, speaker) == joined(hidden)
    } else {
      not is_called(guest.person, link.note.name)
    }
  }

  var rng = random.new(link.seed())
  note = link.note
  remark = remark_of(note.topic, note.hidden_words())
  proof words_have_the_letters(remark.text.bytes)
  others = Person.all.filter(person => person != friend and not is_called(person, note.name))
  guests = invite([remark] + draw_small_talk(edit rng), others, edit rng)
  Party(:sent(link), guests, edit rng)
}

fn is_called(person: Person, name: Str) -> Bool {
  unicode.name_key(person.label()) == unicode.name_key(name)
}

fn remarks_of(number: PartyNumber, edit rng: Rng) -> FourRemarks {
  if number <= rooms_in_evening { return script.evening[number - 1] }
  rng.sample(script.asides, 1) + draw_small_talk(edit rng)
}

fn draw_small_talk(edit rng: Rng) -> List<Remark> { rng.sample(script.small_talk, 3) }

// The friend has the first remark, and three of the others have the rest.
fn invite(remarks: FourRemarks, others: [Person], edit rng: Rng) -> List<Guest> {
  proved require not others.has(friend)
  claim any guest in result { guest.person == friend }
  claim every guest in result {
    if guest.person == friend { guest.remark == remarks[0] } else { others.has(guest.person) }
  }

  claim result.size == remarks.size
  claim every remark in remarks {
    any guest in result { guest.remark == remark }
  }

  people = [friend] + rng.sample(others, 3)
  var guests = List<Guest>()
  for i, remark in remarks {
    guests.push(Guest { person: people[i], voice: Voice.all[i], remark })
  }

  rng.shuffle(edit guests)
  guests
}

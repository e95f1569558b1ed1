// One of a party's four speakers, who is either a regular or the sender of a link.
import ./note { Note }
import ./piece { Piece, spoken_words }
import ./script { Person, Remark, friend, remark_of }

// A voice is a color and a shape, which a guest's clothes and letters share. The friend's is gold.
pub type Voice = gold | coral | teal | violet

// `remark` has the words that go on the ribbon, which are the hidden parts of the `pieces` in the
// guest's speech bubble. `sentence` is how all that they say is written out.
pub data Guest {
  name: Text,
  looks_like: Person,
  voice: Voice,
  remark: Remark,
  pieces: List<Piece>,
  sentence: Text,
}

pub fn Guest.regular(person: Person, voice: Voice, remark: Remark) -> Guest {
  claim result.name == person.label() and result.looks_like == person
  claim result.voice == voice and result.remark == remark

  Guest {
    name: person.label(),
    looks_like: person,
    voice,
    remark,
    pieces: remark.text.split(' ').list().map(word => Piece { hidden: word }),
    sentence: "{remark.text[..1].upper_ascii()}{remark.text[1..]}.",
  }
}

// Whoever sends a party plays the friend's part.
pub fn Guest.sender(note: Note) -> Guest {
  proved require note.can_be_sent()

  pieces = note.pieces()
  Guest {
    name: note.name,
    looks_like: friend,
    voice: :gold,
    remark: remark_of(note.topic, spoken_words(pieces)),
    pieces,
    sentence: note.remark,
  }
}

pub fn Guest.is_friend(self) -> Bool { @voice == :gold }

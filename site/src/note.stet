// What a sender writes in the form, and whether it can be sent.
import unicode

import ./dictionary { built_in, later_words }
import ./piece { Piece, hidden_parts, spoken_words }
import ./printing { prints }
import ./script { Room }
import ./version { Version }

pub data Note { name: Text, topic: Text, remark: Text, room: Room, version: Version }

pub fn Note.new(name: Str, topic: Str, remark: Str, room: Room) -> Note {
  // A new note has today's word list, and is divided by today's rule.
  claim result.version.terms().edition == later_words.size
  claim result.pieces() == Note { ..result, version: :clinging_marks(later_words.size) }.pieces()

  tidied = tidy(remark)
  version = Version.for_new(tidied)
  Note { name: tidy(name), topic: tidy(topic), remark: tidied, room, version }
}

fn tidy(text: Str) -> Text { unicode.words(text).map(word => Text(word)).join(" ") }

// `limit` is the most characters that a field can have.
pub table Field | limit: Int {
  sender        | 12
  topic         | 15
  remark        | 30
}

pub type Problem = empty | too_long(count: Int) | does_not_print | hides_nothing

fn Note.text_in(self, field: Field) -> Str {
  match field {
    :sender => @name
    :topic => @topic
    :remark => @remark
  }
}

// A character is what a reader would call one, such as a letter with its accents, or a flag.
pub fn Note.problem_with(self, field: Field) -> Problem? {
  text = @text_in(field)
  count = unicode.grapheme_count(text)
  if count == 0 { return :empty }
  if count > field.limit { return :too_long(count) }
  if not prints(text) { return :does_not_print }
  if field == :remark and @hidden_words().is_empty() { return :hides_nothing }
  none
}

// Whether the form could have made this.
pub fn Note.can_be_sent(self) -> Bool {
  claim if result {
    1 <= unicode.grapheme_count(@name) <= 12
      and 1 <= unicode.grapheme_count(@topic) <= 15
      and unicode.grapheme_count(@remark) <= 30
      and not @hidden_words().is_empty()
      and (@version.terms().edition > 0 or @version.terms().tag is none)
  }

  @version.suits(@remark) and Field.all.all(field => {
    @problem_with(field) is none and @text_in(field) == tidy(@text_in(field))
  })
}

pub fn Note.pieces(self) -> List<Piece> {
  claim @version.divides_into(@remark, result)

  // What's given and what's hidden, read in order, are the remark as it was written.
  claim result.map(piece => piece.written()).join(" ".bytes) == @remark.bytes

  @version.pieces(@remark)
}

// The words that the form shows, with their capitals.
pub fn Note.hidden_as_written(self) -> List<Text> {
  spec hiding = @pieces().filter(piece => piece.hidden.size > 0)
  claim result.size == hiding.size
  claim every i, word in result {
    word == hiding[i].hidden and built_in.has(word.lower_ascii())
  }

  hidden_parts(@pieces())
}

// The sender's spoken words.
pub fn Note.hidden_words(self) -> List<Text> {
  spec shown = @hidden_as_written()
  claim result.size == shown.size
  claim every i, word in result { word == shown[i].lower_ascii() and built_in.has(word) }

  spoken_words(@pieces())
}

// What a sender writes in the form: whether it can be sent, and which of its words are hidden.
import json { Json }
import unicode

import ./dictionary { built_in, later_words }
import ./piece { Piece, Rule, divides, piece_of }
import ./printing { prints }
import ./script { Room }

// `edition` is how many words had been added to the word list when the note was written. `rule` is
// none unless the note needs a later one than its edition came with.
pub data Note {
  name: Text,
  topic: Text,
  remark: Text,
  room: Room,
  edition: Int,
  rule: Rule? = none,
}

// The first release wrote 0, and the next one added this many words at once.
const greetings_edition = 32

// Links hold this, so the names are short and mustn't change.
Note is Json {
  name as "n"
  topic as "t"
  remark as "r"
  room as "p"
  edition as "e"
  rule as "u"
}

pub fn Note.new(name: Str, topic: Str, remark: Str, room: Room) -> Note {
  // A new note has today's word list, and is divided by today's rule.
  claim result.edition == later_words.size
  claim result.pieces() == Note { ..result, rule: :clinging_marks }.pieces()

  note = Note {
    name: tidy(name),
    topic: tidy(topic),
    remark: tidy(remark),
    room,
    edition: later_words.size,
  }

  Note { ..note, rule: note.rule_needed() }
}

// If today's rule makes no difference to a remark, it gets the link that it always did.
fn Note.rule_needed(self) -> Rule? {
  is_same = Note { ..self, rule: :clinging_marks }.pieces() == Note { ..self, rule: none }.pieces()
  if is_same { none } else { :clinging_marks }
}

fn Note.rule_used(self) -> Rule {
  @rule else (if @edition == 0 { :stops } else { :marks })
}

fn tidy(text: Str) -> Text { unicode.words(text).map(word => Text(word)).join(" ") }

// `limit` is the most characters that a field can have.
pub table Field | limit: Int {
  sender        | 12
  topic         | 15
  remark        | 30
}

pub type Problem = empty | too_long(count: Int) | does_not_print | hides_nothing

fn Note.text_in(self, field: Field) -> Str {
  match field {
    :sender => @name
    :topic => @topic
    :remark => @remark
  }
}

// A character is what a reader would call one, such as a letter with its accents, or a flag.
pub fn Note.problem_with(self, field: Field) -> Problem? {
  text = @text_in(field)
  count = unicode.grapheme_count(text)
  if count == 0 { return :empty }
  if count > field.limit { return :too_long(count) }
  if not prints(text) { return :does_not_print }
  if field == :remark and @hidden_words().is_empty() { return :hides_nothing }
  none
}

// Whether the form could have made this.
pub fn Note.can_be_sent(self) -> Bool {
  claim if result {
    1 <= unicode.grapheme_count(@name) <= 12
      and 1 <= unicode.grapheme_count(@topic) <= 15
      and unicode.grapheme_count(@remark) <= 30
      and not @hidden_words().is_empty()
      and (@edition > 0 or @rule is none)
  }

  is_an_edition = @edition == 0 or greetings_edition <= @edition <= later_words.size
  is_its_rule = @rule is none or (@edition > 0 and @rule == @rule_needed())
  is_an_edition and is_its_rule and Field.all.all(field => {
    @problem_with(field) is none and @text_in(field) == tidy(@text_in(field))
  })
}

pub fn Note.pieces(self) -> List<Piece> {
  spec words = @remark.split(' ').list()
  spec rule = @rule else (if @edition == 0 { Rule.stops } else { Rule.marks })

  // Each word of the remark is there, in its place, and is divided by the rule.
  claim result.size == words.size
  claim every i, piece in result { divides(piece, words[i], @edition, rule) }

  // What's given and what's hidden, read in order, are the remark as it was written.
  claim result.map(piece => piece.written()).join(" ".bytes) == @remark.bytes

  pieces = @remark.split(' ').list().map(word => piece_of(word, @edition, @rule_used()))
  prove pieces.map(piece => piece.written()) == @remark.bytes.parts(' ')
  pieces
}

// The words that the form shows, with their capitals.
pub fn Note.hidden_as_written(self) -> List<Text> {
  spec hiding = @pieces().filter(piece => piece.hidden.size > 0)
  claim result.size == hiding.size
  claim every i, word in result {
    word == hiding[i].hidden and built_in.has(word.lower_ascii())
  }

  @pieces().filter(piece => not piece.hidden.is_empty()).map(piece => piece.hidden)
}

// The sender's spoken words.
pub fn Note.hidden_words(self) -> List<Text> {
  spec shown = @hidden_as_written()
  claim result.size == shown.size
  claim every i, word in result { word == shown[i].lower_ascii() and built_in.has(word) }

  @hidden_as_written().map(word => word.lower_ascii())
}

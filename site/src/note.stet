// What a sender writes in the form: whether it can be sent, and which of its words are hidden.
import json { Json }
import unicode

import ./dictionary { built_in, later_words }
import ./script { Room }

// `edition` is how many words had been added to the word list when the note was written.
pub data Note { name: Text, topic: Text, remark: Text, room: Room, edition: Int }

// The first release wrote 0, and the next one added this many words at once.
const greetings_edition = 32

// Links hold this, so the names are short and mustn't change.
Note is Json {
  name as "n"
  topic as "t"
  remark as "r"
  room as "p"
  edition as "e"
}

pub fn Note.new(name: Str, topic: Str, remark: Str, room: Room) -> Note {
  Note {
    name: tidy(name),
    topic: tidy(topic),
    remark: tidy(remark),
    room,
    edition: later_words.size,
  }
}

fn tidy(text: Str) -> Text { unicode.words(text).map(word => Text(word)).join(" ") }

// `limit` is the most characters that a field can have.
pub table Field | limit: Int {
  sender        | 12
  topic         | 15
  remark        | 30
}

pub type Problem = empty | too_long(count: Int) | does_not_print | hides_nothing

fn Note.text_in(self, field: Field) -> Str {
  match field {
    :sender => @name
    :topic => @topic
    :remark => @remark
  }
}

// A character is what a reader would call one, such as a letter with its accents, or a flag.
pub fn Note.problem_with(self, field: Field) -> Problem? {
  text = @text_in(field)
  count = unicode.grapheme_count(text)
  if count == 0 { return :empty }
  if count > field.limit { return :too_long(count) }
  if not prints(text) { return :does_not_print }
  if field == :remark and @hidden_words().is_empty() { return :hides_nothing }
  none
}

// Whether the form could have made this.
pub fn Note.can_be_sent(self) -> Bool {
  claim if result {
    1 <= unicode.grapheme_count(@name) <= 12
      and 1 <= unicode.grapheme_count(@topic) <= 15
      and unicode.grapheme_count(@remark) <= 30
      and not @hidden_words().is_empty()
  }

  is_an_edition = @edition == 0 or greetings_edition <= @edition <= later_words.size
  is_an_edition and Field.all.all(field => {
    @problem_with(field) is none and @text_in(field) == tidy(@text_in(field))
  })
}

// Unicode's stream-safe text allows a letter 30 marks. With no limit, one link could fill the
// browser's storage, and no room's moves would be saved after that.
const most_code_points = 31

// A character may have parts that don't show, such as the joiners in an emoji.
fn prints(text: Str) -> Bool {
  for word in text.split(' ') {
    for character in unicode.graphemes(word) {
      if character.char_count() > most_code_points or not shows(character) { return false }
    }
  }

  true
}

fn shows(character: Str) -> Bool {
  for char in character.chars {
    if unicode.is_printable(char) and not unicode.is_default_ignorable(char) { return true }
  }

  false
}

// One word of a remark, as it was written. Its start may be hidden, and the rest of it is given.
pub data Piece { hidden: Text, given: Text }

pub fn Note.pieces(self) -> List<Piece> {
  // Each word of the remark is there, in its place, and is divided by the rule.
  claim result.size == @remark.bytes.parts(' ').size
  claim every i, piece in result {
    divides(piece, @remark.bytes.parts(' ')[i], later_words[@edition..])
  }

  @remark.split(' ').list().map(word => piece_of(word, later_words[@edition..]))
}

// A word is hidden just when it's built in, ignoring capitals and any . , ! or ? at its end.
// `newer` has the built-in words that the sender's page didn't have.
spec fn divides(piece: Piece, word: [u8], newer: [Text]) -> Bool {
  piece.hidden.bytes + piece.given.bytes == word and every stem: Text {
    if word.starts_with(stem.bytes)
        and every char in word[stem.size..] { ".,!?".bytes.has(char) }
        and (stem.is_empty() or not ".,!?".bytes.has(stem[stem.size - 1])) {
      is_hidden = built_in.has(stem.lower_ascii()) and not newer.has(stem.lower_ascii())
      piece.hidden == if is_hidden { stem } else { "" }
    }
  }
}

fn piece_of(word: Str, newer: [Text]) -> Piece {
  claim divides(result, word.bytes, newer)
  claim result.hidden.is_empty() or built_in.has(result.hidden.lower_ascii())

  end = (word.bytes.find_last_where(char => char is not '.' | ',' | '!' | '?') else -1) + 1
  spoken = word[..end].lower_ascii()
  if built_in.has(spoken) and not newer.has(spoken) {
    Piece { hidden: word[..end], given: word[end..] }
  } else {
    Piece { hidden: "", given: word }
  }
}

// The sender's spoken words.
pub fn Note.hidden_words(self) -> List<Text> {
  spec hiding = @pieces().filter(piece => piece.hidden.size > 0)
  claim result.size == hiding.size
  claim every i, word in result {
    word == hiding[i].hidden.lower_ascii() and built_in.has(word)
  }

  @pieces().filter(piece => not piece.hidden.is_empty()).map(piece => piece.hidden.lower_ascii())
}

// What a sender writes in the form: whether it can be sent, and which of its words are hidden.
import json { Json }
import unicode

import ./dictionary { built_in, later_words }
import ./script { Room }

// `edition` is how many words had been added to the word list when the note was written. `rule` is
// none unless the note needs a later one than its edition came with.
pub data Note {
  name: Text,
  topic: Text,
  remark: Text,
  room: Room,
  edition: Int,
  rule: Rule? = none,
}

// What's left out of a word's stem, in the order that the rules came. A link hides the same words
// for good, so it keeps the rule that it was made with.
pub type Rule = stops | marks | clinging_marks

// The first release wrote 0, and the next one added this many words at once.
const greetings_edition = 32

// Links hold this, so the names are short and mustn't change.
Note is Json {
  name as "n"
  topic as "t"
  remark as "r"
  room as "p"
  edition as "e"
  rule as "u"
}

Rule is Json { clinging_marks as "c" }

pub fn Note.new(name: Str, topic: Str, remark: Str, room: Room) -> Note {
  // A new note has today's word list, and is divided by today's rule.
  claim result.edition == later_words.size
  claim result.pieces() == Note { ..result, rule: :clinging_marks }.pieces()

  note = Note {
    name: tidy(name),
    topic: tidy(topic),
    remark: tidy(remark),
    room,
    edition: later_words.size,
  }

  Note { ..note, rule: note.rule_needed() }
}

// If today's rule makes no difference to a remark, it gets the link that it always did.
fn Note.rule_needed(self) -> Rule? {
  is_same = Note { ..self, rule: :clinging_marks }.pieces() == Note { ..self, rule: none }.pieces()
  if is_same { none } else { :clinging_marks }
}

fn Note.rule_used(self) -> Rule {
  @rule else (if @edition == 0 { :stops } else { :marks })
}

fn tidy(text: Str) -> Text { unicode.words(text).map(word => Text(word)).join(" ") }

// `limit` is the most characters that a field can have.
pub table Field | limit: Int {
  sender        | 12
  topic         | 15
  remark        | 30
}

pub type Problem = empty | too_long(count: Int) | does_not_print | hides_nothing

fn Note.text_in(self, field: Field) -> Str {
  match field {
    :sender => @name
    :topic => @topic
    :remark => @remark
  }
}

// A character is what a reader would call one, such as a letter with its accents, or a flag.
pub fn Note.problem_with(self, field: Field) -> Problem? {
  text = @text_in(field)
  count = unicode.grapheme_count(text)
  if count == 0 { return :empty }
  if count > field.limit { return :too_long(count) }
  if not prints(text) { return :does_not_print }
  if field == :remark and @hidden_words().is_empty() { return :hides_nothing }
  none
}

// Whether the form could have made this.
pub fn Note.can_be_sent(self) -> Bool {
  claim if result {
    1 <= unicode.grapheme_count(@name) <= 12
      and 1 <= unicode.grapheme_count(@topic) <= 15
      and unicode.grapheme_count(@remark) <= 30
      and not @hidden_words().is_empty()
      and (@edition > 0 or @rule is none)
  }

  is_an_edition = @edition == 0 or greetings_edition <= @edition <= later_words.size
  is_its_rule = @rule is none or (@edition > 0 and @rule == @rule_needed())
  is_an_edition and is_its_rule and Field.all.all(field => {
    @problem_with(field) is none and @text_in(field) == tidy(@text_in(field))
  })
}

// Unicode's stream-safe text allows a letter 30 marks. With no limit, one link could fill the
// browser's storage, and no room's moves would be saved after that.
const most_code_points = 31

// A character may have parts that don't show, such as the joiners in an emoji.
fn prints(text: Str) -> Bool {
  for word in text.split(' ') {
    for character in unicode.graphemes(word) {
      if character.char_count() > most_code_points or not shows(character) { return false }
    }
  }

  true
}

pub fn shows(character: Str) -> Bool {
  for char in character.chars {
    if unicode.is_printable(char) and not unicode.is_default_ignorable(char) { return true }
  }

  false
}

// One word of a remark, as it was written. What's `before` and `after` the hidden part is given. A
// word that hides nothing is all in `after`.
pub data Piece { before: Text = "", hidden: Text = "", after: Text = "" }

pub fn Note.pieces(self) -> List<Piece> {
  spec words = @remark.split(' ').list()
  spec rule = @rule else (if @edition == 0 { Rule.stops } else { Rule.marks })

  // Each word of the remark is there, in its place, and is divided by the rule.
  claim result.size == words.size
  claim every i, piece in result { divides(piece, words[i], @edition, rule) }

  // What's given and what's hidden, read in order, are the remark as it was written.
  claim result.map(piece => piece.written()).join(" ".bytes) == @remark.bytes

  pieces = @remark.split(' ').list().map(word => piece_of(word, @edition, @rule_used()))
  prove pieces.map(piece => piece.written()) == @remark.bytes.parts(' ')
  pieces
}

spec fn Piece.written(self) -> [u8] { @before.bytes + @hidden.bytes + @after.bytes }

// A word is hidden just when it's built in, ignoring capitals and what's round its stem. A word
// that the sender's page didn't have is given.
spec fn divides(piece: Piece, word: Str, edition: Int, rule: Rule) -> Bool {
  piece.written() == word.bytes and any cut: Piece {
    spoken = cut.hidden.lower_ascii()
    is_hidden = built_in.has(spoken) and not later_words[edition..].has(spoken)
    cut.written() == word.bytes
      and (if rule == :stops { is_cut_at_stops(cut) } else { is_cut_at_marks(cut, word, rule) })
      and piece == if is_hidden { cut } else { Piece { after: word } }
  }
}

// Just the . , ! and ? at the end are left out of the stem.
spec fn is_cut_at_stops(cut: Piece) -> Bool {
  cut.before.is_empty()
    and every char in cut.after.bytes { ".,!?".bytes.has(char) }
    and (cut.hidden.is_empty() or not ".,!?".bytes.has(cut.hidden[cut.hidden.size - 1]))
}

// Just the marks at the start and the end are left out of the stem.
spec fn is_cut_at_marks(cut: Piece, word: Str, rule: Rule) -> Bool {
  characters = characters_of(word, rule)
  any start in 0..=characters.size {
    any end in start..=characters.size {
      cut.before == characters[..start].join("")
        and cut.hidden == characters[start..end].join("")
        and every i, character in characters { start <= i < end or is_mark(character, rule) }
        and (start == end
          or (not is_mark(characters[start], rule) and not is_mark(characters[end - 1], rule)))
    }
  }
}

fn piece_of(word: Str, edition: Int, rule: Rule) -> Piece {
  claim divides(result, word, edition, rule)
  claim result.hidden.is_empty() or built_in.has(result.hidden.lower_ascii())

  newer = later_words[edition..]
  piece = if rule == :stops { cut_at_stops(word) } else { cut_at_marks(word, rule) }
  spoken = piece.hidden.lower_ascii()
  is_hidden = built_in.has(spoken) and not newer.has(spoken)
  if is_hidden { piece } else { Piece { after: word } }
}

fn cut_at_stops(word: Str) -> Piece {
  claim result.written() == word.bytes and is_cut_at_stops(result)

  end = (word.bytes.find_last_where(char => char is not '.' | ',' | '!' | '?') else -1) + 1
  Piece { hidden: word[..end], after: word[end..] }
}

fn cut_at_marks(word: Str, rule: Rule) -> Piece {
  claim result.written() == word.bytes and is_cut_at_marks(result, word, rule)

  characters = characters_of(word, rule)
  start = characters.find_where(character => not is_mark(character, rule)) else 0
  end = (characters.find_last_where(character => not is_mark(character, rule)) else -1) + 1
  proof joins_in_two(characters[..end], start)
  proof joins_in_two(characters, end)
  Piece {
    before: characters[..start].join(""),
    hidden: characters[start..end].join(""),
    after: characters[end..].join(""),
  }
}

proof fn joins_in_two(texts: [Text], at: Int) {
  require 0 <= at <= texts.size
  claim texts[..at].join("").bytes + texts[at..].join("").bytes == texts.join("").bytes
  decreases texts.size

  if at < texts.size { joins_in_two(texts[..texts.size - 1], at) }
}

fn characters_of(word: Str, rule: Rule) -> List<Text> {
  claim result.join("") == word

  var characters = List<Text>(), rest = word
  while not rest.is_empty() {
    whole = unicode.first_graphemes(rest, 1)
    (base, _) = unicode.split_suffix_where(whole, char => clings(char, rule))
    size = if base.is_empty() { whole.size } else { base.size }
    characters.push(rest[..size])
    rest = rest[size..]
  }

  characters
}

// Unicode counts a skin tone, or something that doesn't show, as part of the character before it.
// By today's rule, it's a mark of its own.
fn clings(char: Char, rule: Rule) -> Bool {
  rule == :clinging_marks and (char is '🏻'..='🏿' or unicode.is_default_ignorable(char))
}

// An accent is part of its letter's character. Unicode builds the emoji ℹ️ from a letter, and
// keycaps such as 1️⃣ from digits, but they're marks like any other emoji.
fn is_mark(character: Str, rule: Rule) -> Bool {
  is_keycap = character.bytes.first() is some('0'..='9') and character.ends_with("\u{20e3}")
  if is_keycap or character.starts_with("\u{2139}") { return true }
  character.chars.all(char => {
    clings(char, rule) or not (unicode.is_letter(char) or unicode.is_digit(char))
  })
}

// The words that the form shows, with their capitals.
pub fn Note.hidden_as_written(self) -> List<Text> {
  spec hiding = @pieces().filter(piece => piece.hidden.size > 0)
  claim result.size == hiding.size
  claim every i, word in result {
    word == hiding[i].hidden and built_in.has(word.lower_ascii())
  }

  @pieces().filter(piece => not piece.hidden.is_empty()).map(piece => piece.hidden)
}

// The sender's spoken words.
pub fn Note.hidden_words(self) -> List<Text> {
  spec shown = @hidden_as_written()
  claim result.size == shown.size
  claim every i, word in result { word == shown[i].lower_ascii() and built_in.has(word) }

  @hidden_as_written().map(word => word.lower_ascii())
}

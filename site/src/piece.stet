// Cuts one word of a remark into what's hidden and what's given.
import unicode

import ./dictionary { built_in, later_words }

// What's left out of a word's stem. Links rely on these for good, so a change needs a new rule.
// version.stet says which links go by each.
pub type Rule = stops | marks | clinging_marks

// One word of a remark, as it was written. What's `before` and `after` the hidden part is given. A
// word that hides nothing is all in `after`.
pub data Piece { before: Text = "", hidden: Text = "", after: Text = "" }

pub fn hidden_parts(pieces: [Piece]) -> List<Text> {
  pieces.filter(piece => not piece.hidden.is_empty()).map(piece => piece.hidden)
}

pub fn spoken_words(pieces: [Piece]) -> List<Text> {
  hidden_parts(pieces).map(word => word.lower_ascii())
}

pub spec fn Piece.written(self) -> [u8] { @before.bytes + @hidden.bytes + @after.bytes }

// A word is hidden just when it's built in, ignoring capitals and what's round its stem. A word
// that the sender's page didn't have is given.
pub spec fn divides(piece: Piece, word: Str, edition: Int, rule: Rule) -> Bool {
  piece.written() == word.bytes and any cut: Piece {
    spoken = cut.hidden.lower_ascii()
    is_hidden = built_in.has(spoken) and not later_words[edition..].has(spoken)
    cut.written() == word.bytes
      and (if rule == :stops { is_cut_at_stops(cut) } else { is_cut_at_marks(cut, word, rule) })
      and piece == if is_hidden { cut } else { Piece { after: word } }
  }
}

// Just the . , ! and ? at the end are left out of the stem.
spec fn is_cut_at_stops(cut: Piece) -> Bool {
  cut.before.is_empty()
    and every char in cut.after.bytes { ".,!?".bytes.has(char) }
    and (cut.hidden.is_empty() or not ".,!?".bytes.has(cut.hidden[cut.hidden.size - 1]))
}

// Just the marks at the start and the end are left out of the stem.
spec fn is_cut_at_marks(cut: Piece, word: Str, rule: Rule) -> Bool {
  characters = characters_of(word, rule)
  any start in 0..=characters.size {
    any end in start..=characters.size {
      cut.before == characters[..start].join("")
        and cut.hidden == characters[start..end].join("")
        and every i, character in characters { start <= i < end or is_mark(character, rule) }
        and (start == end
          or (not is_mark(characters[start], rule) and not is_mark(characters[end - 1], rule)))
    }
  }
}

// `edition` is how many of the later words are known.
pub fn piece_of(word: Str, edition: Int, rule: Rule) -> Piece {
  claim divides(result, word, edition, rule)
  claim result.hidden.is_empty() or built_in.has(result.hidden.lower_ascii())

  newer = later_words[edition..]
  piece = if rule == :stops { cut_at_stops(word) } else { cut_at_marks(word, rule) }
  spoken = piece.hidden.lower_ascii()
  is_hidden = built_in.has(spoken) and not newer.has(spoken)
  if is_hidden { piece } else { Piece { after: word } }
}

fn cut_at_stops(word: Str) -> Piece {
  claim result.written() == word.bytes and is_cut_at_stops(result)

  end = (word.bytes.find_last_where(char => char is not '.' | ',' | '!' | '?') else -1) + 1
  Piece { hidden: word[..end], after: word[end..] }
}

fn cut_at_marks(word: Str, rule: Rule) -> Piece {
  claim result.written() == word.bytes and is_cut_at_marks(result, word, rule)

  characters = characters_of(word, rule)
  start = characters.find_where(character => not is_mark(character, rule)) else 0
  end = (characters.find_last_where(character => not is_mark(character, rule)) else -1) + 1
  proof joins_in_two(characters[..end], start)
  proof joins_in_two(characters, end)
  Piece {
    before: characters[..start].join(""),
    hidden: characters[start..end].join(""),
    after: characters[end..].join(""),
  }
}

proof fn joins_in_two(texts: [Text], at: Int) {
  require 0 <= at <= texts.size
  claim texts[..at].join("").bytes + texts[at..].join("").bytes == texts.join("").bytes
  decreases texts.size

  if at < texts.size { joins_in_two(texts[..texts.size - 1], at) }
}

fn characters_of(word: Str, rule: Rule) -> List<Text> {
  claim result.join("") == word

  var characters = List<Text>(), rest = word
  while not rest.is_empty() {
    whole = unicode.first_graphemes(rest, 1)
    (base, _) = unicode.split_suffix_where(whole, char => clings(char, rule))
    size = if base.is_empty() { whole.size } else { base.size }
    characters.push(rest[..size])
    rest = rest[size..]
  }

  characters
}

// Unicode counts a skin tone, or something that doesn't show, as part of the character before it.
// By today's rule, it's a mark of its own.
fn clings(char: Char, rule: Rule) -> Bool {
  rule == :clinging_marks and (char is '🏻'..='🏿' or unicode.is_default_ignorable(char))
}

// An accent is part of its letter's character. Unicode builds the emoji ℹ️ from a letter, and
// keycaps such as 1️⃣ from digits, but they're marks like any other emoji.
fn is_mark(character: Str, rule: Rule) -> Bool {
  is_keycap = character.bytes.first() is some('0'..='9') and character.ends_with("\u{20e3}")
  if is_keycap or character.starts_with("\u{2139}") { return true }
  character.chars.all(char => {
    clings(char, rule) or not (unicode.is_letter(char) or unicode.is_digit(char))
  })
}

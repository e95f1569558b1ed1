// Breaks what's in a speech bubble into lines.
import unicode

import ../piece { Piece }
import ../printing { shows }

// One character of a remark. A blank has its letter's `offset` in the guest's spoken words, and
// anything else is given. `width` is in cells, and `is_mark` is for those round a hidden word.
pub data Glyph { text: Text, width: F64 = 1.0, offset: Int? = none, is_mark: Bool = false }

// The height of its font, in cells. At full size, an emoji would touch the blanks that are above
// it.
pub fn Glyph.size(self) -> F64 {
  if @is_mark and is_wide(@text) { 1.25 } else { 1.6 }
}

fn Glyph.is_blank(self) -> Bool { @offset is not none }

pub fn width_of(glyphs: [Glyph]) -> F64 { glyphs.sum(glyph => glyph.width) }

// A small screen has no room for more lines than this, if breaking short words would save some.
const most_lines = 5

pub fn wrap(pieces: [Piece], columns: F64) -> List<List<Glyph>> {
  words = glyphs_of(pieces)
  lines = fill(words, columns, columns)
  if lines.size <= most_lines { lines } else { fill(words, columns, 0.0) }
}

fn glyphs_of(pieces: [Piece]) -> List<List<Glyph>> {
  var words = List<List<Glyph>>(), start = 0
  for piece in pieces {
    blanks = List.filled_by(piece.hidden.size, i => {
      Glyph { text: piece.hidden[i..i + 1], offset: start + i }
    })

    is_hidden = not blanks.is_empty()
    if is_hidden { start += blanks.size + 1 }
    words.push(
      given_glyphs(piece.before, is_hidden) + blanks + given_glyphs(piece.after, is_hidden)
    )
  }

  words
}

// A mark that doesn't show takes no room, or it would part the next one from its blanks.
fn given_glyphs(given: Str, is_mark: Bool) -> List<Glyph> {
  unicode.graphemes(given)
    .filter(text => shows(text))
    .map(text => Glyph { text, width: if is_wide(text) { 1.5 } else { 1.0 }, is_mark })
}

// Such as an emoji, or a Chinese character.
fn is_wide(character: Str) -> Bool { unicode.display_width(character) > 1 }

// A word is kept on one line unless it's wider than `widest_whole`.
fn fill(words: [List<Glyph>], columns: F64, widest_whole: F64) -> List<List<Glyph>> {
  var lines = List<List<Glyph>>(), line = List<Glyph>()
  for word in words {
    var rest = word[..]
    while not rest.is_empty() {
      gap: List<Glyph> = if line.is_empty() { [] } else { [Glyph { text: " " }] }
      space = columns - width_of(line) - width_of(gap)
      is_kept_whole = width_of(rest) > space and width_of(word) <= widest_whole
      count = if is_kept_whole { 0 } else { count_that_fit(rest, space) }
      if count > 0 { line += gap + rest[..count] }
      if splits_blanks(rest, count) { line.push(Glyph { text: "-" }) }
      rest = rest[count..]
      if not rest.is_empty() { lines.push(replace(edit line, [])) }
    }
  }

  lines + [line]
}

// A word that's broken carries at least two characters over, so that a comma isn't left alone.
fn count_that_fit(word: [Glyph], space: F64) -> Int {
  if width_of(word) <= space { return word.size }
  var count = 0
  while count < word.size - 2 and width_of(word[..count + 1]) <= space { count += 1 }
  if splits_blanks(word, count) { count -= 1 }
  if parts_a_mark_from_its_blank(word, count) { count - 1 } else { count }
}

// Such a break needs a hyphen, or one hidden word would look like two.
fn splits_blanks(word: [Glyph], count: Int) -> Bool {
  0 < count < word.size and word[count - 1].is_blank() and word[count].is_blank()
}

fn parts_a_mark_from_its_blank(word: [Glyph], count: Int) -> Bool {
  0 < count < word.size and word[count - 1].is_blank() != word[count].is_blank()
}

// A name or a topic, on two lines if it would have to be squeezed much to fit on one. `ems` is the
// width that there is, in the height of the letters.
pub fn one_or_two_lines(text: Str, ems: F64) -> List<Text> {
  if fits_a_line(text, ems) { return [text] }
  start = unicode.first_graphemes(text, unicode.grapheme_count(text).ceil_div(2))
  [start.trim(), text[start.size..].trim()]
}

pub fn fits_a_line(text: Str, ems: F64) -> Bool {
  var guess = 0.0
  for character in unicode.graphemes(text) {
    guess += match character[0] {
      _ if is_wide(character) => 1.2
      'M' | 'W' | 'm' | 'w' | '@' | '%' => 1.0
      'a'..='z' | ' ' => 0.55
      else => 0.75
    }
  }

  guess <= ems * 1.35
}

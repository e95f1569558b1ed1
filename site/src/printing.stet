// Which characters print, and which of those show.
import unicode

// Unicode's stream-safe text allows a letter 30 marks. With no limit, one link could fill the
// browser's storage, and no room's moves would be saved after that.
const most_code_points = 31

// A character may have parts that don't show, such as the joiners in an emoji.
pub fn prints(text: Str) -> Bool {
  for word in text.split(' ') {
    for character in unicode.graphemes(word) {
      if character.char_count() > most_code_points or not shows(character) { return false }
    }
  }

  true
}

pub fn shows(character: Str) -> Bool {
  for char in character.chars {
    if unicode.is_printable(char) and not unicode.is_default_ignorable(char) { return true }
  }

  false
}

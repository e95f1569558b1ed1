// The word that's being spelled, either in the field or by tapping letters on the ribbon.
import ./dictionary { begins_a_word, built_in }
import ./fit { first_fit, is_fit }
import ./ribbon { Ribbon }
import ./word { Word }

pub type Draft = typed(Text) | tapped(places: List<Int>)

pub fn Draft.text(self, ribbon: Ribbon) -> Text {
  match self {
    :typed(text) => text
    :tapped(places) => places.map(place => ribbon.chars[place]).utf8_lossy()
  }
}

pub fn Draft.word(self, ribbon: Ribbon) -> Text { @text(ribbon).trim().lower_ascii() }

// The letters to light up, or none if the draft doesn't appear along the ribbon.
pub fn Draft.lit(self, ribbon: Ribbon) -> List<Int>? {
  claim if self is :typed(_) { is_lit_right(ribbon, @word(ribbon), result) }

  if self is :tapped(places) { return places }
  word = @word(ribbon)

  // Text that can't become a word will never be lifted, so any fit will do for it.
  if begins_a_word(word) { ribbon.best_fit(word) } else { first_fit(ribbon.slots(), word.bytes) }
}

// Text is lit just when it fits, and a built-in word is lit on the letters that it would take.
spec fn is_lit_right(ribbon: Ribbon, text: Str, lit: [Int]?) -> Bool {
  places = lit else return every other: List<Int> { not is_fit(ribbon.slots(), text.bytes, other) }
  is_fit(ribbon.slots(), text.bytes, places)
    and if built_in.has(text) { ribbon.best_fit(text) == places }
}

// The word that the player can insist on. It's there just when they've picked letters that spell a
// built-in word, and the game would choose other letters for it.
pub fn Draft.disputed(self, ribbon: Ribbon) -> Word? {
  claim if self is :tapped(picked)
      and built_in.has(@word(ribbon))
      and ribbon.best_fit(@word(ribbon)) is some(chosen)
      and chosen != picked {
    result is some(word) and word.text == @word(ribbon) and word.places == picked
  } else {
    result is none
  }

  :tapped(places) = self else return none
  text = @word(ribbon)
  if not built_in.has(text) or (try ribbon.best_fit(text)) == places { return none }
  Word { text, places }
}

// A tap lights a letter or puts it out. The word is read from left to right, whatever the order of
// the taps.
pub fn Draft.after_tap(self, ribbon: Ribbon, place: Int) -> Draft {
  lit = @lit(ribbon) else []
  :tapped(
    if lit.has(place) { lit.filter(other => other != place) } else { (lit + [place]).sorted() }
  )
}

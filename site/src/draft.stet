// The word that's being spelled, either in the field or by tapping letters on the ribbon.
import ./dictionary { begins_a_word, built_in }
import ./fit { first_fit, is_fit }
import ./ribbon { Ribbon }

pub type Draft = typed(Text) | tapped(places: List<Int>)

pub fn Draft.text(self, ribbon: Ribbon) -> Text {
  match self {
    :typed(text) => text
    :tapped(places) => places.map(place => ribbon.chars[place]).utf8_lossy()
  }
}

pub fn Draft.word(self, ribbon: Ribbon) -> Text { @text(ribbon).trim().lower_ascii() }

// The letters to light up, or none if the draft doesn't appear along the ribbon.
pub fn Draft.lit(self, ribbon: Ribbon) -> List<Int>? {
  match self {
    :typed(_) => light_up(@word(ribbon), ribbon)
    :tapped(places) => places
  }
}

// Text that can't become a word will never be lifted, so any fit will do for it.
fn light_up(text: Str, ribbon: Ribbon) -> List<Int>? {
  claim if result is some(places) { is_fit(ribbon.slots(), text.bytes, places) }
  claim every places: List<Int> {
    if is_fit(ribbon.slots(), text.bytes, places) { result is not none }
  }

  claim if built_in.has(text) { result == ribbon.best_fit(text) }

  if begins_a_word(text) { ribbon.best_fit(text) } else { first_fit(ribbon.slots(), text.bytes) }
}

// A tap lights a letter or puts it out. The word is read from left to right, whatever the order of
// the taps.
pub fn Draft.after_tap(self, ribbon: Ribbon, place: Int) -> Draft {
  lit = @lit(ribbon) else []
  :tapped(
    if lit.has(place) { lit.filter(other => other != place) } else { (lit + [place]).sorted() }
  )
}

// The word that's being spelled, either in the field or by tapping letters on the ribbon.
import ./ribbon { Ribbon }

pub type Draft = typed(Text) | tapped(places: List<Int>)

pub fn Draft.text(self, ribbon: Ribbon) -> Text {
  match self {
    :typed(text) => text
    :tapped(places) => places.map(place => ribbon.chars[place]).utf8_lossy()
  }
}

pub fn Draft.word(self, ribbon: Ribbon) -> Text { @text(ribbon).trim().lower_ascii() }

// The letters to light up, or none if the draft doesn't appear along the ribbon.
pub fn Draft.lit(self, ribbon: Ribbon) -> List<Int>? {
  match self {
    :typed(_) => ribbon.best_fit(@word(ribbon))
    :tapped(places) => places
  }
}

// A tap lights a letter or puts it out. The word is read from left to right, whatever the order of
// the taps.
pub fn Draft.after_tap(self, ribbon: Ribbon, place: Int) -> Draft {
  lit = @lit(ribbon) else []
  :tapped(
    if lit.has(place) { lit.filter(other => other != place) } else { (lit + [place]).sorted() }
  )
}

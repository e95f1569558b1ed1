// The save in the browser's storage, and all that decides when the page warns that it was lost.
import storage

import ./progress { Progress }

// A save is `lost` if it can't be read, and this tab has no game of its own to keep. The first
// change puts a new one in its place, which is `replaced` for as long as the warning lasts. That's
// written in the save, so that a reload and the other tabs warn too.
type Health = sound | lost | replaced

// Why the save is being changed. An `arrival` is a link that the page was loaded with, and `play`
// is anything that the player does in the page.
pub type Occasion = play | link | arrival

// Whether the warning outlasts a change. `known` is what this tab knew of the save, and `found` is
// what it finds on reading it again.
table warns_after(occasion: Occasion, known: Health, found: Health) -> Bool {
  // The player hasn't been told yet.
  _                 | :sound or :replaced | :lost => true
  // A link that takes the place of a lost save mustn't hide the loss.
  :link or :arrival | :lost               | _     => true
  // Arriving isn't a change of room.
  :arrival          | :replaced           | _     => true
  _                 | _                   | _     => false
}

// `has_moved` says that the page has a move to describe.
pub helper shared_save(has_moved: Bool, on.outside_change) {
  live slot = storage.slot("progress", Progress(), on.outside_change: on.outside_change())

  live health: Health = if @slot.is_unreadable and @slot.found is none {
    :lost
  } else if @slot.value.is_afresh {
    :replaced
  } else {
    :sound
  }

  pub live value = @slot.value
  pub live has_failed = @slot.has_failed

  // A move that's refused saves nothing, and so leaves the save lost, but it ends the warning.
  pub live warns = @health == :replaced or (@health == :lost and not has_moved)

  // This tab may have missed what another did, so a change is made to the newest save.
  pub fn change<R: Owned>(occasion: Occasion, make_change: pure fn(edit Progress) -> R) -> R {
    known = @health
    @slot.read_again()
    is_afresh = warns_after(occasion, known, @health)
    @slot.change(it => {
      it.set_afresh(is_afresh)
      make_change(edit it)
    })
  }
}

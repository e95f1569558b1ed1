// The state of the page: the game, the word that's being spelled, and what just happened.
import storage

import ./draft { Draft }
import ./game { Move, Outcome }
import ./inbox
import ./link { Link }
import ./party { PartyId }
import ./progress { Progress }
import ./wording

live saved = storage.slot("progress", Progress(), on.outside_change: follow_other_tab())
var outcome: Outcome? = none
var is_link_damaged = false
var draft = Draft.typed("")

pub live progress = {
  var listed = copy @saved.value
  listed.list(inbox.codes)
  listed
}

pub live showing = @progress.showing()
pub live game = @progress.game(@showing)
pub live typed = @draft.text(@game.ribbon)
pub live lit = @draft.lit(@game.ribbon)
pub live disputed = @draft.disputed(@game.ribbon)

// The code of the sent party that's showing, while that can't be saved.
pub live unsaved_code: Text? = match @showing {
  :sent(link) if @saved.has_failed => link.code
  else => none
}

// A tab that has a game of its own keeps it, whatever becomes of the save.
live is_save_lost = @saved.is_unreadable and @saved.found is none

// Once a lost save has been replaced, it's the new one that says so.
live is_afresh = @progress.is_afresh or (@is_save_lost and @outcome is none)

pub live message = match @outcome {
  _ if @is_afresh and @is_link_damaged => wording.unread_save_and_damaged_link
  _ if @is_afresh => wording.unread_save
  _ if @is_link_damaged => wording.damaged_link
  _ if @game.is_won() => wording.victory(@game)
  some(last) => wording.describe(last, @game)
  none => wording.prompt(@game)
}

// A space ends a word, as Enter does.
pub fn set_typed(text: Str) {
  @draft = :typed(text)
  if text.ends_with(" ") { lift() }
}

pub fn tap(place: Int) { @draft = @draft.after_tap(@game.ribbon, place) }

pub fn lift() {
  word = @draft.word(@game.ribbon)
  @draft = :typed("")
  if not word.is_empty() { play(:lift(word)) }
}

pub fn insist() {
  word = copy @disputed else return
  @draft = :typed("")
  play(:insist(word.text, word.places))
}

pub fn lean_in() {
  if @game.nearest_speaker() is some(speaker) { play(:lean_in(speaker)) }
}

pub fn undo() { play(:put_back(@game.ribbon.lifted.size - 1)) }

// This tab may have missed what another did. So a change is made to the newest save, which is first
// brought to the party that the change is for. That ends the warning about a lost save, unless this
// tab is only now finding that it's lost.
fn change_in<R: Owned>(id: PartyId, make_change: pure fn(edit Progress) -> R) -> R {
  was_lost = @is_save_lost
  @saved.read_again()
  is_newly_lost = @is_save_lost and not was_lost
  opened = copy inbox.codes
  if id is :sent(link) { inbox.add(link.code) }
  @saved.change(it => {
    it.list(opened)
    it.go_to(id)
    it.set_afresh(is_newly_lost)
    make_change(edit it)
  })
}

pub fn play(move: Move) {
  id = @showing
  seen = @progress.visit(id).moves
  @is_link_damaged = false
  @outcome = change_in(id, it => {
    // A word is put back by its position, which may now be another word's.
    if move is :put_back(_) and it.visit(id).moves != seen { return Outcome.ignored }
    it.play(id, move)
  })
}

pub fn start_over() {
  id = @showing
  change_in(id, it => it.start_over(id))
  forget_turn()
}

pub fn go_to(id: PartyId) {
  change_in(id, _ => {})
  forget_turn()
}

// A damaged link saves nothing. Arriving by a good one isn't a change of room, so it leaves the
// warning about a save that couldn't be read.
pub fn open_link(code: Str, is_arrival: Bool) {
  link = Link.read(code) else {
    @is_link_damaged = true
    return
  }

  keeps_warning = @is_save_lost or (is_arrival and @progress.is_afresh)
  change_in(:sent(link), it => if keeps_warning { it.set_afresh(true) })
  forget_turn()
}

fn forget_turn() {
  @outcome = none
  @is_link_damaged = false
  @draft = :typed("")
}

// Typed text is kept, but tapped letters may no longer be on the ribbon.
fn follow_other_tab() {
  @outcome = none
  @is_link_damaged = false
  if @draft is :tapped(_) { @draft = :typed("") }
}

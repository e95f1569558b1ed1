// The state of the page: the game, the word that's being spelled, and what just happened.
import storage

import ./draft { Draft }
import ./game { Move, Outcome }
import ./party { PartyNumber }
import ./progress { Progress }
import ./wording

live saved = storage.slot("progress", Progress(), on.outside_change: follow_other_tab())
var outcome: Outcome? = none
var draft = Draft.typed("")

pub live progress = @saved.value
pub live game = @progress.game(@progress.current)
pub live typed = @draft.text(@game.ribbon)
pub live lit = @draft.lit(@game.ribbon)
pub live disputed = @draft.disputed(@game.ribbon)

pub live message = match @outcome {
  _ if @game.is_won() => wording.victory(@game)
  some(last) => wording.describe(last, @game)
  none => wording.prompt(@game)
}

// A space ends a word, as Enter does.
pub fn set_typed(text: Str) {
  @draft = :typed(text)
  if text.ends_with(" ") { lift() }
}

pub fn tap(place: Int) { @draft = @draft.after_tap(@game.ribbon, place) }

pub fn lift() {
  word = @draft.word(@game.ribbon)
  @draft = :typed("")
  if not word.is_empty() { play(:lift(word)) }
}

pub fn insist() {
  word = copy @disputed else return
  @draft = :typed("")
  play(:insist(word.text, word.places))
}

pub fn lean_in() {
  if @game.nearest_speaker() is some(speaker) { play(:lean_in(speaker)) }
}

pub fn undo() { play(:put_back(@game.ribbon.lifted.size - 1)) }

// This tab may have missed what another did. So the move is played on the newest save, which is
// brought back to the room that the player is looking at.
pub fn play(move: Move) {
  number = @progress.current
  seen = @progress.visit(number).moves
  @outcome = @saved.change(it => {
    it.go_to(number)

    // A word is put back by its position, which may now be another word's.
    if move is :put_back(_) and it.visit(number).moves != seen { return Outcome.ignored }
    it.play(number, move)
  })
}

pub fn start_over() {
  number = @progress.current
  @saved.change(it => {
    it.go_to(number)
    it.start_over(number)
  })

  forget_turn()
}

pub fn go_to(number: PartyNumber) {
  @saved.change(it => it.go_to(number))
  forget_turn()
}

fn forget_turn() {
  @outcome = none
  @draft = :typed("")
}

// Typed text is kept, but tapped letters may no longer be on the ribbon.
fn follow_other_tab() {
  @outcome = none
  if @draft is :tapped(_) { @draft = :typed("") }
}

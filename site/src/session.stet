// The state of the page: the game, the word that's being spelled, and what just happened.
import ./draft { Draft }
import ./game { Move, Outcome }
import ./inbox
import ./link { Link }
import ./party { PartyId }
import ./progress { Progress }
import ./save { Occasion, shared_save }
import ./wording

var outcome: Outcome? = none
var is_link_damaged = false
var draft = Draft.typed("")

// When another tab saves, typed text is kept, but tapped letters may no longer be on the ribbon.
live saved = shared_save(@outcome is not none, on.outside_change: forget_turn(keeps_typed: true))

pub live progress = {
  var listed = copy @saved.value
  listed.list(inbox.codes)
  listed
}

pub live showing = @progress.showing()
pub live game = @progress.game(@showing)
pub live typed = @draft.text(@game.ribbon)
pub live lit = @draft.lit(@game.ribbon)
pub live disputed = @draft.disputed(@game.ribbon)

// The code of the sent party that's showing, while that can't be saved.
pub live unsaved_code: Text? = match @showing {
  :sent(link) if @saved.has_failed => link.code
  else => none
}

pub live message = match @outcome {
  _ if @saved.warns and @is_link_damaged => wording.unread_save_and_damaged_link
  _ if @saved.warns => wording.unread_save
  _ if @is_link_damaged => wording.damaged_link
  _ if @game.is_won() => wording.victory(@game)
  some(last) => wording.describe(last, @game)
  none => wording.prompt(@game)
}

// A space ends a word, as Enter does.
pub fn set_typed(text: Str) {
  @draft = :typed(text)
  if text.ends_with(" ") { lift() }
}

pub fn tap(place: Int) { @draft = @draft.after_tap(@game.ribbon, place) }

pub fn lift() {
  word = @draft.word(@game.ribbon)
  @draft = :typed("")
  if not word.is_empty() { play(:lift(word)) }
}

pub fn insist() {
  word = copy @disputed else return
  @draft = :typed("")
  play(:insist(word.text, word.places))
}

pub fn lean_in() {
  if @game.nearest_speaker() is some(speaker) { play(:lean_in(speaker)) }
}

pub fn undo() { play(:put_back(@game.ribbon.lifted.size - 1)) }

// Another tab may have gone elsewhere, so the save is first brought to the party that's changing.
fn change_in<R: Owned>(
  id: PartyId,
  make_change: pure fn(edit Progress) -> R,
  occasion: Occasion = :play,
) -> R {
  earlier_codes = inbox.receive(id)
  @saved.change(occasion, it => {
    it.list(earlier_codes)
    it.go_to(id)
    make_change(edit it)
  })
}

pub fn play(move: Move) {
  id = @showing
  seen = @progress.visit(id).moves
  @is_link_damaged = false
  @outcome = change_in(id, it => {
    // A word is put back by its position, which may now be another word's.
    if move is :put_back(_) and it.visit(id).moves != seen { return Outcome.ignored }
    it.play(id, move)
  })
}

pub fn start_over() {
  id = @showing
  change_in(id, it => it.start_over(id))
  forget_turn()
}

pub fn go_to(id: PartyId) {
  change_in(id, _ => {})
  forget_turn()
}

// A damaged link saves nothing.
pub fn open_link(code: Str, occasion: Occasion) {
  link = Link.read(code) else {
    @is_link_damaged = true
    return
  }

  change_in(:sent(link), _ => {}, occasion: occasion)
  forget_turn()
}

fn forget_turn(keeps_typed: Bool = false) {
  @outcome = none
  @is_link_damaged = false
  if not (keeps_typed and @draft is :typed(_)) { @draft = :typed("") }
}

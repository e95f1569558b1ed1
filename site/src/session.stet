// The state of the page: the game, the word that's being spelled, and what just happened.
import storage

import ./game { Move, Outcome, replay }
import ./party { PartyNumber, deal }
import ./progress { Progress }
import ./wording

live saved = storage.slot("progress", Progress {}, on.outside_change: @outcome = none)
var outcome: Outcome? = none
pub var typed = ""

pub live progress = @saved.value
pub live game = replay(deal(@progress.current), @progress.visit(@progress.current).moves)
live word = @typed.trim().lower_ascii()

// The letters that the word would take, or none if it doesn't fit.
pub live fit = @game.ribbon.best_fit(@word)

pub live message = match @outcome {
  _ if @game.is_won() => wording.victory(@game)
  some(last) => wording.describe(last, @game)
  none => wording.prompt(@game)
}

// A space ends a word, as Enter does.
pub fn set_typed(text: Str) {
  @typed = text
  if text.ends_with(" ") { lift() }
}

pub fn lift() {
  if not @word.is_empty() { play(:lift(@word)) }
  @typed = ""
}

pub fn undo() { play(:put_back(@game.ribbon.lifted.size - 1)) }

pub fn play(move: Move) {
  var trial = copy @game
  result = trial.play(move)
  (number, stars) = (trial.party.number, trial.stars())
  if result.took_effect() { @saved.change(it => it.record(number, move, stars)) }
  @outcome = result
}

pub fn start_over() {
  number = @progress.current
  @saved.change(it => it.start_over(number))
  forget_turn()
}

pub fn go_to(number: PartyNumber) {
  @saved.change(it => it.current = number)
  forget_turn()
}

fn forget_turn() {
  @outcome = none
  @typed = ""
}

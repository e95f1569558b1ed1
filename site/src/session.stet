// The state of the page: the game, the word that's being spelled, and what just happened.
import ./game { Move, Outcome, replay }
import ./party { deal }
import ./wording

var moves: List<Move> = []
var outcome: Outcome? = none
pub var typed = ""

pub live game = replay(deal(1), @moves)
live word = @typed.trim().lower_ascii()

// The letters that the word would take, or none if it doesn't fit.
pub live fit = @game.ribbon.best_fit(@word)

pub live message = match @outcome {
  _ if @game.is_won() => wording.victory(@game)
  some(last) => wording.describe(last, @game)
  none => wording.prompt(@game)
}

// A space ends a word, as Enter does.
pub fn set_typed(text: Str) {
  @typed = text
  if text.ends_with(" ") { lift() }
}

pub fn lift() {
  if not @word.is_empty() { play(:lift(@word)) }
  @typed = ""
}

pub fn undo() { play(:put_back(@game.ribbon.lifted.size - 1)) }

pub fn play(move: Move) {
  var trial = copy @game
  result = trial.play(move)
  if result.took_effect() { @moves.push(move) }
  @outcome = result
}

pub fn start_over() {
  @moves = []
  @outcome = none
  @typed = ""
}

// The field and the buttons below the canvas.
import icons { Icon }

import ./dictionary { longest_word }
import ./letters { focus_ribbon }
import ./session

// The field has room for any word, and for the space that lifts it.
const most_typed = longest_word + 1

// On a touch screen, the focus would bring up a keyboard over the ribbon.
pub fn offer_field() {
  if not Window.matches_media("(pointer: coarse)") and not session.game.is_won() {
    Window.focus("word")
  }
}

pub view Controls() {
  <form class="entry" on.submit={session.lift()}>
    <input
      id="word"
      aria-label="A word that you hear"
      aria-invalid={session.lit is none}
      placeholder="Your word"
      maxlength={most_typed}
      autocomplete="off"
      autocapitalize="none"
      spellcheck="false"
      autofocus
      value={session.typed}
      on.input={session.set_typed(value)}
      on.keydown.escape={session.set_typed("")}
      on.keydown.up.prevent={focus_ribbon()}
    />
    if session.disputed is not none {
      <button
        type="button"
        class="insist"
        on.click={
          session.insist()
          offer_field()
        }
      >
        "Lift these letters"
      </button>
    }
    <button class="primary">"Lift"</button>
    <button
      type="button"
      disabled={session.game.ribbon.lifted.is_empty()}
      on.click={session.undo()}
    >
      <Icon name={icons.undo_2}/><span class="caption">"Undo"</span>
    </button>
    <button
      type="button"
      data-tip="Get a letter as a hint"
      disabled={session.game.nearest_speaker() is none}
      on.click={session.lean_in()}
    >
      <Icon name={icons.ear}/><span class="caption">"Lean in"</span>
    </button>
  </form>
  <Misheard/>
}

view Misheard() {
  <div class="misheard">
    <span class="letters-left">
      "{session.game.ribbon.remaining().size.with_noun("letter", "letters")} left"
    </span>
    for i, word in session.game.ribbon.lifted key i {
      if session.game.speaker_of(word) is none {
        // The second click of a double click could land on the word that has moved up.
        <button
          aria-label="Put back {word.text}"
          on.click={if event.click_count < 2 { session.play(:put_back(i)) }}
        >
          {word.text}<Icon name={icons.undo_2}/>
        </button>
      }
    }
  </div>
}

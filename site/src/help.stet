// The dialog that explains the game.
import widgets/dialog

pub view Help(on.close) {
  <dialog.Dialog aria-label="How to play" on.close={on.close()}>
    <h2 tabindex="-1" autofocus>"How to play"</h2>
    <div class="help">
      <p>
        "Four guests are talking at once, and one of them is your friend Wren. Their letters "
        "are shuffled into one ribbon, but each guest’s letters stay in order."
      </p>
      <Example/>
      <ul>
        <li>
          <b>"Type a word"</b>
          " that runs from left to right, skipping letters as you need, or tap its letters. It "
          "needs at least three. The bubbles give each guest’s topic and word lengths. No word "
          "list is complete, so a real word may be missing."
        </li>
        <li>
          <b>"Each word quiets the room,"</b>
          " so more letters show their speaker’s color and mark."
        </li>
        <li>
          <b>"Many words are accidents."</b>
          " Lifting one can strand other letters, which turn red. Click the word to put it back."
        </li>
        <li><b>"Use every letter to win,"</b>" with the guests’ words or with your own."</li>
        <li>
          <b>"The game chooses the letters"</b>
          " for a word, unless you insist. Tap the ones that you want, and if it would choose "
          "others, press “Lift these letters”."
        </li>
        <li>
          <b>"To pick letters by keyboard,"</b>
          " press Up in the field. Left and Right move along the ribbon, Space picks a letter, and "
          "Down goes back. Tab then reaches “Lift these letters”."
        </li>
        <li><b>"Stuck?"</b>" Lean in, or choose a guest’s bubble, to catch one letter."</li>
      </ul>
      <p class="muted">
        "Each hint is a slip, and so is each misheard word that you put back. Up to one slip "
        "earns three stars, and up to six earn two."
      </p>
      <p>
        <b>"Send a remark"</b>
        " hides your own words in a party, in the room that you choose, and gives you a link to "
        "send. Words in the game’s list are hidden, and the rest show in your bubble from the start."
      </p>
      <p>
        <b>"If you’re sent a link,"</b>
        " it opens straight into that party, with the sender in gold, in Wren’s place. Win, and they "
        "say their remark. It’s saved with the rooms, under “Sent to you”, and opening the link "
        "again resumes it. A damaged link opens nothing, so ask for it again."
      </p>
    </div>
    <footer><button class="primary" on.click={on.close()}>"Back to the party"</button></footer>
  </dialog.Dialog>
}

// The capitals are the first speaker's letters.
const example = "CAteKaE"

view Example() {
  <p class="example">
    for i, char in example.bytes key i {
      <b class.first={char is 'A'..='Z'}>{example[i..i + 1].lower_ascii()}</b>
    }
    <span>"is “cake” and “tea”."</span>
  </p>
}

// A word game, in which four guests' remarks are pulled out of one ribbon of letters.
import icons { Icon }
import widgets/tooltips

import ./address { follow_links }
import ./controls { Controls }
import ./dictionary { begins_a_word }
import ./help { Help }
import ./result { Result }
import ./ribbon { Ribbon }
import ./rooms { Rooms }
import ./send { Send }
import ./session
import ./sound
import ./stage { Stage }
import ./wording

// Weighing every fit is quick only for real words, so the page never does that for other text.
claim before Ribbon.best_fit(_, text) { begins_a_word(text) }

// A letter goes to the field wherever the focus is, since a click on a button takes that away.
fn catch_letter(event: KeyEvent) {
  is_letter = event.key.size == 1 and event.key[0] is 'a'..='z' | 'A'..='Z'
  if not is_letter or event.in_text_field or event.ctrl or event.meta or event.alt { return }
  if session.game.is_won() { return }
  event.prevent_default()
  session.set_typed(session.typed + event.key)
  Window.focus("word")
}

view Page() {
  var shows_rooms = false
  var shows_help = false
  var shows_send = false
  live links = follow_links(on.link: close_dialogs())

  fn close_dialogs() {
    @shows_rooms = false
    @shows_help = false
    @shows_send = false
  }

  <main class="dark" on.keydown={catch_letter(event)}>
    <header>
      <h1>"A Voice Across the Party"</h1>
      <button class="ghost whereabouts" aria-haspopup="dialog" on.click={@shows_rooms = true}>
        <span>{wording.title(session.showing)}</span><Icon name={icons.chevron_down}/>
      </button>
      <button class="ghost" aria-haspopup="dialog" on.click={@shows_send = true}>
        <Icon name={icons.send}/><span class="caption">"Send a remark"</span>
      </button>
      <button class="ghost" aria-pressed={sound.is_on} on.click={sound.toggle()}>
        <Icon name={if sound.is_on { icons.volume_2 } else { icons.volume_x }}/>
        <span class="caption">"Sound"</span>
      </button>
      <button class="ghost" aria-haspopup="dialog" on.click={@shows_help = true}>
        <Icon name={icons.circle_question_mark}/><span class="caption">"How to play"</span>
      </button>
    </header>
    <Stage/>
    <footer>
      <p role="status">{session.message}</p>
      if session.game.is_won() { <Result on.reply={@shows_send = true}/> } else { <Controls/> }
    </footer>
    if @shows_rooms { <Rooms on.close={@shows_rooms = false}/> }
    if @shows_help { <Help on.close={@shows_help = false}/> }
    if @shows_send { <Send on.close={@shows_send = false}/> }
    <tooltips.Tooltips/>
  </main>
}

// What takes the place of the controls once the ribbon is clear.
import browser

import ./game { Stars }
import ./session
import ./wording

pub view Result(on.reply) {
  live is_sent = session.showing is :sent(_)
  live room = session.progress.current
  live next = if @is_sent { @room } else { session.progress.first_unwon_after(@room) }

  // The focus waits, so that a stray Enter after the last word doesn't skip the finale. If the
  // player has chosen a button meanwhile, it stays there.
  task offer_next_room {
    await sleep(2500ms)
    if document.active_element?.tag_name != "BUTTON" { Window.focus("next") }
  }

  <p class="score">
    <StarRow stars={session.game.stars()}/>{wording.score(session.game)}
  </p>
  <div class="entry result" class.sent-result={@is_sent}>
    <button on.click={session.start_over()}>"Play it again"</button>
    if @is_sent {
      <button aria-haspopup="dialog" on.click={on.reply()}>"Send one back"</button>
    }
    <button id="next" class="primary" on.click={session.go_to(:numbered(@next))}>
      if @is_sent { "Back to the evening" } else { "On to {wording.title(:numbered(@next))}" }
    </button>
  </div>
}

pub view StarRow(stars: Stars) {
  <span class="stars" role="img" aria-label="{stars} of 3 stars">
    {"★".repeat(stars) + "☆".repeat(3 - stars)}
  </span>
}

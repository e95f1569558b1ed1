// A button over each letter of the ribbon, for the keyboard and for screen readers.
import widgets/list_keys

import ./scene/geometry { Area }
import ./scene/scene { Scene }
import ./session
import ./wording

// The place of the letter that last had the focus. It may have been lifted since.
var last_focused = 0

live places = session.game.ribbon.remaining()

// The ribbon is one stop for Tab, which is at this position among the letters that are left.
live cursor = @places.find_where(place => place >= @last_focused) else 0

pub fn focus_ribbon() { Window.focus("letter-{@places[@cursor]}") }

fn follow_key(event: KeyEvent) {
  if event.alt or event.meta { return }
  move = list_keys.move_for(event.key, :row) else return
  next = list_keys.item_after(move, @cursor, @places.size, :wrap, _ => true) else return
  event.prevent_default()
  Window.focus("letter-{@places[next]}")
}

pub view Letters(scene: Scene) {
  <div
    role="toolbar"
    aria-label="The ribbon’s letters"
    on.keydown={follow_key(event)}
    on.keydown.down.prevent={Window.focus("word")}
  >
    for position, place in @places key place {
      <LetterButton place={place} cell={scene.cells[position]} is_cursor={position == @cursor}/>
    }
  </div>
}

// This shows only as a ring when it has the focus.
view LetterButton(place: Int, cell: Area, is_cursor: Bool) {
  <button
    id="letter-{place}"
    class="plain letter"
    tabindex={if is_cursor { 0 } else { -1 }}
    aria-label={wording.tile(session.game, place)}
    aria-pressed={(session.lit else []).has(place)}
    style.left="{cell.left}px"
    style.top="{cell.top}px"
    style.width="{cell.width}px"
    style.height="{cell.height}px"
    on.focus={@last_focused = place}
    on.click={
      event.stop_propagation()
      session.tap(place)
    }
  ></button>
}

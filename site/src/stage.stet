// The canvas, and the loop that paints it.
import browser

import ./controls { offer_field }
import ./letters { Letters }
import ./paint/frame { paint_frame }
import ./scene/geometry { Area, Point }
import ./scene/motion { Motion }
import ./scene/scene { Scene, Target }
import ./session
import ./wording

var size = (1280.0, 600.0)
live shown = Scene(session.game, @size.0, @size.1)

fn animate(canvas: HTMLCanvasElement) {
  pen = canvas.get_context("2d") else return
  _ = fit_to_screen(canvas)
  var motion = Motion(@shown)
  var last_frame = await Window.next_frame()
  loop {
    now = await Window.next_frame()
    ratio = fit_to_screen(canvas)
    lit = session.lit else []
    if not motion.suits(@shown) { motion = Motion(@shown) }
    if Window.matches_media("(prefers-reduced-motion: reduce)") {
      motion.settle(@shown, lit)
    } else {
      motion.advance(@shown, lit, (now - last_frame) / 1000.0)
    }

    last_frame = now
    pen.set_transform(ratio, 0, 0, ratio, 0, 0)
    paint_frame(pen, @shown, motion, lit)
  }
}

// Gives the canvas a pixel for each of the screen's, and returns how many of those a CSS pixel is.
fn fit_to_screen(canvas: HTMLCanvasElement) -> F64 {
  ratio = window.device_pixel_ratio
  measured = (F64(canvas.client_width), F64(canvas.client_height))
  if measured != @size { @size = measured }
  width = (measured.0 * ratio).round().to_int_clamped(1, 16_384)
  height = (measured.1 * ratio).round().to_int_clamped(1, 16_384)
  if canvas.width != width { canvas.width = width }
  if canvas.height != height { canvas.height = height }
  ratio
}

fn target_of(event: PointerEvent) -> Target? { @shown.target_at(Point { x: event.x, y: event.y }) }

fn press(event: PointerEvent) {
  match target_of(event) {
    some(:letter(place)) => session.tap(place)
    some(:guest(speaker)) => session.play(:lean_in(speaker))
    none => {}
  }

  offer_field()
}

pub view Stage() {
  var is_on_target = false
  live ribbon = session.game.ribbon
  live letters = @ribbon.remaining().map(place => "{Char(@ribbon.chars[place])}").join(" ")

  // In place of these clicks, the keyboard has a button for each letter and each guest.
  <div
    class="stage"
    role="presentation"
    class.clickable={@is_on_target}
    on.pointermove={@is_on_target = target_of(event) is not none}
    on.click={press(event)}
  >
    <canvas
      role="img"
      aria-label="The ribbon: {@letters}"
      on.mount={await animate(element)}
    ></canvas>
    <ul class="sr-only" aria-label="What you’ve heard">
      for speaker in 0..session.game.party.guests.size {
        <li>{wording.bubble(session.game, speaker)}</li>
      }
    </ul>
    if not @shown.is_won {
      <Letters scene={@shown}/>
      for speaker, seat in @shown.seats key speaker {
        <GuestButton speaker={speaker} bubble={seat.bubble}/>
      }
    }
  </div>
}

// This lies over a guest's bubble, and shows only as a ring when it has the focus.
view GuestButton(speaker: Int, bubble: Area) {
  <button
    class="plain guest"
    aria-label="Lean toward {session.game.party.guests[speaker].name}"
    style.left="{bubble.left}px"
    style.top="{bubble.top}px"
    style.width="{bubble.width}px"
    style.height="{bubble.height}px"
    on.click={
      event.stop_propagation()
      session.play(:lean_in(speaker))
    }
  ></button>
}

// Paints one frame, from the back of the room to the front.
import browser

import ../scene/motion { Motion }
import ../scene/scene { Scene }
import ./banner { paint_letters, paint_ribbon }
import ./brush { Pen, night }
import ./bubble { paint_bubble }
import ./finale { paint_confetti, paint_remark, paint_spotlight }
import ./guest { paint_guest }
import ./room { paint_room }

pub fn paint_frame(pen: Pen, scene: Scene, motion: Motion, lit: [Int]) {
  paint_room(pen, scene, motion)
  friend = scene.party.friend_seat()
  for speaker in 0..scene.seats.size {
    if speaker != friend { paint_speaker(pen, scene, motion, speaker) }
  }

  if scene.is_won { paint_spotlight(pen, scene, motion) }
  paint_speaker(pen, scene, motion, friend)
  paint_foreground(pen, scene)
  paint_ribbon(pen, scene, motion)
  paint_letters(pen, scene, motion, lit)
  if scene.is_won {
    paint_confetti(pen, scene, motion)
    paint_remark(pen, scene, motion)
  }
}

fn paint_speaker(pen: Pen, scene: Scene, motion: Motion, speaker: Int) {
  paint_guest(pen, scene.seats[speaker], scene.party.guests[speaker], motion.poses[speaker])
  paint_bubble(pen, scene, motion, speaker)
}

// The room fades into darkness behind the ribbon, which keeps the letters easy to read.
fn paint_foreground(pen: Pen, scene: Scene) {
  (floor, scale) = (scene.folds.area.top, scene.seats[0].scale)
  top = floor - 50.0 * scale
  dusk = pen.create_linear_gradient(0, top, 0, floor + 30.0 * scale)
  dusk.add_color_stop(0, "{night}00")
  dusk.add_color_stop(1, night)
  pen.fill_style = dusk
  pen.fill_rect(0, top, scene.width, scene.height - top)
}

// Paints one frame, from the back of the room to the front.
import browser

import ../scene/motion { Motion }
import ../scene/scene { Scene }
import ./banner { paint_letters, paint_ribbon }
import ./brush { Pen, block, night }
import ./bubble { paint_bubbles }

pub fn paint_frame(pen: Pen, scene: Scene, motion: Motion, lit: [Int]) {
  block(pen, night, 0.0, 0.0, scene.width, scene.height)
  paint_bubbles(pen, scene, motion)
  paint_ribbon(pen, scene, motion)
  paint_letters(pen, scene, motion, lit)
}

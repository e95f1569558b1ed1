// Paints the win: a spotlight on the friend, their remark on a golden ribbon, and confetti.
import browser
import unicode

import ../guest { Voice }
import ../scene/geometry { Area, Point, ease }
import ../scene/motion { Motion }
import ../scene/scene { Scene }
import ./brush {
  Pen, block, color_of, ink, measure, night, panel, placed, polygon, scatter, serif, write,
}
import ./tail { Tail, paint_tail }

// This is measured in the height of the remark's letters.
const golden_tail = Tail {
  color: "#d39a26",
  back_color: "#845a14",
  root: -0.6,
  notch: 0.5,
  tip: 1.0,
  top: -0.6,
  fold: 0.93,
  bottom: 1.3,
}

// This dims whatever has been painted so far.
pub fn paint_spotlight(pen: Pen, scene: Scene, motion: Motion) {
  seat = scene.seats[scene.party.friend_seat()]
  (x, y, beam) = (seat.waist.x, seat.waist.y + 40.0 * seat.scale, 150.0 * seat.scale)
  pen.global_alpha = ease(motion.since_win, 1.4, 2.2)
  block(pen, "{night}5c", 0.0, 0.0, scene.width, scene.height)
  for half in [beam, beam * 0.88, beam * 0.76] {
    polygon(pen, "#ffe2a01c", [
      (x - half * 0.3, 0.0),
      (x + half * 0.3, 0.0),
      (x + half, y),
      (x - half, y),
    ])
  }

  pen.global_alpha = 1
}

pub fn paint_remark(pen: Pen, scene: Scene, motion: Motion) {
  unrolled = ease(motion.since_win, 1.6, 2.5)
  text = "“{scene.party.friend().sentence}”"

  // The ribbon is measured in the height of its letters. A sender's may be wider than most.
  measured = measure(pen, "italic 100px {serif}", text) / 100.0
  length = max(F64(unicode.grapheme_count(text)) * 0.56 + 1.5, measured + 1.0)
  size = min(scene.width / (length + 2.5), scene.folds.area.height / 4.0)
  cloth = Area.around(Point { x: 0.0, y: 0.0 }, length * size * unrolled, 1.9 * size)
  placed(pen, scene.folds.area.middle(), 1.0, () => {
    pen.global_alpha = min(1.0, unrolled * 5.0)
    paint_tail(pen, golden_tail, Point { x: cloth.left, y: 0.0 }, size, -1.0)
    paint_tail(pen, golden_tail, Point { x: cloth.right(), y: 0.0 }, size, 1.0)
    panel(pen, color_of(:gold), cloth, 2.0)
    pen.clip()
    write(pen, ink, "italic {size}px {serif}", text, 0.0, size * 0.04)
  })
}

pub fn paint_confetti(pen: Pen, scene: Scene, motion: Motion) {
  for piece in 0..90 {
    fallen = (motion.since_win - 1.6 - scatter(piece) * 2.5) / (3.0 + scatter(piece + 100) * 2.0)
    if fallen < 0.0 or fallen > 1.0 { continue }
    spin = fallen * 14.0 + F64(piece)
    x = scatter(piece + 200) * scene.width + 18.0 * spin.sin()
    placed(pen, Point { x, y: fallen * scene.height - 10.0 }, 1.0, () => {
      pen.global_alpha = 1.0 - ease(fallen, 0.6, 1.0)
      pen.rotate(spin)
      block(pen, color_of(Voice.all[piece % 4]), -5.0, -2.5, 10.0, 5.0)
    })
  }
}

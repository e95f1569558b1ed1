// Paints a guest from the waist up, in the units of a seat's figure.
import browser

import ../guest { Guest }
import ../scene/geometry { Point, mix }
import ../scene/motion { Pose }
import ../scene/seats { Seat, head_height }
import ./brush { Pen, block, color_of, disc, line, paper, placed, polygon, voice_shape }
import ./head { Looks, looks_of, paint_hanging_hair, paint_head }

const shade = "#2a1b3330"

pub fn paint_guest(pen: Pen, seat: Seat, guest: Guest, pose: Pose) {
  looks = looks_of(guest.looks_like)
  nod = (pose.seconds * 6.0).sin() * (pose.seconds * 1.3).sin() * pose.talking
  head = Point { x: 0.0, y: 2.5 * nod - head_height }
  placed(pen, seat.waist, seat.scale, () => {
    pen.rotate((pose.seconds * 0.9).sin() * mix(0.006, 0.03, pose.talking))
    if pose.is_facing() { placed(pen, head, 1.0, () => paint_hanging_hair(pen, looks)) }
    paint_body(pen, guest, looks, pose)
    placed(pen, head, 1.0, () => {
      if not pose.is_facing() { paint_hanging_hair(pen, looks) }
      paint_head(pen, looks, pose.turn, guest.is_friend())
      paint_voice(pen, guest, pose)
    })
  })
}

// The body narrows as it turns side on, and then widens as its own mirror image.
fn paint_body(pen: Pen, guest: Guest, looks: Looks, pose: Pose) {
  cloth = color_of(guest.voice)
  breadth = mix(0.4, 1.0, (2.0 * pose.turn - 1.0).abs())
  pen.save()
  pen.scale(if pose.is_facing() { -breadth } else { breadth }, 1)
  paint_arms(pen, guest, looks, pose)
  block(pen, looks.skin, -14.0, -150.0, 28.0, 30.0)
  block(pen, shade, -14.0, -150.0, 28.0, 14.0)
  block(pen, cloth, -54.0, -130.0, 108.0, 190.0, corner: 40.0)
  if pose.is_facing() {
    polygon(pen, paper, [
      (-25.0, -130.0), (25.0, -130.0), (18.0, -102.0), (0.0, -110.0), (-18.0, -102.0),
    ])
    polygon(pen, looks.skin, [(-14.0, -131.0), (14.0, -131.0), (0.0, -110.0)])
    for y in [-88.0, -64.0, -40.0] { disc(pen, shade, 0.0, y, 4.0) }
    voice_shape(pen, paper, guest.voice, Point { x: -29.0, y: -80.0 }, 8.0)
  } else {
    block(pen, paper, -22.0, -134.0, 44.0, 11.0, corner: 5.0)
    voice_shape(pen, shade, guest.voice, Point { x: 0.0, y: -62.0 }, 17.0)
  }

  pen.restore()
}

// Everyone holds a glass, and the friend waves with the other hand after turning around.
fn paint_arms(pen: Pen, guest: Guest, looks: Looks, pose: Pose) {
  glass = Point { x: 76.0, y: -88.0 + 7.0 * (pose.seconds * 1.7).sin() * pose.talking }
  paint_glass(pen, glass)
  paint_arm(pen, guest, looks, Point { x: 66.0, y: -44.0 }, glass)

  raised = if guest.is_friend() { pose.turn } else { 0.0 }
  waving = Point { x: -88.0 + 12.0 * (pose.seconds * 5.0).sin(), y: -178.0 }
  elbow = Point { x: -62.0, y: -46.0 }.toward(Point { x: -82.0, y: -122.0 }, raised)
  paint_arm(pen, guest, looks, elbow, Point { x: -58.0, y: 16.0 }.toward(waving, raised))
}

fn paint_arm(pen: Pen, guest: Guest, looks: Looks, elbow: Point, hand: Point) {
  for color in [color_of(guest.voice), shade] {
    line(pen, color, 25.0, () => {
      pen.move_to(if elbow.x < 0.0 { -38.0 } else { 38.0 }, -104)
      pen.line_to(elbow.x, elbow.y)
      pen.line_to(hand.x, hand.y + 8.0)
    })
  }

  disc(pen, looks.skin, hand.x, hand.y, 12.5)
}

fn paint_glass(pen: Pen, hand: Point) {
  placed(pen, hand, 1.0, () => {
    block(pen, "#fffa", -1.5, -24.0, 3.0, 24.0)
    polygon(pen, "#fff8", [(-17.0, -46.0), (17.0, -46.0), (0.0, -21.0)])
    polygon(pen, "#ffe9a8", [(-12.0, -40.0), (12.0, -40.0), (0.0, -23.0)])
  })
}

// Ripples spread from a guest who still has words on the ribbon.
fn paint_voice(pen: Pen, guest: Guest, pose: Pose) {
  for ripple in 0..3 {
    travel = pose.seconds * 0.55 + F64(ripple) / 3.0
    age = travel - travel.floor()
    pen.global_alpha = pose.talking * 3.2 * age * (1.0 - age)
    line(pen, color_of(guest.voice), 3.0, () => pen.arc(0, 8, 60.0 + 30.0 * age, 2.85, 3.45))
  }
}

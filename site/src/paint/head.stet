// Paints a guest's head, around the origin, at any point in turning from back to front.
import browser
import math { pi, tau }

import ../script { Person }
import ./brush { Pen, block, disc, ink, line, oval, paper, polygon }

type Hairdo = cropped | bun | bob | curls | long | bald | bunches
type Extra = nothing | glasses | mustache | party_hat

pub data Looks { skin: Text, hair: Text, hairdo: Hairdo, extra: Extra }

pub table looks_of(person: Person) -> Looks {
  :wren  => Looks { skin: "#f2c29b", hair: "#a8452a", hairdo: :bun, extra: :nothing }
  :otto  => Looks { skin: "#efb9a0", hair: "#cfc8c4", hairdo: :bald, extra: :mustache }
  :priya => Looks { skin: "#bd8355", hair: "#231a24", hairdo: :long, extra: :nothing }
  :mabel => Looks { skin: "#f5cdb8", hair: "#e4dfee", hairdo: :curls, extra: :glasses }
  :kofi  => Looks { skin: "#8d5a3b", hair: "#211719", hairdo: :cropped, extra: :party_hat }
  :ines  => Looks { skin: "#dca67c", hair: "#63381f", hairdo: :bunches, extra: :nothing }
  :hugo  => Looks { skin: "#f3c5a5", hair: "#d2a04c", hairdo: :cropped, extra: :glasses }
  :yuki  => Looks { skin: "#f1cfa9", hair: "#1f2138", hairdo: :bob, extra: :party_hat }
  :basil => Looks { skin: "#cf976b", hair: "#45302a", hairdo: :cropped, extra: :mustache }
  :zadie => Looks { skin: "#9c6644", hair: "#33201d", hairdo: :curls, extra: :nothing }
}

const radius = 44.0

// The hair that hangs down, which covers the shoulders from behind and is hidden by them in front.
pub fn paint_hanging_hair(pen: Pen, looks: Looks) {
  match looks.hairdo {
    :long => block(pen, looks.hair, -48.0, -30.0, 96.0, 150.0, corner: 40.0)
    :bob => block(pen, looks.hair, -51.0, -18.0, 102.0, 66.0, corner: 20.0)
    :cropped | :bun | :curls | :bald | :bunches => {}
  }
}

// `turn` is 0 from behind and 1 from the front.
pub fn paint_head(pen: Pen, looks: Looks, turn: F64, is_beaming: Bool) {
  paint_hairdo(pen, looks)
  if looks.hairdo is not :bob | :long | :curls {
    for side in [-1.0, 1.0] { oval(pen, looks.skin, side * radius, 8.0, 8.0, 11.0) }
  }

  pen.save()
  disc(pen, looks.hair, 0.0, 0.0, radius)
  pen.clip()
  if looks.hairdo == :bald { oval(pen, looks.skin, 0.0, -28.0, 50.0, 36.0) }
  line(pen, "#fff2", 5.0, () => pen.arc(0, 0, 34, pi * 1.15, pi * 1.42))

  // The face slides in from the side of the head.
  pen.translate((1.0 - turn) * 2.0 * radius, 0)
  if turn > 0.0 { paint_face(pen, looks, is_beaming) }
  pen.restore()
  if looks.extra == :party_hat { paint_party_hat(pen) }
}

fn paint_hairdo(pen: Pen, looks: Looks) {
  match looks.hairdo {
    :cropped => for x in [-20.0, 0.0, 18.0] {
      disc(pen, looks.hair, x, -32.0 + x.abs() * 0.3, 21.0)
    }
    :bun => disc(pen, looks.hair, 0.0, -52.0, 21.0)
    :bunches => for x in [-38.0, 38.0] { disc(pen, looks.hair, x, -36.0, 19.0) }
    :bob | :long => disc(pen, looks.hair, 0.0, 0.0, 50.0)
    :curls => for i in 0..12 {
      angle = F64(i) * tau / 12.0
      disc(pen, looks.hair, 40.0 * angle.cos(), 34.0 * angle.sin() - 10.0, 19.0)
    }
    :bald => {}
  }
}

fn paint_face(pen: Pen, looks: Looks, is_beaming: Bool) {
  oval(pen, looks.skin, 0.0, 16.0, 40.0, 39.0)
  if looks.hairdo != :bald { oval(pen, looks.hair, -17.0, -26.0, 28.0, 14.0) }
  for side in [-1.0, 1.0] {
    x = side * 16.0
    oval(pen, "#f0607050", side * 25.0, 20.0, 8.0, 5.5)
    oval(pen, ink, x, 6.0, 3.8, 5.0)
    disc(pen, "#fff", x + 1.2, 4.0, 1.3)
    if looks.extra == :glasses { line(pen, ink, 2.2, () => pen.arc(x, 6, 13, 0, tau)) }
  }

  line(pen, "#0003", 2.0, () => pen.arc(0, 12, 4, 0.4, pi - 0.4))
  if is_beaming {
    paint_grin(pen)
  } else {
    line(pen, ink, 2.4, () => pen.arc(0, 21, 11, 0.6, pi - 0.6))
  }

  if looks.extra == :mustache {
    for x in [-8.0, 8.0] { oval(pen, looks.hair, x, 22.0, 10.0, 4.5) }
  }
}

fn paint_grin(pen: Pen) {
  pen.fill_style = "#7a2334"
  pen.begin_path()
  pen.arc(0, 22, 13, 0, pi)
  pen.fill()
  block(pen, "#fff", -10.0, 22.0, 20.0, 4.5, corner: 2.0)
}

fn paint_party_hat(pen: Pen) {
  polygon(pen, "#f2609b", [(-38.0, -29.0), (-38.0, -78.0), (-2.0, -47.0)])
  polygon(pen, paper, [(-38.0, -44.0), (-38.0, -52.0), (-19.0, -62.0), (-13.0, -57.0)])
  disc(pen, paper, -38.0, -78.0, 5.5)
}

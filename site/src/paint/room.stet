// Paints the room behind the guests: its walls or sky, its lights, and the rest of the crowd.
import browser

import ../scene/geometry { Point, ease }
import ../scene/motion { Motion }
import ../scene/scene { Scene }
import ../script { Room }
import ./brush { Pen, block, disc, line, placed, scatter, serif, write }
import ./props { Prop, paint_prop }

data Decor { above: Text, below: Text, prop: Prop, has_stars: Bool = false }

table decor_of(room: Room) -> Decor {
  :hall     => Decor { above: "#3a1c3d", below: "#93474c", prop: :window }
  :kitchen  => Decor { above: "#1c343d", below: "#4d7566", prop: :jars }
  :gallery  => Decor { above: "#24284a", below: "#5e5a86", prop: :painting }
  :ballroom => Decor { above: "#20103f", below: "#6d2a73", prop: :mirror_ball }
  :library  => Decor { above: "#18292a", below: "#3f5540", prop: :books }
  :garden   => Decor { above: "#0f1538", below: "#315579", prop: :tree, has_stars: true }
  :cellar   => Decor { above: "#27181d", below: "#6e4034", prop: :barrels }
  :attic    => Decor { above: "#33232e", below: "#80604c", prop: :rafters }
  :balcony  => Decor { above: "#0f1233", below: "#5b4c95", prop: :towers, has_stars: true }
  :roof     => Decor { above: "#54468f", below: "#ffae72", prop: :towers }
}

pub fn paint_room(pen: Pen, scene: Scene, motion: Motion) {
  decor = decor_of(scene.party.room)
  floor = scene.folds.area.top
  wall = pen.create_linear_gradient(0, 0, 0, floor * 0.8)
  wall.add_color_stop(0, decor.above)
  wall.add_color_stop(1, decor.below)
  pen.fill_style = wall
  pen.fill_rect(0, 0, scene.width, scene.height)

  // The rest is in the props' units, from the middle of the floor, and goes `reach` to each side.
  scale = floor / 400.0
  reach = scene.width / 2.0 / scale
  placed(pen, Point { x: scene.width / 2.0, y: floor }, scale, () => {
    if decor.has_stars {
      across(pen, reach, 16.0, i => paint_star(pen, i, motion.seconds))
    }

    across(pen, reach, 320.0, i => paint_prop(pen, decor.prop, i * 100, motion.seconds))
    across(pen, reach, 320.0, i => paint_lights(pen, i, motion.seconds))
    across(pen, reach, 64.0, i => paint_bystander(pen, i, motion))
  })
}

// Repeats something at even steps across the room, and passes each one a number of its own.
fn across(pen: Pen, reach: F64, step: F64, paint: fn(Int)) {
  count = (reach / step + 0.5).to_int_clamped(0, 200)
  for i in -count..=count {
    placed(pen, Point { x: F64(i) * step, y: 0.0 }, 1.0, () => paint(i))
  }
}

fn paint_star(pen: Pen, seed: Int, seconds: F64) {
  pen.global_alpha = 0.55 + 0.35 * (seconds + F64(seed)).sin()
  disc(pen, "#fff", 0.0, -400.0 + scatter(seed) * 240.0, 0.6 + scatter(seed + 500))
}

fn paint_lights(pen: Pen, seed: Int, seconds: F64) {
  line(pen, "#0008", 1.5, () => {
    pen.move_to(-160, -402)
    pen.quadratic_curve_to(0, -346, 160, -402)
  })

  for bulb in -3..=3 {
    along = F64(bulb) / 3.5
    (x, y) = (along * 160.0, -369.0 - 28.0 * along * along)
    glow = 13.0 + 2.0 * (seconds * 1.4 + F64(seed * 7 + bulb) * 2.0).sin()
    disc(pen, "#ffd98a14", x, y, glow * 1.4)
    disc(pen, "#ffd98a30", x, y, glow * 0.75)
    disc(pen, "#ffeab8", x, y, 4.5)
  }
}

// The crowd, and the letters that rise from it, thin out as the room gets quieter.
fn paint_bystander(pen: Pen, seed: Int, motion: Motion) {
  leaves_at = scatter(seed + 900) * 0.85
  presence = ease(motion.noise, leaves_at, leaves_at + 0.1)
  x = 3.0 * (motion.seconds * 0.8 + F64(seed)).sin()
  y = -105.0 - scatter(seed) * 30.0
  tone = if seed % 2 == 0 { "#2a1a38" } else { "#362245" }
  pen.global_alpha = presence
  disc(pen, tone, x, y, 19.0)
  block(pen, tone, x - 30.0, y + 18.0, 60.0, 190.0, corner: 26.0)

  rise = motion.seconds * 0.22 + scatter(seed + 300)
  age = rise - rise.floor()
  letter = "aehmnorstw"[seed.floor_mod(10)]
  pen.global_alpha = presence * 2.0 * age * (1.0 - age)
  write(pen, "#fff", "italic 20px {serif}", "{Char(letter)}", x * 4.0, y - 26.0 - age * 90.0)
}

// Paints what stands at the back of a room. The origin is on the floor, 400 units below the
// ceiling.
import browser
import math { tau }

import ./brush { Pen, block, disc, line, polygon, scatter }

pub type Prop = window | jars | painting | mirror_ball | books | tree | barrels | rafters | towers

const wood = "#3a2222"
const pale_wood = "#86573c"
const sky = "#232a5c"
const lamplight = "#ffdf9a"
const accents: List<Text> = ["#b5564b", "#cf9c4c", "#4b8b82", "#6f62a8", "#d3bfa0", "#44608f"]

fn accent(seed: Int) -> Text { accents[(scatter(seed) * 6.0).to_int_clamped(0, 5)] }

// `seed` tells the props of one room apart.
pub fn paint_prop(pen: Pen, prop: Prop, seed: Int, seconds: F64) {
  match prop {
    :window => paint_window(pen, seed)
    :jars => paint_jars(pen, seed)
    :painting => paint_painting(pen, seed)
    :mirror_ball => paint_mirror_ball(pen, seed, seconds)
    :books => paint_books(pen, seed)
    :tree => paint_tree(pen, seed, seconds)
    :barrels => paint_barrels(pen)
    :rafters => paint_rafters(pen, seed)
    :towers => paint_towers(pen, seed)
  }
}

fn paint_window(pen: Pen, seed: Int) {
  block(pen, wood, -62.0, -290.0, 124.0, 400.0, corner: 62.0)
  block(pen, sky, -54.0, -282.0, 108.0, 400.0, corner: 54.0)
  for i in seed..seed + 12 {
    disc(pen, "#fffb", scatter(i) * 90.0 - 45.0, -250.0 + scatter(i + 50) * 150.0, 1.2)
  }

  block(pen, wood, -2.5, -285.0, 5.0, 400.0)
  for y in [-220.0, -150.0, -80.0] { block(pen, wood, -56.0, y, 112.0, 5.0) }
}

fn paint_jars(pen: Pen, seed: Int) {
  for shelf in 0..2 {
    y = -215.0 + F64(shelf) * 62.0
    block(pen, pale_wood, -80.0, y, 160.0, 7.0, corner: 2.0)
    for i in 0..5 {
      (x, jar) = (F64(i) * 30.0 - 72.0, seed + shelf * 5 + i)
      height = 22.0 + scatter(jar + 20) * 20.0
      block(pen, accent(jar), x, y - height, 24.0, height, corner: 6.0)
      block(pen, wood, x + 4.0, y - height - 4.0, 16.0, 5.0, corner: 2.0)
      block(pen, "#fff7", x + 5.0, y - 16.0, 14.0, 9.0)
    }
  }
}

fn paint_painting(pen: Pen, seed: Int) {
  pen.rotate((scatter(seed) - 0.5) * 0.08)
  block(pen, "#b98d45", -66.0, -258.0, 132.0, 108.0, corner: 3.0)
  block(pen, "#d9cbb4", -58.0, -250.0, 116.0, 92.0)
  disc(pen, accent(seed + 1), scatter(seed + 2) * 56.0 - 28.0, -218.0, 22.0)
  peak = scatter(seed + 3) * 80.0 - 40.0
  polygon(pen, "#44608fdd", [(-58.0, -158.0), (peak, -214.0), (58.0, -158.0)])
  polygon(pen, "#b5564bcc", [(-58.0, -158.0), (-peak, -192.0), (58.0, -158.0)])
}

fn paint_mirror_ball(pen: Pen, seed: Int, seconds: F64) {
  for i, color in ["#ff7ac826", "#6fe3ff22", "#ffe27a1e"] {
    x = 190.0 * (seconds * 0.35 + F64(seed + i * 2)).sin()
    polygon(pen, color, [(0.0, -235.0), (x - 55.0, 40.0), (x + 55.0, 40.0)])
  }

  block(pen, "#fff4", -0.8, -400.0, 1.6, 150.0)
  pen.save()
  disc(pen, "#554d7a", 0.0, -235.0, 28.0)
  pen.clip()
  for i in 0..49 {
    glint = "rgb(255 255 255 / {0.45 + 0.35 * (seconds * 1.5 + scatter(i) * tau).sin()})"
    block(pen, glint, F64(i % 7) * 8.0 - 27.5, F64(i / 7) * 8.0 - 262.5, 7.0, 7.0)
  }

  pen.restore()
}

fn paint_books(pen: Pen, seed: Int) {
  block(pen, wood, -84.0, -330.0, 168.0, 400.0, corner: 5.0)
  for shelf in 0..5 {
    y = -272.0 + F64(shelf) * 58.0
    block(pen, pale_wood, -84.0, y, 168.0, 5.0)
    for i in 0..11 {
      book = seed + shelf * 11 + i
      height = 30.0 + scatter(book + 70) * 17.0
      block(pen, accent(book), F64(i) * 14.0 - 76.0, y - height, 12.0, height)
    }
  }
}

fn paint_tree(pen: Pen, seed: Int, seconds: F64) {
  block(pen, "#1d2028", -9.0, -160.0, 18.0, 220.0)
  for i in seed..seed + 9 {
    leaves = if i % 2 == 0 { "#17453f" } else { "#1f5749" }
    disc(pen, leaves, scatter(i) * 120.0 - 60.0, -165.0 - scatter(i + 30) * 75.0, 44.0)
  }

  for i in seed..seed + 7 {
    drift = seconds * 0.4 + F64(i) * 2.4
    disc(pen, "#e6ff9acc", 110.0 * drift.sin(), -170.0 + 70.0 * (drift * 0.7).cos(), 2.0)
  }
}

fn paint_barrels(pen: Pen) {
  block(pen, "#0005", -104.0, -310.0, 208.0, 500.0, corner: 104.0)
  for (x, y) in [(0.0, -205.0), (-44.0, -130.0), (44.0, -130.0), (-44.0, -42.0), (44.0, -42.0)] {
    disc(pen, wood, x, y, 43.0)
    disc(pen, pale_wood, x, y, 36.0)
    for stave in [-18.0, 0.0, 18.0] { block(pen, wood, x + stave, y - 36.0, 1.5, 72.0) }
    disc(pen, "#cf9c4c", x, y + 18.0, 5.0)
  }
}

fn paint_rafters(pen: Pen, seed: Int) {
  line(pen, wood, 18.0, () => {
    for (x, y) in [(-170.0, -60.0), (0.0, -370.0), (170.0, -60.0)] { pen.line_to(x, y) }
  })

  disc(pen, wood, 0.0, -215.0, 40.0)
  disc(pen, sky, 0.0, -215.0, 33.0)
  disc(pen, "#fffb", scatter(seed) * 30.0 - 15.0, -230.0, 1.5)
  block(pen, wood, -2.0, -250.0, 4.0, 70.0)
  block(pen, wood, -35.0, -217.0, 70.0, 4.0)
}

fn paint_towers(pen: Pen, seed: Int) {
  for i in 0..6 {
    (x, height) = (F64(i) * 54.0 - 162.0, 130.0 + scatter(seed + i) * 110.0)
    block(pen, if i % 2 == 0 { "#2b2450" } else { "#372c5e" }, x, -height, 52.0, height + 60.0)
    for pane in 0..18 {
      if scatter(seed + i * 18 + pane) > 0.3 { continue }
      block(
        pen,
        lamplight,
        x + 9.0 + F64(pane % 3) * 14.0,
        12.0 + F64(pane / 3) * 18.0 - height,
        5.0,
        8.0,
      )
    }
  }
}

// Paints the ribbon and its letters.
import browser

import ../scene/geometry { Area, Point, mix }
import ../scene/motion { Motion, Sprite }
import ../scene/scene { Scene }
import ../scene/tiles { Tile }
import ./brush {
  Pen, alarm, color_of, ink, line, panel, paper, placed, polygon, scatter, serif, voice_shape,
  write,
}
import ./tail { Tail, paint_tail }

const underside = "#6d5565"

// This is measured in the height of a row.
const paper_tail = Tail {
  color: "#cdb9a4",
  back_color: underside,
  root: -0.3,
  notch: 0.26,
  tip: 0.5,
  top: -0.36,
  fold: 0.48,
  bottom: 0.64,
}

pub fn paint_ribbon(pen: Pen, scene: Scene, motion: Motion) {
  for row, band in motion.bands {
    pen.global_alpha = band.opacity
    if row == 0 {
      start = point_along(scene, motion, band.area, -1.0)
      paint_tail(pen, paper_tail, start, band.area.height, -1.0)
    } else {
      paint_fold(pen, scene, motion, motion.bands[row - 1].area, band.area)
    }

    pen.global_alpha = band.opacity * (1.0 - (motion.bands.get(row + 1)?.opacity else 0.0))
    end = point_along(scene, motion, band.area, 1.0)
    paint_tail(pen, paper_tail, end, band.area.height, 1.0)
  }

  for band in motion.bands {
    pen.global_alpha = band.opacity
    paint_band(pen, scene, motion, band.area)
  }

  pen.global_alpha = 1
}

// The ribbon flutters in the noise, and lies flat once the room is quiet.
fn fluttered(scene: Scene, motion: Motion, point: Point) -> Point {
  phase = point.x / scene.folds.cell * 0.36 + point.y * 0.012 - motion.seconds * 1.1
  Point { x: point.x, y: point.y + phase.sin() * motion.noise * scene.folds.cell * 0.16 }
}

// A point on a row's middle line, where `along` is -1 at its left end and 1 at its right.
fn point_along(scene: Scene, motion: Motion, row: Area, along: F64) -> Point {
  reach = row.width / 2.0 + scene.folds.cell * 0.25
  fluttered(scene, motion, Point { x: row.middle().x + along * reach, y: row.middle().y })
}

fn paint_band(pen: Pen, scene: Scene, motion: Motion, row: Area) {
  middles = List.filled_by(61, i => point_along(scene, motion, row, F64(i) / 30.0 - 1.0))
  top = middles.map(point => (point.x, point.y - row.height / 2.0))
  bottom = middles.map(point => (point.x, point.y + row.height / 2.0))
  polygon(pen, paper, top + bottom.reversed())
}

// The back of the ribbon runs from the end of one row to the start of the next.
fn paint_fold(pen: Pen, scene: Scene, motion: Motion, above: Area, below: Area) {
  from = point_along(scene, motion, above, 1.0)
  to = point_along(scene, motion, below, -1.0)
  half = below.height / 2.0
  corners = [
    (from.x, from.y - half),
    (from.x, from.y + half),
    (to.x, to.y + half),
    (to.x, to.y - half),
  ]
  polygon(pen, underside, corners)
}

pub fn paint_letters(pen: Pen, scene: Scene, motion: Motion, lit: [Int]) {
  paint_thread(pen, scene, motion, lit)
  for place, tile in scene.tiles {
    sprite = motion.sprites[place]
    if sprite.away > 0.99 { continue }
    placed(pen, position_of(scene, motion, sprite), mix(1.0, 0.6, sprite.away), () => {
      pen.global_alpha = min(1.0, 8.0 * (1.0 - sprite.away))
      pen.rotate(tilt(tile, place) * (1.0 - sprite.raised))
      paint_tile(pen, scene, tile, lit.has(place))
    })
  }
}

fn position_of(scene: Scene, motion: Motion, sprite: Sprite) -> Point {
  point = fluttered(scene, motion, sprite.at)
  Point { x: point.x, y: point.y - sprite.raised * scene.folds.cell * 0.25 }
}

fn tilt(tile: Tile, place: Int) -> F64 {
  if not tile.is_stranded { 0.0 } else if scatter(place) < 0.5 { -0.17 } else { 0.17 }
}

// The colors of a tile and of its letter.
fn colors_of(tile: Tile, is_lit: Bool) -> (Str, Str) {
  if is_lit {
    return (ink, if tile.is_clear { color_of(tile.voice) } else { paper })
  }

  if tile.is_stranded { return (alarm, paper) }
  (if tile.is_clear { color_of(tile.voice) } else { "#ebdfcb" }, ink)
}

fn paint_tile(pen: Pen, scene: Scene, tile: Tile, is_lit: Bool) {
  cell = scene.folds.cell
  origin = Point { x: 0.0, y: 0.0 }
  (ground, figure) = colors_of(tile, is_lit)
  if is_lit {
    panel(pen, "#fff", Area.around(origin, cell * 1.02, cell * 1.42), cell * 0.22)
  }

  panel(pen, ground, Area.around(origin, cell * 0.9, cell * 1.3), cell * 0.17)
  write(pen, figure, "bold {cell * 0.72}px {serif}", "{Char(tile.char)}", 0.0, cell * -0.1)
  if tile.is_clear {
    voice_shape(pen, figure, tile.voice, Point { x: 0.0, y: cell * 0.48 }, cell * 0.085)
  }
}

// A thread hops from each lit letter to the next.
fn paint_thread(pen: Pen, scene: Scene, motion: Motion, lit: [Int]) {
  cell = scene.folds.cell
  points = lit.map(place => position_of(scene, motion, motion.sprites[place]))
  for (color, width) in [(ink, 5.0), ("#fff", 2.0)] {
    line(pen, color, width, () => {
      for i in 1..points.size { trace_hop(pen, points[i - 1], points[i], cell) }
    })
  }
}

// A hop arches over its row, or runs through the gap to a row below.
fn trace_hop(pen: Pen, from: Point, to: Point, cell: F64) {
  edge = cell * 0.7
  middle = from.toward(to, 0.5)
  if to.y - from.y > cell {
    pen.move_to(from.x, from.y + edge)
    pen.bezier_curve_to(from.x, from.y + cell * 1.9, to.x, to.y - cell * 1.3, to.x, to.y - edge)
  } else {
    pen.move_to(from.x, from.y - edge)
    pen.quadratic_curve_to(
      middle.x,
      middle.y - cell - min((to.x - from.x) * 0.2, edge),
      to.x,
      to.y - edge,
    )
  }
}

// Paints the speech bubbles, which fill in as words are heard.
import browser

import ../party { Guest }
import ../scene/geometry { Area, Point, ease }
import ../scene/motion { Motion, Sprite }
import ../scene/scene { Scene }
import ../scene/seats { Seat, has_stacked_heading, heading_height }
import ../scene/tiles { Tile }
import ./brush {
  Pen, alarm, block, color_of, ink, mark, monospace, panel, paper, polygon, serif, write,
}

pub fn paint_bubble(pen: Pen, scene: Scene, motion: Motion, speaker: Int) {
  seat = scene.seats[speaker]
  paint_balloon(pen, seat, scene.party.guests[speaker])
  paint_heading(pen, seat, scene.party.guests[speaker])
  for place, letter in scene.party.letters {
    if letter.speaker != speaker { continue }
    blank = seat.blanks[letter.offset]
    paint_blank(pen, blank, seat.cell, scene.tiles[place], motion.sprites[place])
  }
}

fn paint_balloon(pen: Pen, seat: Seat, guest: Guest) {
  bubble = seat.bubble
  (x, y) = (bubble.middle().x + seat.cell * 2.0, bubble.bottom() - 1.0)
  panel(pen, "#0004", Area { ..bubble, top: bubble.top + 5.0 }, seat.cell)
  panel(pen, paper, bubble, seat.cell)
  polygon(pen, paper, [(x, y), (x + seat.cell * 1.4, y), (x - 2.0, y + seat.cell * 1.3)])
  pen.fill_style = color_of(guest.voice)
  pen.begin_path()
  corners = [seat.cell, seat.cell, 0.0, 0.0]
  pen.round_rect(bubble.left, bubble.top, bubble.width, heading_height(seat.cell), corners)
  pen.fill()
}

fn paint_heading(pen: Pen, seat: Seat, guest: Guest) {
  (bubble, x) = (seat.bubble, seat.bubble.middle().x)
  if has_stacked_heading(seat.cell) {
    size = min(12.0, seat.cell * 1.3)
    mark(pen, ink, guest.voice, Point { x: bubble.left + 13.0, y: bubble.top + 10.0 }, 3.2)
    write(pen, ink, "bold {size}px {serif}", guest.person.label(), x, bubble.top + 10.5)
    write(pen, ink, "italic {size}px {serif}", guest.remark.topic, x, bubble.top + 23.5)
  } else {
    y = bubble.top + seat.cell * 1.05
    heading = "{guest.person.label()}, on {guest.remark.topic}"
    mark(pen, ink, guest.voice, Point { x: bubble.left + seat.cell * 1.1, y }, seat.cell * 0.3)
    write(pen, ink, "italic {seat.cell * 1.05}px {serif}", heading, x + seat.cell * 0.3, y)
  }
}

fn paint_blank(pen: Pen, at: Point, cell: F64, tile: Tile, sprite: Sprite) {
  is_broken = tile.is_stranded or tile.whereabouts == :misheard
  arrived = if tile.whereabouts == :heard { ease(sprite.away, 0.9, 0.99) } else { 0.0 }
  pen.global_alpha = 1.0 - arrived
  block(
    pen,
    if is_broken { alarm } else { "#96858f" },
    at.x - cell * 0.37,
    at.y + cell * 0.75,
    cell * 0.74,
    2.0,
  )
  pen.global_alpha = max(arrived, if tile.is_hinted { 0.65 } else { 0.0 })
  write(pen, ink, "bold {cell * 1.5}px {monospace}", "{Char(tile.char)}", at.x, at.y)
  pen.global_alpha = 1
}

// Paints the speech bubbles, which fill in as words are heard.
import browser

import ../guest { Guest }
import ../scene/geometry { Area, Point, ease }
import ../scene/motion { Motion, Sprite }
import ../scene/scene { Scene }
import ../scene/seats { Seat, has_stacked_heading, heading_pitch, mark_width }
import ../scene/tiles { Tile }
import ./brush {
  Pen, alarm, block, color_of, ink, mark, measure, monospace, panel, paper, polygon, serif, write,
}

pub fn paint_bubble(pen: Pen, scene: Scene, motion: Motion, speaker: Int) {
  seat = scene.seats[speaker]
  paint_balloon(pen, seat, scene.party.guests[speaker])
  paint_heading(pen, seat, scene.party.guests[speaker])
  for given in seat.given {
    font = "bold {given.size}px {monospace}"
    write(pen, ink, font, given.text, given.middle.x, given.middle.y, most_width: given.width)
  }

  for place, letter in scene.party.letters {
    if letter.speaker != speaker { continue }
    blank = seat.blanks[letter.offset]
    char = if scene.is_won { seat.spelling[letter.offset] } else { letter.char }
    paint_blank(pen, blank, seat.cell, Tile { ..scene.tiles[place], char }, motion.sprites[place])
  }
}

fn paint_balloon(pen: Pen, seat: Seat, guest: Guest) {
  bubble = seat.bubble
  (x, y) = (bubble.middle().x + seat.cell * 2.0, bubble.bottom() - 1.0)
  panel(pen, "#0004", Area { ..bubble, top: bubble.top + 5.0 }, seat.cell)
  panel(pen, paper, bubble, seat.cell)
  polygon(pen, paper, [(x, y), (x + seat.cell * 1.4, y), (x - 2.0, y + seat.cell * 1.3)])
  pen.fill_style = color_of(guest.voice)
  pen.begin_path()
  corners = [seat.cell, seat.cell, 0.0, 0.0]
  pen.round_rect(bubble.left, bubble.top, bubble.width, seat.heading.height, corners)
  pen.fill()
}

fn paint_heading(pen: Pen, seat: Seat, guest: Guest) {
  (bubble, heading, cell) = (seat.bubble, seat.heading, seat.cell)
  is_stacked = has_stacked_heading(cell)
  top = bubble.top + if is_stacked { 10.5 } else { cell * 1.05 }
  if is_stacked {
    mark(pen, ink, guest.voice, Point { x: bubble.left + 13.0, y: bubble.top + 10.0 }, 3.2)
  } else {
    mark(pen, ink, guest.voice, Point { x: bubble.left + cell * 1.1, y: top }, cell * 0.3)
  }

  for row, text in heading.lines {
    font = "{if row < heading.name_lines { "bold" } else { "italic" }} {heading.size}px {serif}"
    (left, right) =
      (bubble.left + if row == 0 { mark_width(cell) } else { 1.0 }, bubble.right() - 1.0)
    width = min(measure(pen, font, text), right - left)

    // A long line moves over to clear the mark.
    x = max(bubble.middle().x + if is_stacked { 0.0 } else { cell * 0.3 }, left + width / 2.0)
    y = top + F64(row) * heading_pitch(cell)
    write(pen, ink, font, text, min(x, right - width / 2.0), y, most_width: right - left)
  }
}

fn paint_blank(pen: Pen, at: Point, cell: F64, tile: Tile, sprite: Sprite) {
  is_broken = tile.is_stranded or tile.whereabouts == :misheard
  arrived = if tile.whereabouts == :heard { ease(sprite.away, 0.9, 0.99) } else { 0.0 }
  pen.global_alpha = 1.0 - arrived
  block(
    pen,
    if is_broken { alarm } else { "#96858f" },
    at.x - cell * 0.37,
    at.y + cell * 0.75,
    cell * 0.74,
    2.0,
  )
  pen.global_alpha = max(arrived, if tile.is_hinted { 0.65 } else { 0.0 })
  write(pen, ink, "bold {cell * 1.5}px {monospace}", "{Char(tile.char)}", at.x, at.y)
  pen.global_alpha = 1
}

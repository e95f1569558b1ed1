// Paints the speech bubbles, which fill in as words are heard.
import browser

import ../guest { Guest }
import ../scene/geometry { Area, Point, ease }
import ../scene/motion { Motion, Sprite }
import ../scene/scene { Scene }
import ../scene/seats { Seat }
import ../scene/tiles { Tile }
import ./brush {
  Pen, alarm, block, color_of, ink, measure, monospace, panel, paper, polygon, serif, voice_shape,
  write,
}

pub fn paint_bubble(pen: Pen, scene: Scene, motion: Motion, speaker: Int) {
  seat = scene.seats[speaker]
  paint_balloon(pen, seat, scene.party.guests[speaker])
  paint_heading(pen, seat, scene.party.guests[speaker])
  for given in seat.given {
    font = "bold {given.size}px {monospace}"
    write(pen, ink, font, given.text, given.middle.x, given.middle.y, most_width: given.width)
  }

  for place, letter in scene.party.letters {
    if letter.speaker != speaker { continue }
    blank = seat.blanks[letter.offset]
    char = if scene.is_won { seat.spelling[letter.offset] } else { letter.char }
    paint_blank(pen, blank, seat.cell, Tile { ..scene.tiles[place], char }, motion.sprites[place])
  }
}

fn paint_balloon(pen: Pen, seat: Seat, guest: Guest) {
  bubble = seat.bubble
  (x, y) = (bubble.middle().x + seat.cell * 2.0, bubble.bottom() - 1.0)
  panel(pen, "#0004", Area { ..bubble, top: bubble.top + 5.0 }, seat.cell)
  panel(pen, paper, bubble, seat.cell)
  polygon(pen, paper, [(x, y), (x + seat.cell * 1.4, y), (x - 2.0, y + seat.cell * 1.3)])
  pen.fill_style = color_of(guest.voice)
  pen.begin_path()
  corners = [seat.cell, seat.cell, 0.0, 0.0]
  pen.round_rect(bubble.left, bubble.top, bubble.width, seat.heading.height, corners)
  pen.fill()
}

fn paint_heading(pen: Pen, seat: Seat, guest: Guest) {
  (bubble, heading) = (seat.bubble, seat.heading)
  voice_shape(pen, ink, guest.voice, bubble.at(heading.shape_middle), heading.shape_radius)
  for line in heading.lines {
    font = "{if line.is_name { "bold" } else { "italic" }} {heading.size}px {serif}"
    middle = bubble.at(line.middle_for(measure(pen, font, line.text)))
    write(pen, ink, font, line.text, middle.x, middle.y, most_width: line.most_width())
  }
}

fn paint_blank(pen: Pen, at: Point, cell: F64, tile: Tile, sprite: Sprite) {
  is_broken = tile.is_stranded or tile.whereabouts == :misheard
  arrived = if tile.whereabouts == :heard { ease(sprite.away, 0.9, 0.99) } else { 0.0 }
  pen.global_alpha = 1.0 - arrived
  block(
    pen,
    if is_broken { alarm } else { "#96858f" },
    at.x - cell * 0.37,
    at.y + cell * 0.75,
    cell * 0.74,
    2.0,
  )
  pen.global_alpha = max(arrived, if tile.is_hinted { 0.65 } else { 0.0 })
  write(pen, ink, "bold {cell * 1.5}px {monospace}", "{Char(tile.char)}", at.x, at.y)
  pen.global_alpha = 1
}

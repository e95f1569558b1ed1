// Places the guests side by side, each with a speech bubble that has a blank for every letter.
import ../party { Party }
import ./geometry { Area, Point }
import ./heading { Heading }
import ./lines { Glyph, width_of, wrap }

// A guest is drawn in these units, from the waist up.
const figure_width = 165.0
const figure_height = 265.0
const bust_height = 170.0
pub const head_height = 185.0

// Text that's in a bubble from the start.
pub data Given { text: Text, middle: Point, width: F64, size: F64 }

// `spelling` is the spoken words with their capitals. `blanks` has a point for each of its
// characters, and `cell` is the width of one.
pub data Seat {
  waist: Point,
  scale: F64,
  bubble: Area,
  heading: Heading,
  cell: F64,
  spelling: Text,
  blanks: List<Point>,
  given: List<Given> = [],
}

// Only the bubble and the head count, so that a tap meant for the ribbon doesn't cost a hint.
pub fn Seat.has(self, point: Point) -> Bool {
  head = Point { x: @waist.x, y: @waist.y - head_height * @scale }
  @bubble.has(point) or Area.around(head, 130.0 * @scale, 160.0 * @scale).has(point)
}

const line_pitch = 1.85

// `floor` is where the guests end and the ribbon begins.
pub fn seats_for(party: Party, width: F64, floor: F64) -> List<Seat> {
  remarks = party.guests.map(guest => guest.pieces)
  column_width = min(width - 4.0, max(floor * 3.2, 720.0)) / F64(remarks.size)
  margin = (width - column_width * F64(remarks.size)) / 2.0
  bubble_width = min(column_width - 4.0, 60.0 + column_width * 0.62)
  tallest_cell = max(floor / 19.0, 7.5)
  cell = min(min(bubble_width / 10.0, tallest_cell), max(bubble_width / 17.0, 11.5))
  columns = (bubble_width / cell - 0.99).to_int_clamped(9, 15)

  // An emoji may take half a cell of the margin, which keeps "birthday🎂" on one line on a phone.
  wrapped = remarks.map(remark => wrap(remark, F64(columns) + 0.5))
  headings = party.guests.map(guest => Heading(guest, bubble_width, cell))
  heights = List.filled_by(remarks.size, i => bubble_height(headings[i], wrapped[i].size, cell))
  tallest = heights.max() else 0.0

  // A guest who would be tiny stands lower instead, and shows from the chest up.
  room = floor - tallest - 14.0
  least_scale = (room / bust_height).clamp(0.2, 0.32)
  scale = min(column_width / figure_width, max((room - floor * 0.1) / figure_height, least_scale))
  waist_level = floor + max(figure_height * scale - room, 0.0)
  List.filled_by(remarks.size, i => {
    waist = Point { x: margin + (F64(i) + 0.5) * column_width, y: waist_level }
    height = heights[i]
    middle = Point { x: waist.x, y: waist_level - figure_height * scale - 12.0 - height / 2.0 }
    bubble = Area.around(middle, bubble_width, height)
    spelling = remarks[i].map(piece => piece.hidden).filter(word => not word.is_empty()).join(" ")
    blanks = List.filled(spelling.size, middle)
    var seat = Seat { waist, scale, bubble, heading: headings[i], cell, spelling, blanks }
    seat.set_out(wrapped[i])
    seat
  })
}

fn bubble_height(heading: Heading, lines: Int, cell: F64) -> F64 {
  heading.height + (F64(lines) * line_pitch + 1.1) * cell
}

// Gives each glyph its place, with every line in the middle of the bubble.
fn Seat.set_out(edit self, lines: [List<Glyph>]) {
  for row, line in lines {
    y = @bubble.top + @heading.height + (F64(row) * line_pitch + 1.25) * @cell
    var left = @bubble.middle().x - width_of(line) * @cell / 2.0

    // Given text is written a run at a time, so that a script that joins up still does. Marks
    // have runs of their own, or a right-to-left word beside them could take them from their
    // blanks.
    for run in line.chunks_by(glyph => (glyph.offset, glyph.is_mark, glyph.size())) {
      width = width_of(run) * @cell
      text = run.map(glyph => glyph.text).join("")
      middle = Point { x: left + width / 2.0, y }
      if run[0].offset is some(offset) {
        @blanks[offset] = middle
      } else if not text.is_blank() {
        @given.push(Given { text, middle, width, size: run[0].size() * @cell })
      }

      left += width
    }
  }
}

// Places the guests side by side, each with a speech bubble that has a blank for every letter.
import ./geometry { Area, Point }

// A guest is drawn in these units, from the waist up.
const figure_width = 165.0
const figure_height = 265.0
const bust_height = 170.0
pub const head_height = 185.0

// `blanks` has a point for each character of the remark, and `cell` is the width of one.
pub data Seat { waist: Point, scale: F64, bubble: Area, cell: F64, blanks: List<Point> }

// Only the bubble and the head count, so that a tap meant for the ribbon doesn't cost a hint.
pub fn Seat.has(self, point: Point) -> Bool {
  head = Point { x: @waist.x, y: @waist.y - head_height * @scale }
  @bubble.has(point) or Area.around(head, 130.0 * @scale, 160.0 * @scale).has(point)
}

const line_pitch = 1.85

// `floor` is where the guests end and the ribbon begins.
pub fn seats_for(remarks: [Text], width: F64, floor: F64) -> List<Seat> {
  column_width = min(width - 4.0, max(floor * 3.2, 720.0)) / F64(remarks.size)
  margin = (width - column_width * F64(remarks.size)) / 2.0
  bubble_width = min(column_width - 4.0, 60.0 + column_width * 0.62)
  tallest_cell = max(floor / 19.0, 7.5)
  cell = min(min(bubble_width / 10.0, tallest_cell), max(bubble_width / 17.0, 11.5))
  columns = (bubble_width / cell - 0.99).to_int_clamped(9, 15)
  wrapped = remarks.map(remark => wrap(remark, columns))
  tallest = bubble_height(wrapped.map(lines => lines.size).max() else 0, cell)

  // A guest who would be tiny stands lower instead, and shows from the chest up.
  room = floor - tallest - 14.0
  least_scale = (room / bust_height).clamp(0.2, 0.32)
  scale = min(column_width / figure_width, max((room - floor * 0.1) / figure_height, least_scale))
  waist_level = floor + max(figure_height * scale - room, 0.0)
  List.filled_by(remarks.size, i => {
    waist = Point { x: margin + (F64(i) + 0.5) * column_width, y: waist_level }
    height = bubble_height(wrapped[i].size, cell)
    middle = Point { x: waist.x, y: waist_level - figure_height * scale - 12.0 - height / 2.0 }
    bubble = Area.around(middle, bubble_width, height)
    Seat { waist, scale, bubble, cell, blanks: blanks_for(wrapped[i], bubble, cell) }
  })
}

// A narrow bubble has its guest's name on one line and the topic on the next.
pub fn has_stacked_heading(cell: F64) -> Bool { cell <= 11.5 }

pub fn heading_height(cell: F64) -> F64 {
  if has_stacked_heading(cell) { 32.0 } else { cell * 2.0 }
}

fn bubble_height(lines: Int, cell: F64) -> F64 {
  heading_height(cell) + (F64(lines) * line_pitch + 1.1) * cell
}

fn wrap(remark: Str, columns: Int) -> List<Text> {
  var lines = List<Text>()
  for word in remark.words() {
    if edit lines.last() is some(line) and line.size + 1 + word.size <= columns {
      line.add(" {word}")
    } else {
      lines.push(word)
    }
  }

  lines
}

fn blanks_for(lines: [Text], bubble: Area, cell: F64) -> List<Point> {
  var blanks = List<Point>()
  for row, line in lines {
    y = bubble.top + heading_height(cell) + (F64(row) * line_pitch + 1.25) * cell

    // The space at which a line was broken has a point too, so that offsets in the remark match.
    for i in 0..=line.size {
      blanks.push(Point { x: bubble.middle().x + (F64(i) - F64(line.size - 1) / 2.0) * cell, y })
    }
  }

  blanks
}

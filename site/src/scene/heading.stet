// Lays out the colored strip at the top of a speech bubble, which has the voice's shape, the
// guest's name and their topic. Places are measured from the bubble's top left corner.
import ../guest { Guest }
import ./geometry { Point }
import ./lines { fits_a_line, one_or_two_lines }

// `size` is the height of the letters.
pub data Heading {
  lines: List<Line>,
  size: F64,
  height: F64,
  shape_middle: Point,
  shape_radius: F64,
}

// A line is centered on `middle` if it can be, and is kept between `left` and `right`.
pub data Line { text: Text, is_name: Bool, middle: Point, left: F64, right: F64 }

// A bubble whose cells are no wider than this has the name on one line and the topic on the next.
pub const widest_stacked_cell = 11.5

// The text stops this far from the bubble's sides.
const edge = 1.0

// The name and the topic share a line only if they'd fit in this much of it.
const shared_line_fill = 0.85

data Style {
  is_stacked: Bool,
  size: F64,        // The height of the letters.
  first_line: F64,  // How far down the middle of the first line is.
  pitch: F64,       // From one line to the next.
  padding: F64,     // Above and below the lines, in all.
  nudge: F64,       // How far right of center the lines are, which balances the shape.
  shape_middle: Point,
  shape_radius: F64,
  shape_width: F64,  // How much of the first line is kept clear for the shape.
}

// A stacked heading is in pixels, so that it stays readable. A wider one grows with its cells.
fn style_for(cell: F64) -> Style {
  if cell <= widest_stacked_cell {
    return Style {
      is_stacked: true,
      size: min(12.0, cell * 1.3),
      first_line: 10.5,
      pitch: 13.0,
      padding: 6.0,
      nudge: 0.0,
      shape_middle: Point { x: 13.0, y: 10.0 },
      shape_radius: 3.2,
      shape_width: 18.0,
    }
  }

  Style {
    is_stacked: false,
    size: cell * 1.05,
    first_line: cell * 1.05,
    pitch: cell * 1.3,
    padding: cell * 0.7,
    nudge: cell * 0.3,
    shape_middle: Point { x: cell * 1.1, y: cell * 1.05 },
    shape_radius: cell * 0.3,
    shape_width: cell * 1.7,
  }
}

pub fn Heading.new(guest: Guest, width: F64, cell: F64) -> Heading {
  style = style_for(cell)
  (names, topics) = break_into_lines(guest, width, style)
  texts = names + topics
  lines = List.filled_by(texts.size, row => Line {
    text: texts[row],
    is_name: row < names.size,
    middle: Point { x: width / 2.0 + style.nudge, y: style.first_line + F64(row) * style.pitch },
    left: if row == 0 { style.shape_width } else { edge },
    right: width - edge,
  })

  Heading {
    lines,
    size: style.size,
    height: F64(lines.size) * style.pitch + style.padding,
    shape_middle: style.shape_middle,
    shape_radius: style.shape_radius,
  }
}

// The name's lines, and the topic's. A line that has both counts as the topic's.
fn break_into_lines(guest: Guest, width: F64, style: Style) -> (List<Text>, List<Text>) {
  beside_shape = (width - style.shape_width) / style.size
  both = "{guest.name}, on {guest.remark.topic}"
  if not style.is_stacked and fits_a_line(both, beside_shape * shared_line_fill) {
    return ([], [both])
  }

  topics = one_or_two_lines(guest.remark.topic, width / style.size)
  (one_or_two_lines(guest.name, beside_shape), topics)
}

pub fn Line.most_width(self) -> F64 { @right - @left }

// Only the canvas can measure text. A long line moves over to clear the shape.
pub fn Line.middle_for(self, measured_width: F64) -> Point {
  half = min(measured_width, @most_width()) / 2.0
  Point { x: min(max(@middle.x, @left + half), @right - half), y: @middle.y }
}

// Places the guests side by side, each with a speech bubble that has a blank for every letter.
import ../guest { Guest }
import ../party { Party }
import ../piece { hidden_parts }
import ./geometry { Area, Point }
import ./heading { Heading, widest_stacked_cell }
import ./lines { Glyph, width_of, wrap }

// A guest is drawn in these units, from the waist up. A bust is from the chest up.
const figure_width = 165.0
const figure_height = 265.0
const bust_height = 170.0
pub const head_height = 185.0
const head_target_width = 130.0
const head_target_height = 160.0

// Text that's in a bubble from the start.
pub data Given { text: Text, middle: Point, width: F64, size: F64 }

// `spelling` is the spoken words with their capitals. `blanks` has a point for each of its
// characters, and `cell` is the width of one.
pub data Seat {
  waist: Point,
  scale: F64,
  bubble: Area,
  heading: Heading,
  cell: F64,
  spelling: Text,
  blanks: List<Point>,
  given: List<Given> = [],
}

// Only the bubble and the head count, so that a tap meant for the ribbon doesn't cost a hint.
pub fn Seat.has(self, point: Point) -> Bool {
  head = Point { x: @waist.x, y: @waist.y - head_height * @scale }
  target = Area.around(head, head_target_width * @scale, head_target_height * @scale)
  @bubble.has(point) or target.has(point)
}

// `floor` is where the guests end and the ribbon begins.
pub fn seats_for(party: Party, width: F64, floor: F64) -> List<Seat> {
  count = party.guests.size
  column_width = row_width(width, floor) / F64(count)
  margin = (width - column_width * F64(count)) / 2.0
  bubble_width = bubble_width_in(column_width)
  cell = cell_for(bubble_width, floor)
  contents = party.guests.map(guest => Contents(guest, bubble_width, cell))
  tallest = contents.map(it => it.height).max() else 0.0
  stance = Stance(column_width, floor, tallest)
  List.filled_by(count, i => {
    contents[i].seated_at(margin + (F64(i) + 0.5) * column_width, stance)
  })
}

// In pixels, the least that's left between two bubbles, and at the canvas's two sides in all.
const side_gap = 4.0

// On a wide canvas the guests keep together, in a row that's at most this many times as wide as
// it's tall. But a short canvas still gives them this many pixels, if it has them.
const widest_row_ratio = 3.2
const ample_row_width = 720.0

fn row_width(width: F64, floor: F64) -> F64 {
  min(width - side_gap, max(floor * widest_row_ratio, ample_row_width))
}

// A bubble fills a narrow column. In a wide one, it takes these pixels and this share of it.
const bubble_base_width = 60.0
const bubble_share = 0.62

fn bubble_width_in(column_width: F64) -> F64 {
  min(column_width - side_gap, bubble_base_width + column_width * bubble_share)
}

// A bubble is at least this many cells wide. Its cells outgrow a stacked heading only once it has
// room for a long line.
const least_cells_across = 10.0
const ample_cells_across = 17.0

// The room above the ribbon is at least this many cells tall, unless they'd be too small to read.
const least_cells_down = 19.0
const readable_cell = 7.5

fn cell_for(bubble_width: F64, floor: F64) -> F64 {
  widest = bubble_width / least_cells_across
  tallest = max(floor / least_cells_down, readable_cell)
  wanted = max(bubble_width / ample_cells_across, widest_stacked_cell)
  min(min(widest, tallest), wanted)
}

// In cells, what a line leaves for its two margins, and how long it may be. The margins are just
// under one, so that rounding never costs a cell.
const line_margins = 0.99
const shortest_line = 9
const longest_line = 15

// An emoji may take half a cell of the margin, which keeps "birthday🎂" on one line on a phone.
const overhang = 0.5

fn cells_per_line(bubble_width: F64, cell: F64) -> F64 {
  F64((bubble_width / cell - line_margins).to_int_clamped(shortest_line, longest_line)) + overhang
}

// In cells: from the heading to the middle of the first line, from one line to the next, and the
// space above and below the lines in all.
const first_line = 1.25
const line_pitch = 1.85
const line_padding = 1.1

// What's in a bubble, and its size, before it has a place.
data Contents {
  heading: Heading,
  lines: List<List<Glyph>>,
  spelling: Text,
  cell: F64,
  width: F64,
  height: F64,
}

fn Contents.new(guest: Guest, width: F64, cell: F64) -> Contents {
  heading = Heading(guest, width, cell)
  lines = wrap(guest.pieces, cells_per_line(width, cell))
  height = heading.height + (F64(lines.size) * line_pitch + line_padding) * cell
  Contents { heading, lines, spelling: hidden_parts(guest.pieces).join(" "), cell, width, height }
}

// In pixels, the gap between a guest and their bubble, and the least that's above a bubble.
const tail_gap = 12.0
const top_gap = 2.0

// This share of the room's height is left clear above the bubbles, while the guests are large.
const headroom = 0.1

// A guest who would be smaller than the first of these scales stands lower instead, and shows from
// the chest up. Even then, they shrink no further than the second.
const small_scale = 0.32
const tiny_scale = 0.2

// How large all the guests are, and how far down their waists come.
data Stance { scale: F64, waist_level: F64 }

fn Stance.new(column_width: F64, floor: F64, tallest_bubble: F64) -> Stance {
  room = floor - tallest_bubble - (tail_gap + top_gap)
  whole_scale = (room - floor * headroom) / figure_height
  bust_scale = (room / bust_height).clamp(tiny_scale, small_scale)
  scale = min(column_width / figure_width, max(whole_scale, bust_scale))
  Stance { scale, waist_level: floor + max(figure_height * scale - room, 0.0) }
}

fn Contents.seated_at(self, x: F64, stance: Stance) -> Seat {
  bottom = stance.waist_level - figure_height * stance.scale - tail_gap
  middle = Point { x, y: bottom - @height / 2.0 }
  var seat = Seat {
    waist: Point { x, y: stance.waist_level },
    scale: stance.scale,
    bubble: Area.around(middle, @width, @height),
    heading: @heading,
    cell: @cell,
    spelling: @spelling,
    blanks: List.filled(@spelling.size, middle),
  }

  seat.set_out(@lines)
  seat
}

// Gives each glyph its place, with every line in the middle of the bubble.
fn Seat.set_out(edit self, lines: [List<Glyph>]) {
  for row, line in lines {
    y = @bubble.top + @heading.height + (F64(row) * line_pitch + first_line) * @cell
    var left = @bubble.middle().x - width_of(line) * @cell / 2.0

    // Given text is written a run at a time, so that a script that joins up still does. Marks
    // have runs of their own, or a right-to-left word beside them could take them from their
    // blanks.
    for run in line.chunks_by(glyph => (glyph.offset, glyph.is_mark, glyph.size())) {
      width = width_of(run) * @cell
      text = run.map(glyph => glyph.text).join("")
      middle = Point { x: left + width / 2.0, y }
      if run[0].offset is some(offset) {
        @blanks[offset] = middle
      } else if not text.is_blank() {
        @given.push(Given { text, middle, width, size: run[0].size() * @cell })
      }

      left += width
    }
  }
}

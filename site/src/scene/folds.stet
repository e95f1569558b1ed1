// Folds the ribbon into rows along the bottom of the canvas.
import ./geometry { Area, Point }

const widest_cell = 44.0
const row_pitch = 2.15

// `cell` is the width of one letter, and `columns` is the most letters that a row can have.
pub data Folds { area: Area, cell: F64, columns: Int }

pub fn Folds.new(width: F64, height: F64, letter_count: Int) -> Folds {
  // However short the canvas is, the letters stay as large as they'd be on this one.
  (_, least_cell) = rows_and_cell(320.0, 440.0, letter_count, 0.0)
  (rows, cell) = rows_and_cell(width, height, letter_count, least_cell)
  columns = letter_count.ceil_div(rows)
  depth = (F64(rows) * row_pitch + 0.6) * cell
  Folds { area: Area { left: 0.0, top: height - depth, width, height: depth }, cell, columns }
}

fn rows_and_cell(width: F64, height: F64, letter_count: Int, least_cell: F64) -> (Int, F64) {
  usable = max(width - 2.0 * (width * 0.05).clamp(28.0, 70.0), 100.0)
  narrowest_cell = max((width / 46.0).clamp(20.5, 34.0), least_cell)

  // Even a short ribbon gets two rows, since the finale needs their height.
  enough_rows = max(2, letter_count.ceil_div((usable / narrowest_cell).to_int_clamped(1, 44)))

  // On a short screen, fewer rows than that can give bigger letters.
  choices = List.filled_by(enough_rows, i => {
    (i + 1, cell_for(i + 1, letter_count, usable, height, least_cell))
  })

  choices.max_by(choice => choice.1) else panic("a ribbon starts with some letters")
}

// The ribbon leaves most of the height to the guests, but needs more of it on a narrow screen.
fn cell_for(rows: Int, letter_count: Int, width: F64, height: F64, least_cell: F64) -> F64 {
  share = if rows > 3 { 0.45 } else { 0.36 }
  tallest_cell = max(height * share / (F64(rows) * row_pitch), least_cell)
  min(width / F64(letter_count.ceil_div(rows)), min(widest_cell, tallest_cell))
}

pub fn Folds.thickness(self) -> F64 { @cell * 1.55 }

// As the ribbon shortens, its rows stay about equal and stay in the middle.
pub fn Folds.rows(self, letter_count: Int) -> List<Area> {
  count = letter_count.ceil_div(@columns)
  List.filled_by(count, row => {
    letters = letter_count / count + if row < letter_count % count { 1 } else { 0 }
    drop = (F64(row) - F64(count - 1) / 2.0) * row_pitch * @cell
    middle = Point { x: @area.middle().x, y: @area.middle().y + drop }
    Area.around(middle, F64(letters) * @cell, @thickness())
  })
}

// The box of each letter, in reading order.
pub fn Folds.cells(self, letter_count: Int) -> List<Area> {
  @rows(letter_count).flat_map(row => {
    letters = (row.width / @cell).round().to_int_clamped(0, @columns)
    List.filled_by(letters, i => Area { ..row, left: row.left + F64(i) * @cell, width: @cell })
  })
}

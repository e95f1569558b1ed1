type Width = Int where 280 <= it <= 3000
type Height = Int where 272 <= it <= 2000
type Count = Int where 1 <= it <= 100

test "every letter has a cell on the canvas, in reading order" (
  width: Width,
  height: Height,
  total: Count,
  lifted: Count,
) {
  left = max(total - lifted + 1, 0)
  cells = Folds(F64(width), F64(height), total).cells(left)
  expect cells.size == left
  for i, cell in cells {
    expect cell.left > 0.0 and cell.right() < F64(width) and cell.bottom() < F64(height)
    if i > 0 {
      before = cells[i - 1]
      expect cell.top > before.bottom() or (cell.top == before.top and cell.left > before.left)
    }
  }
}

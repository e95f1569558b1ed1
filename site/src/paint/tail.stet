// Paints the forked end of a ribbon, for both the ribbon of letters and the finale's golden one.
import browser

import ../scene/geometry { Point }
import ./brush { Pen, placed, polygon }

// A tail is measured from the middle of the ribbon's end. It runs outward from its `root`, which is
// behind the ribbon, to its `tip`, and is cut back to a `notch`. It hangs a little low, and the
// ribbon's back shows between its `bottom` and the `fold`, which is at the ribbon's lower edge.
pub data Tail {
  color: Text,
  back_color: Text,
  root: F64,
  notch: F64,
  tip: F64,
  top: F64,
  fold: F64,
  bottom: F64,
}

// `size` is the unit of the tail's measurements, and `side` is -1 on the left and 1 on the right.
pub fn paint_tail(pen: Pen, tail: Tail, at: Point, size: F64, side: F64) {
  Tail { color, back_color, root, notch, tip, top, fold, bottom } = tail
  middle = (top + bottom) / 2.0
  placed(pen, at, size, () => {
    pen.scale(side, 1)
    polygon(pen, color, [(root, top), (tip, top), (notch, middle), (tip, bottom), (root, bottom)])
    polygon(pen, back_color, [(0.0, fold), (root, bottom), (root, fold)])
  })
}

// Points and boxes on the canvas, in CSS pixels.

pub data Point { x: F64, y: F64 }
pub data Area { left: F64, top: F64, width: F64, height: F64 }

// The value that's `share` of the way from one number to another.
pub fn mix(from: F64, to: F64, share: F64) -> F64 { from + (to - from) * share }

// Rises smoothly from 0 at `start` to 1 at `end`.
pub fn ease(value: F64, start: F64, end: F64) -> F64 {
  share = ((value - start) / (end - start)).clamp(0.0, 1.0)
  share * share * (3.0 - 2.0 * share)
}

pub fn Point.toward(self, target: Point, share: F64) -> Point {
  Point { x: mix(@x, target.x, share), y: mix(@y, target.y, share) }
}

pub fn Area.around(middle: Point, width: F64, height: F64) -> Area {
  Area { left: middle.x - width / 2.0, top: middle.y - height / 2.0, width, height }
}

pub fn Area.right(self) -> F64 { @left + @width }
pub fn Area.bottom(self) -> F64 { @top + @height }
pub fn Area.middle(self) -> Point { Point { x: @left + @width / 2.0, y: @top + @height / 2.0 } }

// Where a point is that's measured from the top left corner.
pub fn Area.at(self, point: Point) -> Point { Point { x: @left + point.x, y: @top + point.y } }

pub fn Area.has(self, point: Point) -> Bool {
  @left <= point.x < @right() and @top <= point.y < @bottom()
}

// The colors, and the plain shapes that everything else is painted with.
import browser
import math { tau }

import ../guest { Voice }
import ../scene/geometry { Area, Point }

pub type Pen = CanvasRenderingContext2D

pub const ink = "#2a1b33"
pub const paper = "#f8efdf"
pub const night = "#170f22"
pub const alarm = "#c2263f"

pub const serif = "Georgia, 'Iowan Old Style', 'DejaVu Serif', serif"
pub const monospace = "ui-monospace, Menlo, Consolas, 'DejaVu Sans Mono', monospace"

pub table color_of(voice: Voice) -> Str {
  :gold   => "#ffcb47"
  :coral  => "#ff8f7e"
  :teal   => "#5fd6c1"
  :violet => "#b9a0ff"
}

pub fn oval(pen: Pen, color: Str, x: F64, y: F64, across: F64, down: F64) {
  pen.fill_style = color
  pen.begin_path()
  pen.ellipse(x, y, across, down, 0, 0, tau)
  pen.fill()
}

pub fn disc(pen: Pen, color: Str, x: F64, y: F64, radius: F64) {
  oval(pen, color, x, y, radius, radius)
}

pub fn block(pen: Pen, color: Str, x: F64, y: F64, width: F64, height: F64, corner: F64 = 0.0) {
  pen.fill_style = color
  pen.begin_path()
  pen.round_rect(x, y, width, height, [corner])
  pen.fill()
}

pub fn panel(pen: Pen, color: Str, area: Area, corner: F64) {
  block(pen, color, area.left, area.top, area.width, area.height, corner)
}

pub fn polygon(pen: Pen, color: Str, corners: [(F64, F64)]) {
  pen.fill_style = color
  pen.begin_path()
  for (x, y) in corners { pen.line_to(x, y) }
  pen.fill()
}

// Strokes the path that `trace_path` makes.
pub fn line(pen: Pen, color: Str, width: F64, trace_path: fn()) {
  pen.stroke_style = color
  pen.line_width = width
  pen.line_cap = :round
  pen.line_join = :round
  pen.begin_path()
  trace_path()
  pen.stroke()
}

// Text that's wider than `most_width` is squeezed to fit.
pub fn write(pen: Pen, color: Str, font: Str, text: Str, x: F64, y: F64, most_width: F64? = none) {
  pen.fill_style = color
  pen.font = font
  pen.text_align = :center
  pen.text_baseline = :middle
  if most_width is some(width) {
    pen.fill_text(text, x, y, max_width: width)
  } else {
    pen.fill_text(text, x, y)
  }
}

pub fn measure(pen: Pen, font: Str, text: Str) -> F64 {
  pen.font = font
  pen.measure_text(text).width
}

// Paints with the origin moved to a point, and then puts the pen back as it was.
pub fn placed(pen: Pen, origin: Point, scale: F64, paint: fn()) {
  pen.save()
  pen.translate(origin.x, origin.y)
  pen.scale(scale, scale)
  paint()
  pen.restore()
}

// Each voice has a shape too, for those who can't tell the colors apart.
pub fn voice_shape(pen: Pen, color: Str, voice: Voice, middle: Point, radius: F64) {
  placed(pen, middle, radius, () => match voice {
    :gold => polygon(pen, color, star_corners())
    :coral => disc(pen, color, 0.0, 0.0, 0.9)
    :teal => polygon(pen, color, [(0.0, -1.0), (1.1, 0.85), (-1.1, 0.85)])
    :violet => block(pen, color, -1.3, -0.45, 2.6, 0.9)
  })
}

fn star_corners() -> List<(F64, F64)> {
  List.filled_by(10, i => {
    angle = F64(i) * tau / 10.0
    reach = if i % 2 == 0 { 1.35 } else { 0.58 }
    (reach * angle.sin(), -reach * angle.cos())
  })
}

// A number from 0 to 1 that looks random, and is the same in every frame.
pub fn scatter(seed: Int) -> F64 {
  wide = (F64(seed) * 12.9898 + 1.0).sin() * 43758.5453
  wide - wide.floor()
}

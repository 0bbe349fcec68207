// Shapes and tools that all the drawings share.
import browser
import math { tau }
import ../geometry { Circle, Line, Oval, Point, Slab, point }

pub type Pen = CanvasRenderingContext2D

pub const shadow_color = "rgb(60 40 30 / 0.24)"

// Where a shadow falls, for each unit of height.
pub const shadow_slant: Point = point(0.3, 0.4)

// No drawing has mitered corners, so this setting is free to mark a pen with.
const marked_miter_limit = 7.0

// A pen for a new canvas that isn't on the page.
pub fn spare_pen(width: Int, height: Int) -> Pen {
  canvas = document.create_element("canvas")
  canvas.width = width
  canvas.height = height
  pen = canvas.get_context("2d") else panic("a new canvas has a 2D context")
  pen.miter_limit = marked_miter_limit
  pen
}

// Whether the browser has wiped a spare pen's canvas, as it does when its graphics restart. That
// resets the pen too, so its mark lasts just as long as the paint.
pub fn is_wiped(spare: Pen) -> Bool { spare.miter_limit != marked_miter_limit }

// Draws with the origin at `spot`, turned by `angle`.
pub fn placed(pen: Pen, spot: Point, angle: F64, draw: fn()) {
  pen.save()
  pen.translate(spot.x, spot.y)
  pen.rotate(angle)
  draw()
  pen.restore()
}

pub fn disc(pen: Pen, center: Point, radius: F64, color: Str) {
  oval(pen, center, radius, radius, color)
}

pub fn oval(pen: Pen, center: Point, radius_x: F64, radius_y: F64, color: Str, angle: F64 = 0.0) {
  pen.fill_style = color
  pen.begin_path()
  pen.ellipse(center.x, center.y, radius_x, radius_y, angle, 0, tau)
  pen.fill()
}

pub fn slab(pen: Pen, corner: Point, size: Point, rounding: F64, color: Str) {
  pen.fill_style = color
  pen.begin_path()
  pen.round_rect(corner.x, corner.y, size.x, size.y, rounding)
  pen.fill()
}

pub fn line(pen: Pen, from: Point, to: Point, width: F64, color: Str) {
  pen.begin_path()
  trace_line(pen, from, to)
  stroke(pen, width, color)
}

// These four draw the shapes that outlines.stet gives.
pub fn fill_circle(pen: Pen, shape: Circle, color: Str) {
  disc(pen, shape.center, shape.radius, color)
}

pub fn fill_oval(pen: Pen, shape: Oval, color: Str, angle: F64 = 0.0) {
  oval(pen, shape.center, shape.radii.x, shape.radii.y, color, angle: angle)
}

pub fn fill_slab(pen: Pen, shape: Slab, color: Str) {
  slab(pen, shape.center - shape.size / 2.0, shape.size, shape.rounding, color)
}

pub fn fill_line(pen: Pen, shape: Line, color: Str) {
  line(pen, shape.from, shape.to, shape.width, color)
}

pub fn trace_line(pen: Pen, from: Point, to: Point) {
  pen.move_to(from.x, from.y)
  pen.line_to(to.x, to.y)
}

pub fn stroke(pen: Pen, width: F64, color: Str, cap: CanvasLineCap = :round) {
  pen.line_cap = cap
  pen.line_join = :round
  pen.line_width = width
  pen.stroke_style = color
  pen.stroke()
}

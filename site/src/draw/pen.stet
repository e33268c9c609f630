// Builds a list of shapes, from back to front.
import shading { Rgb, Vec2, vec2 }
import ./shapes { Form, Shape }

// A figure is drawn in its own coordinates, which `place` sets down in the picture.
pub type Pen {
  pub readonly shapes: List<Shape> = [],
  origin: Vec2 = Vec2.zero(),
  scale: F32 = 1,
  turn: Vec2 = vec2(1, 0),
  mirror: F32 = 1,
}

pub fn Pen.new() -> Pen { Pen {} }

// A figure that's drawn facing right is turned to its heading, and mirrored to stay upright.
pub fn Pen.place(edit self, origin: Vec2, scale: F32 = 1, heading: Vec2 = vec2(1, 0)) {
  @mirror = if heading.x < 0 { -1 } else { 1 }
  (@origin, @scale, @turn) = (origin, scale, heading * @mirror)
}

// Goes back to the picture's own coordinates.
pub fn Pen.reset(edit self) { @place(Vec2.zero()) }

fn Pen.add(edit self, take shape: Shape) {
  shape.center = @origin + vec2(shape.center.x * @mirror, shape.center.y).rotate(@turn) * @scale
  shape.turn = vec2(shape.turn.x, shape.turn.y * @mirror).rotate(@turn)
  shape.half *= @scale
  if shape.form != :trapezoid { shape.detail *= @scale }
  @shapes.push(shape)
}

// Here and below, x and y are the shape's center.
pub fn Pen.box(
  edit self,
  x: F32,
  y: F32,
  width: F32,
  height: F32,
  color: Rgb,
  round: F32 = 0,
  alpha: F32 = 1,
  shade: F32 = 0,
) {
  half = vec2(width, height) / 2
  detail = min(round, min(half.x, half.y))
  @add(Shape {
    form: :box,
    center: vec2(x, y),
    half,
    color: color.with_alpha(alpha),
    detail,
    shade,
  })
}

// `top` is the width of its top edge, as a share of its base.
pub fn Pen.roof(edit self, x: F32, y: F32, width: F32, height: F32, color: Rgb, top: F32 = 0) {
  @add(Shape { ..plain(:trapezoid, x, y, width, height, color, 1), detail: top, shade: 0.45 })
}

pub fn Pen.oval(
  edit self,
  x: F32,
  y: F32,
  width: F32,
  height: F32,
  color: Rgb,
  alpha: F32 = 1,
  shade: F32 = 0,
) {
  @add(Shape { ..plain(:ellipse, x, y, width, height, color, alpha), shade })
}

pub fn Pen.dot(edit self, at: Vec2, radius: F32, color: Rgb, alpha: F32 = 1) {
  @oval(at.x, at.y, 2 * radius, 2 * radius, color, alpha: alpha)
}

pub fn Pen.ring(edit self, at: Vec2, radius: F32, width: F32, color: Rgb, alpha: F32 = 1) {
  @add(Shape { ..plain(:ring, at.x, at.y, 2 * radius, 2 * radius, color, alpha), detail: width })
}

pub fn Pen.glow(edit self, at: Vec2, radius: F32, color: Rgb, strength: F32) {
  @add(plain(:glow, at.x, at.y, 2 * radius, 2 * radius, color, strength))
}

// A straight stroke with round ends.
pub fn Pen.line(edit self, from: Vec2, to: Vec2, width: F32, color: Rgb, alpha: F32 = 1) {
  (center, length) = (from.mix(to, 0.5), (to - from).length())
  turn = (to - from).normalize() else vec2(1, 0)
  stroke = plain(:box, center.x, center.y, length + width, width, color, alpha)
  @add(Shape { ..stroke, turn, detail: width / 2 })
}

pub fn Pen.path(edit self, points: [Vec2], width: F32, color: Rgb) {
  for k in 1..points.size { @line(points[k - 1], points[k], width, color) }
}

// An S-shaped stroke, which has to run from left to right.
pub fn Pen.thread(edit self, from: Vec2, to: Vec2, width: F32, color: Rgb, alpha: F32 = 1) {
  (center, size) = (from.mix(to, 0.5), to - from)
  curve = plain(:thread, center.x, center.y, max(size.x, 1), size.y, color, alpha)
  @add(Shape { ..curve, detail: width })
}

fn plain(form: Form, x: F32, y: F32, width: F32, height: F32, color: Rgb, alpha: F32) -> Shape {
  Shape { form, center: vec2(x, y), half: vec2(width, height) / 2, color: color.with_alpha(alpha) }
}

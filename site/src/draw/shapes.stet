// Everything but the ground is made of a few flat shapes, and this one shader draws them all.
import gpu
import graphics as g
import shading { Camera2d, Quad, Rgba, Vec2, abs, mix, saturate, smoothstep, sqrt, vec2 }

pub type Form = box | ellipse | trapezoid | ring | glow | thread

// `half` is half of its size, and `turn` is the direction of its own x axis. `detail` is a box's
// corner radius, a trapezoid's top as a share of its base, or the width of a ring or a thread.
// `shade` darkens its right side, as if it were round.
pub data Shape {
  form: Form,
  center: Vec2,
  half: Vec2,
  color: Rgba,
  turn: Vec2 = vec2(1, 0),
  detail: F32 = 0,
  shade: F32 = 0,
}

// `pixel_size` is the height of one of the screen's pixels, in the camera's units.
pub fn draw(edit pass: g.RenderPass, shapes: gpu.Buffer<Shape>, pixel_size: F32) {
  pass.draw_quads(
    shapes,
    :premultiplied,
    shape => shape.quad(pixel_size),
    (pixel, shape) => shape.color_at(pixel.position_2d(), pixel_size),
  )
}

fn Shape.quad(self, pixel_size: F32) -> Quad {
  reach = @half.abs() + pixel_size + (if @form == :thread { @detail } else { 0 })
  Quad { center: @center, across: @turn * reach.x, down: @turn.perpendicular() * reach.y }
}

// The result is premultiplied, so a glow, which has no alpha, adds light and hides nothing.
fn Shape.color_at(self, at: Vec2, pixel_size: F32) -> Rgba {
  offset = at - @center
  local = vec2(offset.dot(@turn), offset.dot(@turn.perpendicular()))
  if @form == :glow {
    nearness = saturate(1 - (local / @half).length())
    return (@color.rgb() * (@color.a * nearness * nearness * nearness)).with_alpha(0)
  }

  cover = saturate(0.5 - @distance_to(local) / pixel_size) * @color.a
  light = 1 - @shade * smoothstep(-0.5, 0.9, local.x / @half.x)
  (@color.rgb() * (light * cover)).with_alpha(cover)
}

// About how far a point is outside the shape, which is negative inside it.
fn Shape.distance_to(self, point: Vec2) -> F32 {
  match @form {
    :box => {
      beyond = point.abs() - @half + @detail
      beyond.max(Vec2.zero()).length() + min(max(beyond.x, beyond.y), 0) - @detail
    }
    :trapezoid => {
      slope = @half.x * (1 - @detail) / (2 * @half.y)
      width = @half.x - slope * (@half.y - point.y)
      max((abs(point.x) - width) / sqrt(1 + slope * slope), abs(point.y) - @half.y)
    }
    :ellipse | :glow => distance_to_ellipse(point, @half)
    :ring => abs(distance_to_ellipse(point, @half) + @detail / 2) - @detail / 2
    :thread => distance_to_thread(point, @half) - @detail / 2
  }
}

fn distance_to_ellipse(point: Vec2, half: Vec2) -> F32 {
  scaled = (point / half).length()
  (scaled - 1) * max(scaled, 0.001) / max((point / (half * half)).length(), 0.001)
}

// A thread is an S that runs level from -half, and ends level at half.
fn distance_to_thread(point: Vec2, half: Vec2) -> F32 {
  along = saturate(0.5 + point.x / (2 * half.x))
  height = mix(-half.y, half.y, along * along * (3 - 2 * along))
  slope = 6 * along * (1 - along) * half.y / half.x
  max(abs(point.y - height) / sqrt(1 + slope * slope), abs(point.x) - half.x)
}

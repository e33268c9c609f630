// The shade over the land where nothing may be built.
import gpu
import graphics as g
import shading { Camera2d, Quad, Rgba, Vec2, sin, smoothstep, vec2 }
import ../town/land
import ./colors

pub fn draw(edit pass: g.RenderPass, view: Camera2d, pixel_size: F32) {
  pass.draw_quads(
    gpu.Buffer.of([view]),
    :alpha,
    seen => Quad.square(seen.top_left + seen.size / 2, seen.size.max_abs_component()),
    (pixel, _) => shade_at(pixel.position_2d(), pixel_size),
  )
}

// It asks the rule itself, at four places in the pixel so that the edge is smooth. The stripes tell
// it from a field that's only dark.
fn shade_at(at: Vec2, pixel_size: F32) -> Rgba {
  var cover: F32 = 0
  for offset in [vec2(-3, -1), vec2(1, -3), vec2(3, 1), vec2(-1, 3)] {
    if not land.has_room_at(at + offset * (pixel_size / 8)) { cover += 0.25 }
  }

  stripe = smoothstep(-0.3, 0.3, sin((at.x + at.y) * 1.3))
  colors.ink.with_alpha(cover * (0.8 + stripe * 0.13))
}

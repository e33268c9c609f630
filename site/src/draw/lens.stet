// Which part of the map is in view.
import shading { Camera2d, Vec2, clamp, vec2 }
import ../town/land

pub const most_zoom: F32 = 6

// The land, and a margin below it for the heap of a business that's at its very edge.
const whole = land.size + vec2(0, 11)

// `window` is the canvas's size in CSS pixels. At a zoom of 1, the whole map just fits.
pub data Lens { window: Vec2 = vec2(800, 400), center: Vec2 = whole / 2, zoom: F32 = 1 }

// How many CSS pixels there are to each of the map's units.
pub fn Lens.scale(self) -> F32 { min(@window.x / whole.x, @window.y / whole.y) * @zoom }

pub fn Lens.to_window(self, at: Vec2) -> Vec2 { (at - @center) * @scale() + @window / 2 }

pub fn Lens.to_map(self, at: Vec2) -> Vec2 { (at - @window / 2) / @scale() + @center }

pub fn Lens.camera(self) -> Camera2d {
  Camera2d { top_left: @to_map(Vec2.zero()), size: @window / @scale() }
}

// Slides the map by some pixels. The view can't leave it.
pub fn Lens.pan(edit self, pixels: Vec2) {
  margin = (@window / (2 * @scale())).min(whole / 2)
  @center = (@center - pixels / @scale()).max(margin).min(whole - margin)
}

// What's at `pixel` stays there.
pub fn Lens.zoom_about(edit self, pixel: Vec2, factor: F32) {
  fixed = @to_map(pixel)
  @zoom = clamp(@zoom * factor, 1, most_zoom)
  @pan(pixel - @to_window(fixed))
}

test "zooming keeps the place under the pointer, and zooming out shows the whole map again" {
  var lens = Lens {}
  before = lens.to_map(vec2(300, 150))
  lens.zoom_about(vec2(300, 150), 3)
  expect (lens.to_map(vec2(300, 150)) - before).length() < 0.01
  lens.pan(vec2(9999, 9999))
  expect lens.to_map(Vec2.zero()).length() < 0.01
  lens.zoom_about(vec2(10, 10), 0)
  expect lens == Lens {}
}

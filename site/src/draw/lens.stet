// Which part of the map is in view.
import shading { Camera2d, Vec2, vec2 }
import ../town/land

// `window` is the canvas's size in CSS pixels. At a zoom of 1, the whole map just fits.
pub data Lens { window: Vec2 = vec2(800, 400), center: Vec2 = land.size / 2, zoom: F32 = 1 }

// How many CSS pixels there are to each of the map's units.
pub fn Lens.scale(self) -> F32 {
  min(@window.x / land.size.x, @window.y / land.size.y) * @zoom
}

pub fn Lens.to_window(self, at: Vec2) -> Vec2 { (at - @center) * @scale() + @window / 2 }

pub fn Lens.to_map(self, at: Vec2) -> Vec2 { (at - @window / 2) / @scale() + @center }

pub fn Lens.camera(self) -> Camera2d {
  Camera2d { top_left: @to_map(Vec2.zero()), size: @window / @scale() }
}

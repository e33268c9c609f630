// The GPU, and what the two canvases have in common.
import browser
import gpu
import graphics
import shading { Vec2, vec2 }

// This is none until the browser has answered.
pub var has_gpu: Bool? = none

// A browser may take its GPU away, as after a long sleep, and then have none for a while.
task find_gpu {
  loop {
    @has_gpu = await gpu.start()
    if @has_gpu == true {
      await gpu.lost()
      @has_gpu = none
    }

    await sleep(2s)
  }
}

pub fn place_of(event: PointerEvent) -> Vec2 { vec2(F32(event.x), F32(event.y)) }

// Gives a canvas the right number of pixels, and returns its size in CSS pixels.
pub fn fit(canvas: HTMLCanvasElement) -> Vec2 {
  graphics.resize_to_display(canvas)
  vec2(F32(max(canvas.client_width, 1)), F32(max(canvas.client_height, 1)))
}

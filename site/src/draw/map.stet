// One frame of the map.
import browser
import gpu
import graphics as g
import ../town/world { World }
import ./buildings
import ./colors
import ./ground
import ./lens { Lens }
import ./pen { Pen }
import ./shapes { Shape }

// `time` is the world's time in seconds, with the part of a tick that has passed since its last.
pub fn figures(world: World, time: F32) -> List<Shape> {
  var pen = Pen()
  for id, business in world.network.businesses {
    if not business.is_open { continue }
    pen.place(business.at, scale: buildings.scale)
    buildings.draw(edit pen, business.kind, time + F32(id) * 7)
  }

  pen.shapes
}

pub fn draw(
  canvas: HTMLCanvasElement,
  lens: Lens,
  scenery: gpu.Buffer<Shape>,
  moving: [Shape],
  time: F32,
) {
  frame = g.Frame.new(canvas)
  camera = lens.camera()
  pixel_size = camera.size.y / F32(frame.height)
  frame.render_to_screen(colors.ink, (edit pass) => {
    pass.camera = camera
    pass.fill(pixel => ground.color_at(pixel.position_2d(), time, pixel_size))
    shapes.draw(edit pass, scenery, pixel_size)
    shapes.draw(edit pass, gpu.Buffer.of(moving), pixel_size)
  })
}

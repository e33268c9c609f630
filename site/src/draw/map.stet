// One frame of the map.
import browser
import gpu
import graphics as g
import ./bins
import ./buildings
import ./chase
import ./colors
import ./ground
import ./homes
import ./lens { Lens }
import ./pen { Pen }
import ./scene { Scene }
import ./shapes { Shape }
import ./targets { Mark }
import ./vans

pub fn figures(scene: Scene, marks: [Mark]) -> List<Shape> {
  var pen = Pen()
  recalls = scene.shown_recalls()
  for recall in recalls { chase.draw_stains(edit pen, scene, recall) }
  homes.draw(edit pen, scene)
  for id, business in scene.world.network.businesses {
    if not business.is_open { continue }
    pen.place(business.at, scale: buildings.scale)
    buildings.draw(edit pen, business.kind, scene.time + F32(id) * 7)
    if business.kind != :farm { bins.draw(edit pen, scene, id) }
  }

  for recall in recalls {
    chase.draw_signs(edit pen, scene, recall)
    chase.draw_pile(edit pen, scene, recall)
  }

  vans.draw_deliveries(edit pen, scene)
  vans.draw_returns(edit pen, scene)
  chase.draw_notices(edit pen, scene)

  for mark in marks { targets.draw(edit pen, scene, mark) }
  pen.shapes
}

pub fn draw(
  canvas: HTMLCanvasElement,
  lens: Lens,
  scenery: gpu.Buffer<Shape>,
  moving: [Shape],
  time: F32,
) {
  frame = g.Frame.new(canvas)
  camera = lens.camera()
  pixel_size = camera.size.y / F32(frame.height)
  frame.render_to_screen(colors.ink, (edit pass) => {
    pass.camera = camera
    pass.fill(pixel => ground.color_at(pixel.position_2d(), time, pixel_size))
    shapes.draw(edit pass, scenery, pixel_size)
    shapes.draw(edit pass, gpu.Buffer.of(moving), pixel_size)
  })
}

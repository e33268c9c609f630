// One frame of the map.
import browser
import gpu
import graphics as g
import ./bins
import ./buildings
import ./chase
import ./colors
import ./ground
import ./homes
import ./lens { Lens }
import ./limits
import ./pen { Pen }
import ./scene { Scene }
import ./shapes { Shape }
import ./targets { Mark }
import ./vans

pub fn figures(scene: Scene, marks: [Mark]) -> List<Shape> {
  var pen = Pen()
  recalls = scene.shown_recalls()
  for recall in recalls { chase.draw_stains(edit pen, scene, recall) }
  homes.draw(edit pen, scene)
  draw_businesses(edit pen, scene)
  for recall in recalls {
    chase.draw_signs(edit pen, scene, recall)
    chase.draw_heap(edit pen, scene, recall)
  }

  vans.draw_deliveries(edit pen, scene)
  vans.draw_returns(edit pen, scene)
  chase.draw_notices(edit pen, scene)

  for mark in marks { targets.draw(edit pen, scene, mark) }
  pen.shapes
}

// They're drawn from the top of the map down, so that the nearer of two stands in front.
fn draw_businesses(edit pen: Pen, scene: Scene) {
  businesses = scene.world.network.businesses
  for id in scene.world.network.open_ids().sorted_by(id => businesses[id].at.y.to_int_clamped()) {
    pen.place(businesses[id].at, scale: buildings.scale)
    buildings.draw(edit pen, businesses[id].kind, scene.time + F32(id) * 7)
    if businesses[id].has_bin() { bins.draw(edit pen, scene, id) }
  }
}

pub fn draw(
  canvas: HTMLCanvasElement,
  lens: Lens,
  scenery: gpu.Buffer<Shape>,
  moving: [Shape],
  time: F32,
  shows_limits: Bool = false,
) {
  frame = g.Frame.new(canvas)
  camera = lens.camera()
  pixel_size = camera.size.y / F32(frame.height)
  frame.render_to_screen(colors.ink, (edit pass) => {
    pass.camera = camera
    pass.fill(pixel => ground.color_at(pixel.position_2d(), time, pixel_size))
    shapes.draw(edit pass, scenery, pixel_size)
    if shows_limits { limits.draw(edit pass, camera, pixel_size) }
    shapes.draw(edit pass, gpu.Buffer.of(moving), pixel_size)
  })
}

// The map, with the businesses' names over it.
import browser
import gpu
import shading { vec2 }
import ../draw/lens { Lens }
import ../draw/map
import ../draw/scenery
import ./screen
import ./valley

var surface: HTMLCanvasElement? = none
var lens = Lens {}

task paint {
  run while screen.has_gpu == true and @surface is some(canvas)
  restart on valley.network

  fixed = gpu.Buffer.of(scenery.shapes(valley.network))
  loop {
    @lens.window = screen.fit(canvas)
    scene = valley.scene_of(valley.world)
    map.draw(canvas, @lens, fixed, map.figures(scene), scene.time)
    _ = await Window.next_frame()
  }
}

pub view MapView() {
  <div class="map">
    <canvas
      id="map"
      role="img"
      aria-label="A map of farms, mills, bakeries and shops, with vans on the roads between them"
      on.mount={@surface = element}
    ></canvas>
    <Names/>
    if screen.has_gpu == false {
      <p class="no-gpu">"This page needs a browser that has WebGPU."</p>
    }
  </div>
}

view Names() {
  for id, business in valley.network.businesses key id {
    if not business.is_open { continue }
    at = @lens.to_window(business.at + vec2(0, 3.4))
    <span class="name" style.left="{at.x}px" style.top="{at.y}px">{business.name}</span>
  }
}

// Pointing at the map and the chart, and looking at them, on a page from `open_with_pictures`. A
// test works out where things should be from its own copy of the page's world.
import shading { Vec2, vec2 }
import test_tabs { BoundingBox, BrowserTab, TestColor, css, wait }
import ../draw/bins
import ../draw/buildings
import ../draw/lens { Lens }
import ../draw/scene { Scene }
import ../draw/sheet { Sheet, Thread }
import ../draw/vans
import ../page/words
import ../town/clock
import ../town/goods { Delivery, DeliveryId }
import ../town/world { World }
import ./worlds { door_of }

pub fn scene_of(world: World) -> Scene { Scene { world, time: clock.seconds(world.now) } }

// Paints the frame that's to be looked at. Painting is slow in a test, so it's then off again.
pub fn draw_frame(tab: BrowserTab) {
  tab.set_gpu_drawing(true)
  wait(110ms)
  tab.set_gpu_drawing(false)
}

// The first delivery whose description ends with this, such as "to Elm Mill at 02:43".
pub fn delivery_named(world: World, ending: Str) -> DeliveryId {
  for id in 0..world.deliveries.all.size {
    if words.describe(world, id).ends_with(ending) { return id }
  }

  panic("there's no such delivery")
}

pub fn thread_named(tab: BrowserTab, world: World, ending: Str) -> Thread {
  sheet_of(tab, world).thread_of(world, delivery_named(world, ending)) else panic("it doesn't show")
}

pub fn halfway_van(world: World) -> Delivery {
  world.deliveries.under_way().first_where(it => 0.4 < scene_of(world).progress(it.trip) < 0.6)
    else panic("no van is halfway")
}

// Where a van's load is on the map.
pub fn load_of(world: World, van: Delivery) -> Vec2 {
  vans.place_of(scene_of(world), van) + vans.load_offset
}

pub fn size_of(tab: BrowserTab, canvas: Str) -> Vec2 {
  bounds = tab.bounding_box(css(canvas))
  vec2(F32(bounds.width), F32(bounds.height))
}

pub fn map_pixel(tab: BrowserTab, at: Vec2) -> Vec2 {
  Lens { window: size_of(tab, "#map") }.to_window(at)
}

pub fn sheet_of(tab: BrowserTab, world: World) -> Sheet {
  Sheet.of(world, size_of(tab, "#chart"), clock.seconds(world.now))
}

pub fn chart_hue(tab: BrowserTab, pixel: Vec2) -> Hue { hue_at(tab, "#chart", pixel) }

pub fn point(tab: BrowserTab, canvas: Str, pixel: Vec2) {
  tab.point_at(css(canvas), F64(pixel.x), F64(pixel.y))
  wait(200ms)
}

pub fn tap(tab: BrowserTab, canvas: Str, pixel: Vec2) { drag(tab, canvas, pixel, pixel) }

pub fn drag(tab: BrowserTab, canvas: Str, from: Vec2, to: Vec2) {
  point(tab, canvas, from)
  tab.pointer_down()
  point(tab, canvas, to)
  tab.pointer_up()
  wait(200ms)
}

pub type Hue = flour | amber | red | violet | teal | blue | green | gray | dark

pub fn hue_at(tab: BrowserTab, canvas: Str, pixel: Vec2) -> Hue {
  hue_of(tab.color_at(css(canvas), F64(pixel.x), F64(pixel.y)))
}

pub fn map_hue(tab: BrowserTab, at: Vec2) -> Hue { hue_at(tab, "#map", map_pixel(tab, at)) }

// The color of what's at the bottom of a business's bin.
pub fn bin_hue(tab: BrowserTab, business: Size) -> Hue {
  map_hue(tab, door_of(business) + bins.base * buildings.scale - vec2(0, 1))
}

fn hue_of(color: TestColor) -> Hue {
  (r, g, b) = (color.r, color.g, color.b)
  if r > 170 and r > b + 70 {
    return if g > b + 25 { :amber } else { :red }
  }

  if b > 170 and r > g + 15 and b > g + 40 { return :violet }
  if g > 170 and g > r + 50 and g > b { return :teal }
  if min(r, min(g, b)) > 165 { return :flour }
  if max(r, max(g, b)) < 50 { return :dark }
  if b > r + 55 and b > g + 20 { return :blue }
  if g > r + 25 and g > b - 10 { :green } else { :gray }
}

// Whether a box is all on the map, with nothing over it.
pub fn is_in_sight(tab: BrowserTab, box: BoundingBox) -> Bool {
  canvas = tab.bounding_box(css("#map"))
  canvas.x <= box.x
    and box.x + box.width <= canvas.x + canvas.width
    and canvas.y <= box.y
    and box.y + box.height <= canvas.y + canvas.height
    and not tab.bounding_boxes(css(".hint, .offer, .map button")).any(cover => cover.overlaps(box))
}

// Helpers for the tests that look at the page. They open it paused, so that it shows the very
// world that `opening_world` gives, and a test can work out from that where things should be.
import shading { Vec2, vec2 }
import test_tabs { BrowserTab, TestColor, becomes_true, css, open_blank_tab, role, wait }
import ./draw/lens { Lens }
import ./draw/scene { Scene }
import ./draw/sheet { Sheet, Thread }
import ./page/keeping
import ./page/words
import ./town/clock
import ./town/goods { DeliveryId }
import ./town/world { World }

pub fn scene_of(world: World) -> Scene { Scene { world, time: clock.seconds(world.now) } }

// A test's tabs share their storage, so each is made a first visit unless it `comes_back`.
pub fn open_paused(width: Int = 1280, height: Int = 720, comes_back: Bool = false) -> BrowserTab {
  tab = open_blank_tab()
  if not comes_back { tab.store(:local, keeping.storage_key, none) }
  tab.add_gpu()
  tab.set_reduced_motion(true)
  tab.resize(width, height)
  tab.set_frame_rate(10)
  tab.set_gpu_drawing(false)
  tab.visit("/")
  wait(200ms)
  tab
}

pub fn reload(tab: BrowserTab) {
  tab.set_gpu_drawing(false)
  tab.reload()
  wait(200ms)
}

// Drawing is slow in a test, so it's only on for the frame that's looked at.
pub fn draw_frame(tab: BrowserTab) {
  tab.set_gpu_drawing(true)
  wait(110ms)
}

// Lets the page run for a while, and the test's copy of its world with it.
pub fn play(tab: BrowserTab, edit world: World, seconds: Int, speed: Int = 1) {
  tab.set_gpu_drawing(false)
  tab.click("Play")
  wait(1s * seconds)
  tab.click("Pause")
  tick = tick_of(tab)
  expect (tick - world.now - seconds * speed * clock.second).abs() <= 4 * speed
  world.run_for(tick - world.now)
  expect tab.texts(role(:timer)) == [clock.time_of_day(world.now)]
}

pub fn play_to(tab: BrowserTab, edit world: World, time: Str) {
  tab.set_gpu_drawing(false)
  tab.click("Play")
  expect becomes_true(60s, () => tab.texts(role(:timer)) == [time])
  tab.click("Pause")
  world.run_for(tick_of(tab) - world.now)
}

pub fn tick_of(tab: BrowserTab) -> Int {
  (tab.attribute(role(:timer), "data-tick") else "").to_int() else panic("no tick shows")
}

// The first delivery whose description ends with this, such as "to Elm Mill at 02:43".
pub fn delivery_named(world: World, ending: Str) -> DeliveryId {
  for id in 0..world.deliveries.all.size {
    if words.describe(world, id).ends_with(ending) { return id }
  }

  panic("there's no such delivery")
}

pub fn thread_named(tab: BrowserTab, world: World, ending: Str) -> Thread {
  sheet_of(tab, world).thread_of(world, delivery_named(world, ending)) else panic("it doesn't show")
}

pub fn size_of(tab: BrowserTab, canvas: Str) -> Vec2 {
  bounds = tab.bounding_box(css(canvas))
  vec2(F32(bounds.width), F32(bounds.height))
}

pub fn map_pixel(tab: BrowserTab, at: Vec2) -> Vec2 {
  Lens { window: size_of(tab, "#map") }.to_window(at)
}

pub fn sheet_of(tab: BrowserTab, world: World) -> Sheet {
  Sheet.of(world, size_of(tab, "#chart"), clock.seconds(world.now))
}

pub fn chart_hue(tab: BrowserTab, pixel: Vec2) -> Hue { hue_at(tab, "#chart", pixel) }

pub fn point(tab: BrowserTab, canvas: Str, pixel: Vec2) {
  tab.point_at(css(canvas), F64(pixel.x), F64(pixel.y))
  wait(200ms)
}

pub fn tap(tab: BrowserTab, canvas: Str, pixel: Vec2) { drag(tab, canvas, pixel, pixel) }

pub fn drag(tab: BrowserTab, canvas: Str, from: Vec2, to: Vec2) {
  tab.set_gpu_drawing(false)
  point(tab, canvas, from)
  tab.pointer_down()
  point(tab, canvas, to)
  tab.pointer_up()
  wait(200ms)
}

pub type Hue = flour | amber | red | violet | teal | blue | green | gray | dark

pub fn hue_at(tab: BrowserTab, canvas: Str, pixel: Vec2) -> Hue {
  hue_of(tab.color_at(css(canvas), F64(pixel.x), F64(pixel.y)))
}

pub fn map_hue(tab: BrowserTab, at: Vec2) -> Hue { hue_at(tab, "#map", map_pixel(tab, at)) }

fn hue_of(color: TestColor) -> Hue {
  (r, g, b) = (color.r, color.g, color.b)
  if r > 170 and r > b + 70 {
    return if g > b + 25 { :amber } else { :red }
  }

  if b > 170 and r > g + 15 and b > g + 40 { return :violet }
  if g > 170 and g > r + 50 and g > b { return :teal }
  if min(r, min(g, b)) > 165 { return :flour }
  if max(r, max(g, b)) < 50 { return :dark }
  if b > r + 55 and b > g + 20 { return :blue }
  if g > r + 25 and g > b - 10 { :green } else { :gray }
}

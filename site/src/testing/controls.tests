// What a trainee does with the page's controls. Places on the map are in its own units.
import shading { Vec2, vec2 }
import test_tabs { BrowserTab, css, wait }
import ../draw/lens { Lens }
import ../town/bin { Routine }
import ../town/layouts { Layout }
import ./pictures { drag, map_pixel, size_of }

// ## Settings

pub const inspector_switch = "An inspector acts if you don't"
pub const rye_switch = "Show where the rye really is"
pub const bin_menu = "Which bins"
pub const bin_slider = "Deliveries between emptyings"

// Moves the slider, for whichever bins are chosen.
pub fn slide_to(tab: BrowserTab, routine: Routine) { tab.type(bin_slider, "{Int(routine)}") }

// Chooses a business or "all bins", and then moves the slider.
pub fn set_bins(tab: BrowserTab, which: Str, routine: Routine) {
  tab.type(bin_menu, which)
  slide_to(tab, routine)
}

pub fn empty_the_mills_often(tab: BrowserTab) {
  for mill in ["Dove Mill", "Elm Mill", "Fen Mill"] { set_bins(tab, mill, :every_2) }
}

// If the page asks first, its question is left open.
pub fn start_over_with(tab: BrowserTab, layout: Layout) {
  tab.click("Start over")
  tab.click(layout.title)
}

// ## The map, by pointer

pub fn tap_map(tab: BrowserTab, at: Vec2) { drag_map(tab, at, at) }

pub fn drag_map(tab: BrowserTab, from: Vec2, to: Vec2) {
  drag(tab, "#map", map_pixel(tab, from), map_pixel(tab, to))
}

// Takes up a tool, and taps or drags with it.
pub fn use_tool(tab: BrowserTab, tool: Str, at: Vec2, to: Vec2? = none) {
  tab.click(tool)
  drag_map(tab, at, to else at)
}

// Builds shops among the market towns until 28 businesses are open, and leaves `open_land` free.
pub fn fill_the_valley(tab: BrowserTab) {
  tab.click("Shop")
  for x in [F32(40), 153, 210] {
    for y in [F32(12), 32, 52, 72, 92] {
      if tab.count(css(".name")) < 28 { tap_map(tab, vec2(x, y)) }
    }
  }

  expect tab.count(css(".name")) == 28
}

pub const open_land = vec2(153, 110)

// ## The map, by keyboard

// Takes up a tool, and shows the cursor on the map.
pub fn take_tool(tab: BrowserTab, tool: Str) {
  tab.press_in(tool, "enter")
  tab.focus(css("#map"))
  expect tab.is_focused(css("#map"))
  tab.press("up")
}

// Where the cursor is, in the units of a map that's all in view.
fn cursor_of(tab: BrowserTab) -> Vec2 {
  (cursor, map) = (tab.bounding_box(css(".cursor")), tab.bounding_box(css("#map")))
  (x, y) = (cursor.x + cursor.width / 2.0 - map.x, cursor.y + cursor.height / 2.0 - map.y)
  Lens { window: size_of(tab, "#map") }.to_map(vec2(F32(x), F32(y)))
}

// An arrow moves the cursor by four of the map's units, and four times as far with Shift.
pub fn steer_to(tab: BrowserTab, place: Vec2) {
  gap = (place - cursor_of(tab)) / 4
  for (steps, forward, back) in [(gap.x, "right", "left"), (gap.y, "down", "up")] {
    (key, count) = (if steps > 0 { forward } else { back }, steps.abs().round().to_int_clamped())
    for _ in 0..count / 4 { tab.press("shift+{key}") }
    for _ in 0..count % 4 { tab.press(key) }
  }

  wait(200ms)
  expect (cursor_of(tab) - place).length() < 3
}

pub fn press_at(tab: BrowserTab, place: Vec2, key: Str) {
  steer_to(tab, place)
  tab.press(key)
}

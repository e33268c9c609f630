// A press that's meant for a button, or to close something, leaves what's under it alone.
import shading { vec2 }
import test_tabs { BrowserTab, css, wait }
import ../looking { drag, map_pixel, open_paused, opening_world, tap, thread_named }

with test_tabs

const key_popup = ".floating-panel .key"

fn open_colors(tab: BrowserTab) {
  tab.click("Colors")
  expect tab.is_visible(css(key_popup))
}

test "the click that closes Colors recalls nothing, and the next one does" {
  set_time_limit(480s)
  tab = open_paused()
  bead = thread_named(tab, opening_world(), "from Alder Farm to Elm Mill at 02:43").from
  open_colors(tab)
  tap(tab, "#chart", bead)
  expect not tab.is_visible(css(key_popup)) and tab.is_visible("No recall yet")
  tap(tab, "#chart", bead)
  expect tab.texts(css(".flagged strong")) == ["134.8 kg"]
}

test "the click that closes Colors removes and builds nothing, and the next one does" {
  set_time_limit(480s)
  tab = open_paused()
  elm_mill = opening_world().network.businesses[4].at
  for (tool, place, left) in [("Remove", elm_mill, 14), ("Shop", vec2(44, 42), 15)] {
    before = tab.texts(css(".name, .offer"))
    tab.click(tool)
    open_colors(tab)
    tap(tab, "#map", map_pixel(tab, place))
    expect not tab.is_visible(css(key_popup)) and tab.texts(css(".name, .offer")) == before
    tap(tab, "#map", map_pixel(tab, place))
    expect tab.count(css(".name")) == left and tab.is_visible("Undo")
  }
}

test "a double click on Back to now recalls nothing, and a later click there does" {
  set_time_limit(480s)
  tab = open_paused()
  drag(tab, "#chart", vec2(300, 100), vec2(550, 100))
  (button, chart) = (tab.bounding_box("Back to now"), tab.bounding_box(css("#chart")))
  under = vec2(F32(button.x + 30.0 - chart.x), F32(button.y + button.height - 3.0 - chart.y))
  tab.point_at("Back to now", 30.0, button.height - 3.0)
  for _ in 0..2 {
    tab.pointer_down()
    tab.pointer_up()
    wait(200ms)
  }

  expect not tab.is_visible("Back to now") and tab.is_visible("No recall yet")
  wait(500ms)
  tap(tab, "#chart", under)
  expect tab.texts(css(".delivery")) == ["25 kg from Alder Farm to Dove Mill at 02:51"]
}

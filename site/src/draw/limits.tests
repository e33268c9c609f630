import test_tabs { BrowserTab, css }
import ../page/tools { Tool }
import ../testing/controls { start_over_with, tap_map }
import ../testing/pictures { draw_frame, map_pixel, point, size_of, tap }
import ../testing/visits { open_with_pictures }
import ../testing/worlds { door_of, elm_mill }
import ../town/network { Network }

with test_tabs

// How bright the map is at each of these pixels, in a new frame.
fn light_at(tab: BrowserTab, pixels: [Vec2]) -> List<Int> {
  draw_frame(tab)
  colors = pixels.map(pixel => tab.color_at(css("#map"), F64(pixel.x), F64(pixel.y)))
  colors.map(color => color.r + color.g + color.b)
}

fn is_shaded(now: Int, plain: Int) -> Bool { now * 4 < plain * 3 }

test "a building tool shades the far left and not the middle, and a tap there says why" {
  set_time_limit(480s)
  tab = open_with_pictures()
  start_over_with(tab, :empty)
  middle = size_of(tab, "#map") / 2
  fields = [vec2(90, middle.y), middle]
  plain = light_at(tab, fields)
  for tool in [Tool.farm, :mill, :bakery, :road, :remove, :inspect, :shop] {
    tab.click(tool.title)
    now = light_at(tab, fields)
    if tool is :road | :remove | :inspect {
      expect now == plain
    } else {
      expect is_shaded(now[0], plain[0]) and now[1] == plain[1]
    }
  }

  tap(tab, "#map", fields[0])
  expect tab.is_visible("That's outside the valley.")
  tap_map(tab, vec2(land.river_x(60), 60))
  expect tab.is_visible("That's too near the river.") and tab.count(css(".name")) == 0
}

test "the shade begins just where building is refused, at each edge and on each bank" {
  set_time_limit(480s)
  tab = open_with_pictures()
  start_over_with(tab, :empty)
  var places = List<Vec2>()
  for side in [F32(-1), 1] {
    places.extend([vec2(10 + side, 60), vec2(214 + side, 60)])
    places.extend([vec2(150, 10 + side), vec2(150, 112 + side)])
    for y in [F32(20), 60, 100] {
      for bank in [F32(-10.3), 10.3] { places.push(vec2(land.river_x(y) + bank + side, y)) }
    }
  }

  pixels = places.map(at => map_pixel(tab, at))
  plain = light_at(tab, pixels)
  tab.click("Shop")
  for k, now in light_at(tab, pixels) {
    is_refused = Network().refusal_to_build(places[k]) is not none
    expect if is_refused { is_shaded(now, plain[k]) } else { now == plain[k] }
  }
}

test "the shade shows while a business is being moved, and not for a tap on one" {
  set_time_limit(480s)
  tab = open_with_pictures()
  (field, mill) = ([vec2(90, 180)], map_pixel(tab, door_of(elm_mill)))
  plain = light_at(tab, field)
  point(tab, "#map", mill)
  tab.pointer_down()
  expect light_at(tab, field) == plain
  point(tab, "#map", mill + vec2(0, 20))
  expect is_shaded(light_at(tab, field)[0], plain[0])
  tab.pointer_up()
  expect light_at(tab, field) == plain

  // A tap, and then the keyboard, whose first press shows the cursor where the pointer is.
  tap(tab, "#map", mill + vec2(0, 20))
  tab.press_in(css("#map"), "space")
  tab.press("space")
  expect is_shaded(light_at(tab, field)[0], plain[0])
  tab.press("space")
  expect light_at(tab, field) == plain
}

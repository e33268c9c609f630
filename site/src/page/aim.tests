// All that a pointer can do on the map and the chart, done by the keyboard alone.
import shading { vec2 }
import test_tabs { BrowserTab, css, wait }
import ../testing/controls { bin_menu, press_at, steer_to, take_tool }
import ../testing/pictures { draw_frame, halfway_van, load_of, map_hue, point }
import ../testing/readings { card, names }
import ../testing/visits { open_with_pictures }
import ../testing/worlds {
  along_road, barley_farm, crow_farm, door_of, dove_mill, elm_mill, fen_mill, opening_world,
  reported_sack,
}

with test_tabs

// ## The map

test "the keyboard builds a shop, joins it to a mill, and removes a road and a business" {
  set_time_limit(480s)
  tab = open_with_pictures()
  (mill, site) = (door_of(dove_mill), vec2(44, 42))
  take_tool(tab, "Shop")
  press_at(tab, site, "enter")
  expect names(tab).last() == "Pike Stores"

  for is_second_try in [false, true] {
    press_at(tab, site, "space")
    press_at(tab, mill, "space")
    expect tab.is_visible("There's already a road between those two.") == is_second_try
  }

  take_tool(tab, "Remove")
  press_at(tab, site, "enter")
  expect names(tab).last() == "Otter Stores"
  middle = along_road(crow_farm, fen_mill)
  press_at(tab, middle, "enter")
  draw_frame(tab)
  expect map_hue(tab, middle) == :green
}

test "the keyboard chooses a bin, recalls a van's load, and moves a business until it lets go" {
  set_time_limit(480s)
  (tab, world) = (open_with_pictures(), opening_world())
  mill = door_of(elm_mill)
  take_tool(tab, "Inspect")
  press_at(tab, mill, "enter")
  expect tab.value(bin_menu) == "{elm_mill}"

  van = halfway_van(world)
  steer_to(tab, load_of(world, van))
  offered = tab.texts(css(".pointed p"))
  tab.press("enter")
  expect offered.size == 1 and tab.texts(css(".delivery")) == offered

  name = css(".name", text: "Elm Mill")
  steer_to(tab, mill - vec2(0, 3))
  for ending in ["space", "escape", "tab"] {
    before = tab.bounding_box(name).y
    for key in ["space", "down", ending] { tab.press(key) }
    after = tab.bounding_box(name).y
    expect after > before + 8.0
    tab.press_in(css("#map"), "down")
    expect tab.bounding_box(name).y == after
    steer_to(tab, mill + vec2(0, 1))
  }
}

test "the cursor slides a zoomed map when it reaches the edge" {
  set_time_limit(480s)
  tab = open_with_pictures()
  for _ in 0..2 { tab.press_in("Zoom in", "enter") }
  farm = css(".name", text: "Barley Farm")
  expect tab.bounding_box(farm).x < 0.0
  take_tool(tab, "Inspect")
  for _ in 0..40 { tab.press("shift+left") }
  expect tab.bounding_box(farm).x > 0.0 and tab.bounding_box(css(".cursor")).x > -20.0
}

// ## The chart

fn press_all(tab: BrowserTab, keys: [Str]) {
  for key in keys { tab.press(key) }
  wait(300ms)
}

test "the keyboard previews a past sack in the chart, and recalls it" {
  set_time_limit(480s)
  (tab, world) = (open_with_pictures(), opening_world())
  sack = reported_sack(world)
  later = world.deliveries.all[sack + 1..].count(it => it.trip.road.from == barley_farm)

  // A pointer that's left on the chart doesn't take the preview back.
  point(tab, "#chart", vec2(600, 130))
  tab.focus(css("#chart"))
  press_all(tab, List.filled(15, "up") + ["down", "shift+right"] + List.filled(later, "left"))
  expect card(tab)[0] == "25 kg from Barley Farm to Elm Mill at 02:36"
  expect tab.texts(css(".pointed strong")) == ["Press Enter to recall it, and flag 182 kg"]
  expect tab.is_visible("No recall yet")

  press_all(tab, ["enter"])
  expect tab.texts(css(".delivery")) == [card(tab)[0]]
  press_all(tab, ["tab"])
  expect not tab.is_visible(css(".pointed"))
}

test "a narrow chart follows the keyboard back to the first sack, and forward to now" {
  set_time_limit(480s)
  tab = open_with_pictures(width: 390, height: 800)
  tab.focus(css("#chart"))
  press_all(tab, List.filled(15, "up") + List.filled(3, "shift+left"))
  expect card(tab)[0].starts_with("25 kg from Alder Farm") and card(tab)[0].ends_with("02:00")
  expect tab.texts(css(".time")).first() == "02:10" and tab.is_visible("Back to now")
  press_all(tab, List.filled(3, "shift+right"))
  expect tab.texts(css(".time")).last() == "02:50"

  press_all(tab, ["shift+left", "shift+left", "escape"])
  expect not tab.is_visible(css(".pointed")) and not tab.is_visible("Back to now")
}

// The map's smaller things, which are looked at in a large window.
import shading { Vec2, vec2 }
import test_tabs { BoundingBox, BrowserTab, css, wait }
import ../draw/bins
import ../draw/buildings
import ../draw/chase
import ../draw/homes
import ../testing/controls { rye_switch, start_over_with }
import ../testing/pictures { Hue, draw_frame, is_in_sight, map_hue, map_pixel, point, scene_of }
import ../testing/visits { open_with_pictures }
import ../testing/worlds {
  crow_farm, door_of, elm_mill, fen_mill, heron_bakery, juniper_bakery, opening_world,
}
import ../town/land
import ../town/layouts { Layout }
import ../town/world { World }
import ./tools { Tool }

with test_tabs

// `at` is in the building's own coordinates.
fn hue_by(tab: BrowserTab, world: World, business: Int, at: Vec2) -> Hue {
  map_hue(tab, world.network.businesses[business].at + at * buildings.scale)
}

test "customers, waiting deliveries, a bin's count and its broom all show" {
  set_time_limit(480s)
  (tab, world) = (open_with_pictures(width: 1800, height: 1100), opening_world())
  draw_frame(tab)
  scene = scene_of(world)
  walking = world.sales.filter(sale => 0.9 < scene.seconds_since(sale.at) < 1.4)
  expect not walking.is_empty()
  for sale in walking {
    expect map_hue(tab, homes.customer_at(scene, sale) + vec2(0.75, -1)) == :flour
  }

  (filling, waiting, swept) = (heron_bakery, fen_mill, juniper_bakery)
  expect world.bins[waiting].yard.size > 0 and world.bins[filling].yard.is_empty()
  expect hue_by(tab, world, waiting, vec2(-9.6, -1.9)) == :flour
  expect hue_by(tab, world, filling, vec2(-9.6, -1.9)) != :flour

  marks =
    List.filled_by(6, k => hue_by(tab, world, filling, bins.base - vec2(2.55, 0.55 + F32(k) * 1.1)))
  expect 0 < world.bins[filling].tipped < 6
  for k, mark in marks { expect (mark == :teal) == (k < world.bins[filling].tipped) }

  expect world.bins[swept].contents() is none
  across = List.filled_by(5, k => hue_by(tab, world, swept, bins.base + vec2(F32(k) / 2 - 1, -1.2)))
  expect across.has(:teal)
}

test "the rye can be hidden, and a road shows while it's being drawn" {
  set_time_limit(480s)
  (tab, world) = (open_with_pictures(), opening_world())
  (mill, in_bin) = (elm_mill, bins.base - vec2(0, 2))
  draw_frame(tab)
  expect hue_by(tab, world, mill, in_bin) == :violet

  tab.click(rye_switch)
  tab.click("Road")
  point(tab, "#map", map_pixel(tab, world.network.businesses[mill].at))
  tab.pointer_down()
  point(tab, "#map", map_pixel(tab, vec2(40, 108)))
  draw_frame(tab)
  expect hue_by(tab, world, mill, in_bin) == :flour and map_hue(tab, vec2(40, 108)) == :flour
}

test "the buttons zoom the map, and its names follow" {
  set_time_limit(480s)
  tab = open_with_pictures()
  names = css(".name")
  before = tab.bounding_boxes(names)
  tab.click("Zoom in")
  closer = tab.bounding_boxes(names)
  expect ((closer[1].y - closer[0].y) - 2.0 * (before[1].y - before[0].y)).abs() < 1.0
  tab.click("Show all")
  expect tab.bounding_boxes(names) == before
}

// ## What's in sight

// Where a rectangle of the map is on the page.
fn box_of(tab: BrowserTab, top_left: Vec2, bottom_right: Vec2) -> BoundingBox {
  (canvas, from) = (tab.bounding_box(css("#map")), map_pixel(tab, top_left))
  size = map_pixel(tab, bottom_right) - from
  BoundingBox {
    x: canvas.x + F64(from.x),
    y: canvas.y + F64(from.y),
    width: F64(size.x),
    height: F64(size.y),
  }
}

// The room that the largest heap takes.
fn heap_box(tab: BrowserTab, door: Vec2) -> BoundingBox {
  box_of(tab, door + chase.heap_offset - vec2(5, 8.2), door + chase.heap_offset + vec2(5, 0))
}

test "the names at the bottom of a phone's map are in sight" {
  set_time_limit(480s)
  tab = open_with_pictures(width: 390, height: 800)
  for name in ["Juniper Bakery", "Otter Stores"] {
    expect is_in_sight(tab, tab.bounding_box(css(".name", text: name)))
  }
}

test "the heap at Crow Farm is in sight" {
  set_time_limit(480s)
  tab = open_with_pictures()
  expect is_in_sight(tab, heap_box(tab, door_of(crow_farm)))
}

test "every business, name and heap of every network is in sight, whichever hint shows" {
  set_time_limit(480s)
  for (width, height) in [(1280, 720), (390, 800)] {
    tab = open_with_pictures(width, height)
    for layout in Layout.all {
      start_over_with(tab, layout)
      wait(200ms)
      for business in layout.network().businesses {
        expect is_in_sight(tab, tab.bounding_box(css(".name", text: business.name)))

        // From the yard and the top of a mill's sails, to the notice's sign and the door.
        expect is_in_sight(tab, box_of(tab, business.at - vec2(13, 15), business.at + vec2(12, 3)))
        if business.kind != :shop { expect is_in_sight(tab, heap_box(tab, business.at)) }
      }
    }

    // No hint moves the map or covers any of it, and that includes a heap as low as one can be.
    canvas = tab.bounding_box(css("#map"))
    lowest = vec2(150, land.size.y - 4)
    expect land.has_room_at(lowest) and not land.has_room_at(lowest + vec2(0, 0.1))
    for tool in Tool.all {
      tab.click(tool.title)
      expect tab.bounding_box(css("#map")) == canvas and is_in_sight(tab, canvas)
      expect is_in_sight(tab, heap_box(tab, lowest))
    }

    tab.close()
  }
}

import shading { vec2 }
import test_tabs { css, open_tab, wait }
import ./draw/bins
import ./draw/buildings
import ./draw/vans
import ./looking { scene_of, draw_frame, map_hue, open_paused, opening_world }
import ./town/land
import ./town/network { Road }

with test_tabs

test "the map shows fields, the river, roads and named buildings" {
  set_time_limit(120s)
  (tab, drawn) = (open_paused(), opening_world().network)
  draw_frame(tab)
  expect map_hue(tab, vec2(40, 108)) == :green
  expect map_hue(tab, vec2(land.river_x(6), 6)) == :blue
  expect map_hue(tab, drawn.course(Road { from: 2, to: 5 }).at(0.6)) == :gray

  (mill, shop) = (drawn.businesses[4].at, drawn.businesses[12].at)
  expect map_hue(tab, mill + vec2(0.4, -1.8)) == :flour
  expect map_hue(tab, shop + vec2(0.7, -2.1)) == :flour
  expect tab.texts(css(".name"))[3..6] == ["Dove Mill", "Elm Mill", "Fen Mill"]
}

test "the page draws again after losing its GPU" {
  set_time_limit(120s)
  tab = open_paused()
  tab.lose_gpu(missing_for: 3s)
  wait(2500ms)
  expect tab.is_visible("This page needs a browser that has WebGPU.")
  wait(3s)
  draw_frame(tab)
  expect map_hue(tab, vec2(land.river_x(6), 6)) == :blue
}

test "a browser with no GPU is told what it needs" {
  expect open_tab("/").is_visible("This page needs a browser that has WebGPU.")
}

test "vans and bins show white flour, and violet where there's plenty of rye" {
  set_time_limit(120s)
  (tab, world) = (open_paused(), opening_world())
  draw_frame(tab)
  scene = scene_of(world)
  mid_road = world.deliveries.under_way().filter(it => 0.3 < scene.progress(it.trip) < 0.7)
  wheat = mid_road.first_where(it => it.goods.rye == 0.0) else panic("no van has wheat")
  blend = mid_road.max_by(it => it.goods.rye) else panic("no van is out")
  expect map_hue(tab, vans.place_of(scene, wheat) + vans.load_offset) == :flour
  expect map_hue(tab, vans.place_of(scene, blend) + vans.load_offset) == :violet

  mill = world.bins[3..6].find_where(
    it => it.contents() is some(heap) and heap.rye == 0.0 and heap.grams > 40_000
  )
  floor = world.network.businesses[3 + (mill else panic("no mill has wheat"))].at
    + bins.base * buildings.scale
  expect map_hue(tab, floor - vec2(0, 2.4)) == :flour
  expect map_hue(tab, floor - vec2(-0.5, 7.2)) == :dark
}

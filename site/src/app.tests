import shading { vec2 }
import test_tabs { css, wait }
import ./draw/bins
import ./draw/buildings
import ./draw/chase
import ./draw/homes
import ./draw/vans
import ./page/tools { Tool }
import ./testing/controls { slide_to, start_over_with }
import ./testing/pictures { chart_hue, draw_frame, load_of, map_hue, scene_of, sheet_of }
import ./testing/readings { names, panel }
import ./testing/visits {
  is_recall_over, open_page, open_with_pictures, play_for, play_until, time_of,
}
import ./testing/worlds {
  along_road, barley_farm, crow_farm, door_of, dove_mill, elm_mill, fen_mill, heron_bakery,
  kiln_stores, moss_stores, opening_world, otter_stores, reported_sack,
}
import ./town/land
import ./town/network { Road }

with test_tabs

test "README.md's first recall comes out as shown" {
  set_time_limit(480s)
  tab = open_page(is_playing: true)
  wait(10s)
  tab.click("Pause")
  start_over_with(tab, :market_towns)
  expect time_of(tab) == "02:54"
  expect tab.has_text(css(".lab"), "25 kg from Barley Farm to Elm Mill at 02:36")
  tab.click("Recall that sack")
  expect tab.texts(css(".flagged")) == ["182.1 kg flagged, 7.3 times its weight"]

  play_until(tab, () => is_recall_over(tab))
  expect time_of(tab) == "03:20" and panel(tab)[0] == "Recall over: 9 businesses told"
  expect panel(tab)[1..] == ["306.7 kg", "0.0 kg", "0.0 kg", "280.4 kg", "26.3 kg", "0.0 kg"]

  slide_to(tab, :every_1)
  start_over_with(tab, :market_towns)
  tab.click("Recall that sack")
  play_until(tab, () => is_recall_over(tab))
  expect panel(tab)[1] == "25.3 kg"
}

test "the map shows fields, the river, roads and named buildings" {
  set_time_limit(480s)
  tab = open_with_pictures()
  draw_frame(tab)
  expect map_hue(tab, vec2(40, 108)) == :green
  expect map_hue(tab, vec2(land.river_x(6), 6)) == :blue
  expect map_hue(tab, along_road(crow_farm, fen_mill)) == :gray

  (mill, shop) = (door_of(elm_mill), door_of(moss_stores))
  expect map_hue(tab, mill + vec2(0.4, -1.8)) == :flour
  expect map_hue(tab, shop + vec2(0.7, -2.1)) == :flour
  expect names(tab)[3..6] == ["Dove Mill", "Elm Mill", "Fen Mill"]
}

test "the page draws again after losing its GPU" {
  set_time_limit(480s)
  tab = open_with_pictures()
  tab.lose_gpu(missing_for: 3s)
  wait(2500ms)
  expect tab.is_visible("This page needs a browser that has WebGPU.")
  wait(3s)
  draw_frame(tab)
  expect map_hue(tab, vec2(land.river_x(6), 6)) == :blue
}

test "a browser with no GPU is told what it needs" {
  expect open_page(is_playing: true).is_visible("This page needs a browser that has WebGPU.")
}

test "vans and bins show white flour, and violet where there's plenty of rye" {
  set_time_limit(480s)
  (tab, world) = (open_with_pictures(), opening_world())
  draw_frame(tab)
  scene = scene_of(world)
  mid_road = world.deliveries.under_way().filter(it => 0.3 < scene.progress(it.trip) < 0.7)
  wheat = mid_road.first_where(it => it.goods.rye == 0.0) else panic("no van has wheat")
  blend = mid_road.max_by(it => it.goods.rye) else panic("no van is out")
  expect map_hue(tab, load_of(world, wheat)) == :flour
  expect map_hue(tab, load_of(world, blend)) == :violet

  mill = world.bins[dove_mill..=fen_mill].find_where(
    it => it.contents() is some(heap) and heap.rye == 0.0 and heap.grams > 40_000
  )
  floor = world.network.businesses[dove_mill + (mill else panic("no mill has wheat"))].at
    + bins.base * buildings.scale
  expect map_hue(tab, floor - vec2(0, 2.4)) == :flour
  expect map_hue(tab, floor - vec2(-0.5, 7.2)) == :dark
}

test "notices fly down the stained roads, and amber vans bring the goods back" {
  set_time_limit(480s)
  tab = open_with_pictures()
  var world = opening_world()
  play_for(tab, edit world, 13)
  draw_frame(tab)
  (farm, mill, bakery, clean_mill) = (barley_farm, elm_mill, heron_bakery, fen_mill)
  expect world.notices.under_way().size == 3
  for letter in world.notices.under_way() {
    expect map_hue(tab, chase.place_of(scene_of(world), letter) + vec2(0, 0.7)) == :red
  }

  places = world.network.businesses.map(business => business.at)
  expect map_hue(tab, places[mill] + chase.sign_offset + vec2(0, 1.1)) == :red
  expect map_hue(tab, places[bakery] + chase.sign_offset + vec2(0, 1.1)) != :red
  expect map_hue(tab, places[bakery] + bins.base * buildings.scale - vec2(0, 3)) == :amber
  expect map_hue(tab, places[clean_mill] + bins.base * buildings.scale - vec2(0, 1)) == :flour
  expect map_hue(tab, world.network.course(Road { from: farm, to: mill }).at(0.5)) == :amber
  expect map_hue(tab, world.network.course(Road { from: crow_farm, to: clean_mill }).at(0.5))
    == :gray

  play_for(tab, edit world, 7)
  draw_frame(tab)
  scene = scene_of(world)
  going_back = world.returns.under_way().filter(leg => 0.25 < scene.progress(leg.trip) < 0.75)
  expect going_back.size == 2
  for leg in going_back {
    at = world.network.course(leg.trip.road).at(1 - scene.progress(leg.trip))
    expect map_hue(tab, at + vans.load_offset + vec2(0, 0.3)) == :amber
  }

  expect map_hue(tab, places[farm] + chase.heap_offset + vec2(-3.75, -1)) == :amber
  expect map_hue(tab, homes.place_of(scene, kiln_stores, 0) + vec2(-0.7, -1.4)) == :amber
  expect map_hue(tab, homes.place_of(scene, otter_stores, 0) + vec2(-0.7, -1.4)) != :amber
}

test "the clock stands still while paused, and runs three times as fast on fast forward" {
  tab = open_page(is_playing: true)
  tab.set_frame_rate(10)
  wait(2500ms)
  tab.click("Pause")
  wait(10s)
  expect time_of(tab) == "02:56"
  tab.click("Fast forward")
  tab.click("Play")
  wait(3100ms)
  expect time_of(tab) == "03:05"
}

test "the chart shows a sack's family tree, its notices and the emptying of bins" {
  set_time_limit(480s)
  tab = open_with_pictures()
  var world = opening_world()
  draw_frame(tab)
  sack = reported_sack(world)
  before = sheet_of(tab, world).thread_of(world, sack) else panic("the sack doesn't show")
  expect chart_hue(tab, before.from) == :violet
  expect tab.texts(css(".time")) == ["02:10", "02:20", "02:30", "02:40", "02:50"]
  expect tab.texts(css(".lane"))[2..5] == ["Crow Farm", "Dove Mill", "Elm Mill"]

  play_for(tab, edit world, 13)
  draw_frame(tab)
  page = sheet_of(tab, world)
  thread = page.thread_of(world, sack) else panic("the sack doesn't show")
  expect chart_hue(tab, thread.from) == :amber and chart_hue(tab, thread.at(0.3)) == :amber

  // The mill's band is amber from when the sack is tipped until the notice has come.
  expect chart_hue(tab, thread.to + vec2(20, 0)) == :amber
  expect chart_hue(tab, thread.to - vec2(100, 0)) == :gray
  expect chart_hue(tab, vec2(page.x(world.recalls[0].heard[elm_mill].at), thread.to.y)) == :red
  swept =
    world.bins[fen_mill].levels.last_where(level => level.is_swept) else panic("it wasn't swept")
  expect chart_hue(tab, vec2(page.x(swept.since) + 1.5, page.lanes[fen_mill])) == :teal
}

test "the controls fit a phone, a tablet and a desktop" {
  tab = open_page(is_playing: true)
  for width in [360, 770, 1275] {
    tab.resize(width, 760)
    expect not tab.overflows_horizontally(css("main, .bar, aside"))
    expect tab.bounding_box(css("#map")).height > 200.0
  }
}

test "the key to the colors can be read during a recall" {
  tab = open_page(is_playing: true)
  tab.click("Recall that sack")
  expect not tab.is_visible(css(".key"))
  tab.click("Colors")
  expect tab.texts(css(".key li"))[2] == "Emptying a bin ends the trail."
}

test "the key has a line for each color that means something, and says what blue is" {
  tab = open_page(is_playing: true)
  for color in ["suspect", "notice", "clean", "rye", "preview"] {
    expect tab.count(css(".key li:has(i.{color})")) == 1
  }

  expect tab.has_text(css(".key li:has(i.preview)"), "Pointing at a delivery turns blue")
}

test "a right click on any picture changes nothing, whichever tool is in hand" {
  set_time_limit(480s)
  tab = open_with_pictures()
  expect tab.count(css("canvas")) == 2
  for tool in Tool.all {
    tab.click(tool.title)
    for picture in ["#map", "#chart"] {
      before = tab.texts(css(".name, aside"))
      tab.right_click(css(picture))
      expect tab.texts(css(".name, aside")) == before and tab.count(css(".toast")) == 0
    }
  }
}

test "random presses never break the page" {
  set_time_limit(480s)
  tab = open_page(is_playing: true)
  tab.run_random_steps(40)
}

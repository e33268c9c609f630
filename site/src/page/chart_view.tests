import shading { vec2 }
import test_tabs { css, wait }
import ../draw/chase
import ../draw/sheet { left_margin }
import ../testing/controls { inspector_switch }
import ../testing/pictures {
  bin_hue, chart_hue, drag, draw_frame, map_hue, point, sheet_of, tap, thread_named,
}
import ../testing/readings { card, panel }
import ../testing/visits {
  catch_up, is_recall_over, open_with_pictures, play_for, play_until, time_of,
}
import ../testing/worlds { alder_farm, crow_farm, door_of, elm_mill, opening_world, reported_sack }
import ../town/clock { second }
import ../town/recalls

with test_tabs

test "pointing at a past delivery previews its recall, and a tap recalls it" {
  set_time_limit(480s)
  (tab, world) = (open_with_pictures(), opening_world())
  sack = reported_sack(world)
  thread = sheet_of(tab, world).thread_of(world, sack) else panic("the sack doesn't show")
  point(tab, "#chart", thread.from + vec2(3, -3))
  expect tab.texts(css(".pointed p")) == ["25 kg from Barley Farm to Elm Mill at 02:36"]
  var recalled = copy world
  id = recalls.begin(edit recalled, sack)
  expect 181_500 <= recalled.recalls[id].tally.total() < 182_500
  expect tab.texts(css(".pointed strong")) == ["Tap to recall it, and flag 182 kg"]
  draw_frame(tab)
  expect chart_hue(tab, thread.to + vec2(20, 0)) == :blue

  tap(tab, "#chart", thread.from)
  expect tab.texts(css(".pointed strong")) == ["Already recalled"]
  draw_frame(tab)
  expect chart_hue(tab, thread.to + vec2(20, 0)) == :amber
}

test "a delivery's card is all within the chart, wherever it's pointed at in any window" {
  set_time_limit(480s)
  (tab, world) = (open_with_pictures(), opening_world())
  for width in [360, 770, 1280] {
    tab.resize(width, 720)
    wait(200ms)
    (frame, shown) = (tab.bounding_box(css("#chart")), sheet_of(tab, world))
    places = shown.deliveries(world)
      .filter_map(id => shown.thread_of(world, id)?.at(0.5))
      .filter(at => left_margin < at.x < shown.right())
    expect places.size > 100
    for k in 0..places.size by places.size / 12 {
      point(tab, "#chart", places[k])
      card = tab.bounding_box(css(".pointed"))
      expect frame.x <= card.x and card.x + card.width <= frame.x + frame.width
      expect frame.y <= card.y and card.y + card.height <= frame.y + frame.height
    }
  }
}

test "a right click on a thread recalls nothing" {
  set_time_limit(480s)
  tab = open_with_pictures()
  tab.right_click(css("#chart"))
  expect tab.texts(css(".recall h2")) == ["No recall yet"]
  tab.click(css("#chart"))
  expect tab.texts(css(".recall h2")) == ["Recalling: 1 business told"]
}

test "dragging the chart goes back in time" {
  set_time_limit(480s)
  tab = open_with_pictures()
  expect tab.texts(css(".time")).last() == "02:50" and not tab.is_visible("Back to now")
  drag(tab, "#chart", vec2(300, 100), vec2(550, 100))
  expect tab.texts(css(".time")).last() == "02:30"
  tab.click("Back to now")
  point(tab, "#chart", vec2(20, 20))
  expect tab.texts(css(".time")).last() == "02:50"
}

test "the chart shows suspect sales, and goods on their way back" {
  set_time_limit(480s)
  tab = open_with_pictures()
  var world = opening_world()
  tab.click("Fast forward")
  play_for(tab, edit world, 7, speed: 3)
  draw_frame(tab)
  shown = sheet_of(tab, world)
  sale = world.sales.first_where(it => world.ledger.lineage.is_suspect(it.goods.lot))
    else panic("none was sold")
  expect chart_hue(tab, vec2(shown.x(sale.at), shown.lanes[sale.shop] + shown.lane_height * 0.48))
    == :amber

  // The line is dotted, so only some of its pixels are amber.
  trip = world.returns.all[0].trip
  back =
    shown.thread(trip.road.to, trip.sent, trip.road.from, trip.due) else panic("it doesn't show")
  expect 3
    < List
      .filled_by(30, k => back.at(0.35 + F32(k) / 100))
      .count(at => chart_hue(tab, at) == :amber)
    < 27
}

test "the wheel takes the chart back and forward, zooms the map, and recalls nothing" {
  set_time_limit(480s)
  tab = open_with_pictures()
  for (pixels, last_time, is_held) in [(-250.0, "02:30", true), (300.0, "02:50", false)] {
    tab.scroll_by(css("#chart"), 0.0, pixels)
    wait(200ms)
    expect tab.texts(css(".time")).last() == last_time and tab.is_visible("Back to now") == is_held
  }

  before = tab.bounding_boxes(css(".name"))
  tab.scroll_by(css("#map"), 0.0, -250.0)
  after = tab.bounding_boxes(css(".name"))
  expect after[crow_farm].y - after[alder_farm].y
    > before[crow_farm].y - before[alder_farm].y + 20.0
  expect tab.is_visible("No recall yet")
}

// ## Recalls of the trainee's own choosing

test "a mill's load is recalled to the mill, and leaves the mill's own flour alone" {
  set_time_limit(480s)
  tab = open_with_pictures()
  var world = opening_world()
  tab.click(inspector_switch)
  load = "15 kg from Elm Mill to Gorse Bakery at 02:47"
  on_thread = thread_named(tab, world, load).at(0.5)
  point(tab, "#chart", on_thread)
  expect card(tab) == [load, "Tap to recall it, and flag 47 kg"]

  tap(tab, "#chart", on_thread)
  play_until(tab, () => is_recall_over(tab))
  expect time_of(tab) == "03:14" and tab.is_visible("Recall that sack")
  expect panel(tab)[0] == "Recall over: 4 businesses told"
  expect panel(tab)[1..] == ["72.9 kg", "0.0 kg", "0.0 kg", "58.1 kg", "14.8 kg", "0.0 kg"]

  draw_frame(tab)
  heap = door_of(elm_mill) + chase.heap_offset
  for k in 0..5 {
    expect (map_hue(tab, heap + vec2(F32(k) * 1.875 - 3.75, -1)) == :amber) == (k < 3)
  }

  // The ring round the recalled load is amber, and lies on the band.
  catch_up(tab, edit world)
  (shown, ring) = (sheet_of(tab, world), thread_named(tab, world, load).from)
  for minute in 10..74 {
    on_band = vec2(shown.x(minute * second), shown.lanes[elm_mill])
    if (on_band - ring).length() > 10 { expect chart_hue(tab, on_band) != :amber }
  }

  expect bin_hue(tab, elm_mill) != :amber
}

test "the very first sack has nearly all been sold, and none of it comes back" {
  set_time_limit(480s)
  tab = open_with_pictures()
  tab.click(inspector_switch)
  sack = "25 kg from Alder Farm to Dove Mill at 02:00"
  tap(tab, "#chart", thread_named(tab, opening_world(), sack).from)
  expect tab.texts(css(".delivery")) == [sack]
  expect panel(tab)[1..] == ["359.3 kg", "55.5 kg", "0.0 kg", "0.0 kg", "298.7 kg", "5.1 kg"]

  play_until(tab, () => is_recall_over(tab))
  expect time_of(tab) == "03:06" and panel(tab)[0] == "Recall over: 7 businesses told"
  expect tab.texts(css(".flagged")) == ["378.0 kg flagged, 14.9 times its weight"]
  expect panel(tab)[2..] == ["0.0 kg", "0.0 kg", "0.0 kg", "372.3 kg", "5.7 kg"]
}

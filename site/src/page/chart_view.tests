import shading { vec2 }
import test_tabs { css, wait }
import ../draw/sheet { left_margin }
import ../testing/pictures { chart_hue, drag, draw_frame, point, sheet_of, tap }
import ../testing/visits { open_with_pictures, play_for }
import ../testing/worlds { opening_world, reported_sack }
import ../town/recalls

with test_tabs

test "pointing at a past delivery previews its recall, and a tap recalls it" {
  set_time_limit(480s)
  (tab, world) = (open_with_pictures(), opening_world())
  sack = reported_sack(world)
  thread = sheet_of(tab, world).thread_of(world, sack) else panic("the sack doesn't show")
  point(tab, "#chart", thread.from + vec2(3, -3))
  expect tab.texts(css(".pointed p")) == ["25 kg from Barley Farm to Elm Mill at 02:36"]
  var recalled = copy world
  id = recalls.begin(edit recalled, sack)
  expect 181_500 <= recalled.recalls[id].tally.total() < 182_500
  expect tab.texts(css(".pointed strong")) == ["Tap to recall it, and flag 182 kg"]
  draw_frame(tab)
  expect chart_hue(tab, thread.to + vec2(20, 0)) == :blue

  tap(tab, "#chart", thread.from)
  expect tab.texts(css(".pointed strong")) == ["Already recalled"]
  draw_frame(tab)
  expect chart_hue(tab, thread.to + vec2(20, 0)) == :amber
}

test "a delivery's card is all within the chart, wherever it's pointed at in any window" {
  set_time_limit(480s)
  (tab, world) = (open_with_pictures(), opening_world())
  for width in [360, 770, 1280] {
    tab.resize(width, 720)
    wait(200ms)
    (frame, shown) = (tab.bounding_box(css("#chart")), sheet_of(tab, world))
    places = shown.deliveries(world)
      .filter_map(id => shown.thread_of(world, id)?.at(0.5))
      .filter(at => left_margin < at.x < shown.right())
    expect places.size > 100
    for k in 0..places.size by places.size / 12 {
      point(tab, "#chart", places[k])
      card = tab.bounding_box(css(".pointed"))
      expect frame.x <= card.x and card.x + card.width <= frame.x + frame.width
      expect frame.y <= card.y and card.y + card.height <= frame.y + frame.height
    }
  }
}

test "a right click on a thread recalls nothing" {
  set_time_limit(480s)
  tab = open_with_pictures()
  tab.right_click(css("#chart"))
  expect tab.texts(css(".recall h2")) == ["No recall yet"]
  tab.click(css("#chart"))
  expect tab.texts(css(".recall h2")) == ["Recalling: 1 business told"]
}

test "dragging the chart goes back in time" {
  set_time_limit(480s)
  tab = open_with_pictures()
  expect tab.texts(css(".time")).last() == "02:50" and not tab.is_visible("Back to now")
  drag(tab, "#chart", vec2(300, 100), vec2(550, 100))
  expect tab.texts(css(".time")).last() == "02:30"
  tab.click("Back to now")
  point(tab, "#chart", vec2(20, 20))
  expect tab.texts(css(".time")).last() == "02:50"
}

test "the chart shows suspect sales, and goods on their way back" {
  set_time_limit(480s)
  tab = open_with_pictures()
  var world = opening_world()
  tab.click("Fast forward")
  play_for(tab, edit world, 7, speed: 3)
  draw_frame(tab)
  shown = sheet_of(tab, world)
  sale = world.sales.first_where(it => world.ledger.lineage.is_suspect(it.goods.lot))
    else panic("none was sold")
  expect chart_hue(tab, vec2(shown.x(sale.at), shown.lanes[sale.shop] + shown.lane_height * 0.48))
    == :amber

  // The line is dotted, so only some of its pixels are amber.
  trip = world.returns.all[0].trip
  back =
    shown.thread(trip.road.to, trip.sent, trip.road.from, trip.due) else panic("it doesn't show")
  expect 3
    < List
      .filled_by(30, k => back.at(0.35 + F32(k) / 100))
      .count(at => chart_hue(tab, at) == :amber)
    < 27
}

// What the card says of the delivery that's pointed at, and what turns blue with it.
import test_tabs { BrowserTab, css, wait }
import ../testing/pictures {
  bin_hue, chart_hue, delivery_named, draw_frame, load_of, map_pixel, point, sheet_of, tap,
  thread_named,
}
import ../testing/readings { card }
import ../testing/visits { catch_up, is_recall_over, open_with_pictures, play_until, time_of }
import ../testing/worlds { alder_farm, elm_mill, gorse_bakery, opening_world, reported_sack }
import ../town/world { World }
import ../town/recalls

with test_tabs

const alder_sack = "25 kg from Alder Farm to Elm Mill at 02:43"

fn recall_the_rye(tab: BrowserTab) -> World {
  tab.click("Recall that sack")
  var world = opening_world()
  _ = recalls.begin(edit world, reported_sack(world))
  world
}

test "a preview is blue over a running recall's amber, by pointer or by keys" {
  set_time_limit(480s)
  tab = open_with_pictures()
  world = recall_the_rye(tab)
  (thread, by_keys) = (thread_named(tab, world, alder_sack), each(false, true))
  if by_keys {
    sack = delivery_named(world, alder_sack)
    later = world.deliveries.all[sack + 1..].count(it => it.trip.road.from == alder_farm)
    tab.focus(css("#chart"))
    for key in List.filled(15, "up") + ["shift+right"] + List.filled(later, "left") {
      tab.press(key)
    }

    wait(200ms)
  } else {
    point(tab, "#chart", thread.from)
  }

  verb = if by_keys { "Press Enter" } else { "Tap" }
  expect card(tab) == [alder_sack, "{verb} to recall it, and flag 135 kg"]
  draw_frame(tab)
  expect bin_hue(tab, elm_mill) == :blue and bin_hue(tab, gorse_bakery) == :amber
  expect chart_hue(tab, thread.to - vec2(6, 0)) == :amber
  expect chart_hue(tab, thread.to + vec2(6, 0)) == :blue
  expect chart_hue(tab, vec2(sheet_of(tab, world).right() - 4, thread.to.y)) == :blue

  point(tab, "#chart", vec2(20, 20))
  draw_frame(tab)
  expect bin_hue(tab, elm_mill) == :amber
}

test "a preview is blue over a finished recall's amber, until its own delivery is recalled" {
  set_time_limit(480s)
  tab = open_with_pictures()
  var world = recall_the_rye(tab)
  play_until(tab, () => time_of(tab) == "03:22")
  catch_up(tab, edit world)
  expect is_recall_over(tab)
  thread = thread_named(tab, world, alder_sack)
  sent_back = sheet_of(tab, world).x(world.returns.all[0].trip.sent)
  stretch = [thread.to + vec2(6, 0), vec2(sent_back - 3, thread.to.y)]

  point(tab, "#chart", thread.from)
  expect card(tab) == [alder_sack, "Tap to recall it, and flag 234 kg"]
  draw_frame(tab)
  expect stretch.map(at => chart_hue(tab, at)) == [:blue, :blue]

  tap(tab, "#chart", thread.from)
  expect card(tab) == [alder_sack, "Already recalled"]
  draw_frame(tab)
  expect stretch.map(at => chart_hue(tab, at)) == [:amber, :amber]
}

test "a load of 8,450 g is 8.5 kg on its card and in the panel" {
  set_time_limit(480s)
  tab = open_with_pictures()
  var world = opening_world()
  tab.set_frame_rate(4)
  play_until(tab, () => time_of(tab) == "03:31", within: 60s)
  catch_up(tab, edit world)
  load = "from Gorse Bakery to Lark Stores at 03:29"
  van = world.deliveries.all[delivery_named(world, load)]
  expect van.goods.grams == 8_450
  at = map_pixel(tab, load_of(world, van))
  tab.set_frame_rate(10)
  point(tab, "#map", at)
  expect card(tab) == ["8.5 kg {load}", "Tap to recall it, and flag 8.5 kg"]
  tap(tab, "#map", at)
  expect tab.texts(css(".delivery, .flagged strong")) == ["8.5 kg {load}", "8.5 kg"]

  earlier = delivery_named(world, "from Gorse Bakery to Kiln Stores at 02:40")
  expect world.deliveries.all[earlier].goods.grams == 9_450
  expect words.describe(world, earlier).starts_with("9.5 kg ")
}

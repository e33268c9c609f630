import shading { vec2 }
import test_tabs { BrowserTab, css, wait }
import ../testing/controls {
  bin_menu, bin_slider, empty_the_mills_often, fill_the_valley, open_land, press_at, slide_to,
  start_over_with, take_tool, use_tool,
}
import ../testing/drills { rows_of, run_drill, toggle_row, watch_trial }
import ../testing/pictures { is_in_sight }
import ../testing/readings { balance_line, names, offered, panel, shown_setting, warnings }
import ../testing/visits { is_recall_over, open_with_pictures, play_until, reload, stored, time_of }
import ../testing/worlds {
  along_road, barley_farm, crow_farm, door_of, dove_mill, elm_mill, fen_mill, ivy_bakery,
  juniper_bakery, kiln_stores, nettle_stores, opening_world, otter_stores,
}
import ../town/network { Road }
import ../town/setup { Setup }
import ./keeping

with test_tabs

test "a mill that's put back has its roads and flour, and the recall ends as with no removal" {
  set_time_limit(480s)
  tab = open_with_pictures()
  expect offered(tab) is none
  use_tool(tab, "Remove", door_of(elm_mill))
  expect offered(tab) == "Removed Elm Mill" and stored(tab).roads.size == 16
  tab.click("Undo")
  expect offered(tab) is none and names(tab)[elm_mill] == "Elm Mill"
  expect stored(tab) == Setup.of(opening_world(), keeping.first_routine)
  expect balance_line(tab, "In bins and vans") == 857_596

  tab.click("Recall that sack")
  play_until(tab, () => is_recall_over(tab))
  expect panel(tab) == [
    "Recall over: 9 businesses told",
    "306.7 kg",
    "0.0 kg",
    "0.0 kg",
    "280.4 kg",
    "26.3 kg",
    "0.0 kg",
  ]
}

test "a mill comes back with its bin's setting, and a reload and a drill find it as it was" {
  set_time_limit(480s)
  tab = open_with_pictures()
  empty_the_mills_often(tab)
  use_tool(tab, "Remove", door_of(dove_mill))
  tab.press("ctrl+z")
  tab.type(bin_menu, "Dove Mill")
  expect shown_setting(tab) == "every 2 deliveries"

  reload(tab)
  expect names(tab).size == 15 and stored(tab).roads.size == 21
  run_drill(tab, after: "18 minutes")
  expect rows_of(tab, 1)[0] == "as set your setting 30 99.0 kg 229.7 kg 8.6 kg 1,006.9 kg"
}

// When a sack lately left by this road, as the keyboard finds it in the chart.
fn time_of_sack(tab: BrowserTab, farm: Str, mill: Str) -> Text {
  tab.focus(css("#chart"))
  for (key, wanted) in [("up", "from {farm}"), ("left", "from {farm} to {mill}")] {
    for _ in 0..15 {
      if not tab.texts(css(".pointed p")).join("").contains(wanted) { tab.press(key) }
    }
  }

  described = tab.texts(css(".pointed p"))[0]
  described.strip_prefix("25 kg from {farm} to {mill} at ") else panic("none was found")
}

test "a road comes back ten minutes later, the clock doesn't, and sacks go down it again" {
  set_time_limit(480s)
  (tab, road) = (open_with_pictures(), Road { from: barley_farm, to: elm_mill })
  use_tool(tab, "Remove", along_road(barley_farm, elm_mill, progress: 0.5))
  expect offered(tab) == "Removed the road from Barley Farm to Elm Mill"
  play_until(tab, () => time_of(tab) == "03:04")
  expect not stored(tab).roads.has(road)
  tab.click("Undo")
  expect stored(tab).roads == opening_world().network.roads
  expect time_of(tab) == "03:04"
  play_until(tab, () => time_of(tab) == "03:14")
  expect time_of_sack(tab, "Barley Farm", "Elm Mill") >= "03:04"
}

test "a farm comes back and sends sacks, and what was done meanwhile stays done" {
  set_time_limit(480s)
  tab = open_with_pictures()
  use_tool(tab, "Remove", door_of(crow_farm))
  play_until(tab, () => time_of(tab) == "03:00")
  tab.click("Phone")
  use_tool(tab, "Inspect", door_of(otter_stores), to: door_of(otter_stores) - vec2(8, 0))
  moved = tab.bounding_box(css(".name", text: "Otter Stores"))
  tab.click("Undo")

  expect names(tab)[crow_farm] == "Crow Farm"
    and stored(tab).roads.has(Road { from: crow_farm, to: fen_mill })
  expect tab.attribute("Phone", "aria-pressed") == "true" and stored(tab).post == :phone
  expect tab.bounding_box(css(".name", text: "Otter Stores")) == moved
  expect (stored(tab).sites[otter_stores].at - vec2(171, 106)).length() < 0.5
    and stored(tab).is_drawn
  play_until(tab, () => time_of(tab) == "03:10")
  expect time_of_sack(tab, "Crow Farm", "Fen Mill") >= "03:00"
}

test "only the latest removal can be undone, and only once" {
  set_time_limit(480s)
  tab = open_with_pictures()
  use_tool(tab, "Remove", door_of(kiln_stores))
  use_tool(tab, "Remove", door_of(otter_stores))
  expect offered(tab) == "Removed Otter Stores"
  for _ in 0..2 { tab.press("ctrl+z") }
  expect names(tab).has("Otter Stores") and not names(tab).has("Kiln Stores")
  expect offered(tab) is none and stored(tab).is_drawn
}

test "the offer lapses after 20 minutes, and the flour is then swept out" {
  set_time_limit(480s)
  tab = open_with_pictures()
  use_tool(tab, "Remove", door_of(fen_mill))
  tab.click("Recall that sack")
  wait(25s)
  play_until(tab, () => time_of(tab) == "03:13")
  expect offered(tab) == "Removed Fen Mill"
  swept = balance_line(tab, "Swept out")

  play_until(tab, () => time_of(tab) == "03:15")
  tab.press("ctrl+z")
  expect offered(tab) is none and not names(tab).has("Fen Mill")
  expect balance_line(tab, "Swept out") - swept >= 93_000
  play_until(tab, () => is_recall_over(tab))
  expect panel(tab)[1..] == ["310.6 kg", "0.0 kg", "0.0 kg", "279.7 kg", "30.2 kg", "0.7 kg"]
}

test "a reload ends the offer, and so does starting over" {
  set_time_limit(480s)
  tab = open_with_pictures()
  use_tool(tab, "Remove", door_of(elm_mill))
  reload(tab)
  tab.press("ctrl+z")
  expect names(tab).size == 14 and offered(tab) is none

  use_tool(tab, "Remove", door_of(dove_mill))
  expect offered(tab) == "Removed Dove Mill"
  start_over_with(tab, :one_big_mill)
  tab.click("Replace it")
  (ready_made, kept) = (names(tab), stored(tab))
  tab.press("ctrl+z")
  expect offered(tab) is none and ready_made.size == 12
  expect names(tab) == ready_made and stored(tab) == kept
}

// ## The keyboard, and what's in sight

test "on a phone, the keyboard alone removes a bakery and undoes that, with everything in sight" {
  set_time_limit(480s)
  tab = open_with_pictures(width: 390, height: 800)
  take_tool(tab, "Remove")
  press_at(tab, door_of(ivy_bakery), "enter")
  expect offered(tab) == "Removed Ivy Bakery"
  tab.press("tab")
  expect tab.is_focused("Undo")

  labels = tab.bounding_boxes(css(".name"))
  expect labels.size == 14 and labels.all(box => is_in_sight(tab, box))
  for box in tab.bounding_boxes(css("#map, .offer")) {
    expect box.x >= 0.0 and box.x + box.width <= 390.0
    expect box.y >= 0.0 and box.y + box.height <= 800.0
  }

  tab.press("enter")
  expect names(tab).size == 15 and offered(tab) is none and tab.is_focused(css("#map"))
}

test "the offer neither moves the map nor covers it, at any width and beside any hint" {
  set_time_limit(480s)
  tab = open_with_pictures()
  long_named = along_road(juniper_bakery, nettle_stores)
  for width in [390, 770, 1130, 1160, 1280] {
    tab.resize(width, 800)
    wait(200ms)
    canvas = tab.bounding_box(css("#map"))
    use_tool(tab, "Remove", long_named)
    expect offered(tab) == "Removed the road from Juniper Bakery to Nettle Stores"
    expect tab.is_visible(css(".hint")) == (width > 1130)
    for tool in ["Inspect", "Remove"] {
      tab.click(tool)
      expect tab.bounding_box(css("#map")) == canvas and is_in_sight(tab, canvas)
      expect not tab.overflows_horizontally(css("main, .strip, .offer"))
    }

    tab.click("Undo")
    expect tab.is_visible(css(".hint"))
  }
}

test "Ctrl+Z and Cmd+Z work wherever the focus is, and no other Z does" {
  set_time_limit(480s)
  tab = open_with_pictures()
  for k, place in [css("#map"), css("#chart"), bin_menu, bin_slider] {
    use_tool(tab, "Remove", door_of(elm_mill))
    for key in ["z", "ctrl+shift+z", "alt+z"] { tab.press_in(place, key) }
    expect names(tab).size == 14
    tab.press_in(place, if k % 2 == 0 { "ctrl+z" } else { "meta+z" })
    expect names(tab).size == 15
  }
}

// ## With what else is done

test "Undo says when the place has been taken, and works once it's clear" {
  set_time_limit(480s)
  tab = open_with_pictures()
  use_tool(tab, "Remove", door_of(elm_mill))
  use_tool(tab, "Mill", door_of(elm_mill))
  kept = stored(tab)
  tab.click("Undo")
  tab.press("ctrl+z")
  expect warnings(tab).size == 1
  expect tab.is_visible(
    "Another business is too near its place. Move that one away, and then undo."
  )
  expect offered(tab) == "Removed Elm Mill" and stored(tab) == kept

  use_tool(tab, "Inspect", door_of(elm_mill), to: vec2(44, 42))
  tab.click("Undo")
  reload(tab)
  expect names(tab).has("Elm Mill") and names(tab).has("Pike Mill")
}

test "Undo says when the valley has been filled again" {
  set_time_limit(480s)
  tab = open_with_pictures()
  fill_the_valley(tab)
  use_tool(tab, "Remove", door_of(elm_mill))
  use_tool(tab, "Shop", open_land)
  tab.click("Undo")
  expect tab.is_visible("The valley has as many businesses as it can hold.")
  expect names(tab).size == 28 and offered(tab) == "Removed Elm Mill"
}

test "a setting that was made for all bins meanwhile holds for the one that comes back" {
  set_time_limit(480s)
  tab = open_with_pictures()
  use_tool(tab, "Remove", door_of(elm_mill))
  slide_to(tab, :topped_up)
  tab.click("Undo")
  expect names(tab).size == 15 and shown_setting(tab) == "never"
}

test "Start over doesn't ask about a removal that was undone, but does about what came before" {
  set_time_limit(480s)
  tab = open_with_pictures()
  for is_built_on in [true, false] {
    if is_built_on { use_tool(tab, "Shop", vec2(44, 42)) }
    use_tool(tab, "Remove", door_of(elm_mill))
    tab.click("Undo")
    start_over_with(tab, :market_towns)
    expect tab.is_visible("Replace it") == is_built_on
    if is_built_on { tab.click("Replace it") }
  }
}

test "the offer waits with the valley while a trial is watched" {
  set_time_limit(480s)
  tab = open_with_pictures()
  use_tool(tab, "Remove", door_of(elm_mill))
  kept = stored(tab)
  run_drill(tab)
  tab.press("ctrl+z")
  toggle_row(tab, 1, "never")
  watch_trial(tab, 30)
  tab.press("ctrl+z")
  expect offered(tab) is none and stored(tab) == kept

  tab.click("Back to my valley")
  expect offered(tab) == "Removed Elm Mill"
  tab.press("ctrl+z")
  expect names(tab).size == 15 and stored(tab).roads.size == 21
}

test "with nothing on offer, the keys don't take the place of another tab's work" {
  set_time_limit(480s)
  (first, second) = (open_with_pictures(), open_with_pictures())
  use_tool(second, "Remove", door_of(elm_mill))
  first.press("ctrl+z")
  expect stored(first).sites.size == 14 and offered(first) is none
}

import shading { vec2 }
import test_tabs { BrowserTab, css, wait }
import ../testing/controls {
  bin_menu, drag_map, inspector_switch, rye_switch, set_bins, slide_to, start_over_with, use_tool,
}
import ../testing/pictures { drag, map_pixel, point, tap }
import ../testing/readings { names, recall_cells, shown_setting }
import ../testing/visits { is_recall_over, open_page, open_with_pictures, play_until, reload }
import ../testing/worlds {
  alder_farm, along_road, crow_farm, door_of, elm_mill, fen_mill, gorse_bakery,
}

with test_tabs

test "starting over forgets the recall and the chosen bin, and keeps the settings" {
  tab = open_page(is_playing: true)
  tab.click("Recall that sack")
  slide_to(tab, :every_2)
  tab.type(bin_menu, "Otter Stores")
  start_over_with(tab, :one_big_mill)
  expect tab.count(css(".name")) == 12 and tab.is_visible("No recall yet")
  expect tab.value(bin_menu) == "" and shown_setting(tab) == "every 2 deliveries"
}

test "starting over keeps the notices' way and both switches, but not one bin's own setting" {
  set_time_limit(480s)
  tab = open_page()
  for control in ["Phone", inspector_switch, rye_switch] { tab.click(control) }
  set_bins(tab, "Elm Mill", :topped_up)
  expect not asks_before(tab, :three_chains) and names(tab).size == 12
  expect tab.attribute("Phone", "aria-pressed") == "true"
  expect not tab.is_checked(inspector_switch) and not tab.is_checked(rye_switch)
  expect tab.value(bin_menu) == "" and shown_setting(tab) == "every 6 deliveries"

  tab.click("Recall that sack")
  play_until(tab, () => is_recall_over(tab))
  expect recall_cells(tab)[1..6]
    == ["every 6 deliveries (not tipped)", "Phone", "2", "24.8 kg", "24.8 kg"]
}

test "a chain that's drawn on empty land sells bread" {
  set_time_limit(480s)
  tab = open_with_pictures(width: 900, height: 560)
  start_over_with(tab, :empty)
  expect tab.count(css(".name")) == 0
  sites = [vec2(110, 50), vec2(135, 50), vec2(160, 50), vec2(185, 50)].map(at => map_pixel(tab, at))
  for k, tool in ["Farm", "Mill", "Bakery", "Shop"] {
    tab.click(tool)
    tap(tab, "#map", sites[k])
    if k > 0 { drag(tab, "#map", sites[k], sites[k - 1]) }
  }

  expect names(tab) == ["Alder Farm", "Barley Mill", "Crow Bakery", "Dove Stores"]
  expect tab.texts(css(".balance dl div"))[1] == "Sold 0 g"
  tab.set_frame_rate(4)
  tab.click("Fast forward")
  tab.click("Play")
  wait(6s)
  expect tab.texts(css(".balance dl div"))[1] != "Sold 0 g"
}

test "with no bins, the setting is what a new bin would get" {
  set_time_limit(480s)
  tab = open_with_pictures()
  start_over_with(tab, :empty)
  expect shown_setting(tab) == "every 6 deliveries"
  slide_to(tab, :topped_up)
  expect shown_setting(tab) == "never"

  (farm, mill) = (map_pixel(tab, vec2(110, 50)), map_pixel(tab, vec2(135, 50)))
  for (tool, site) in [("Farm", farm), ("Mill", mill)] {
    tab.click(tool)
    tap(tab, "#map", site)
    expect shown_setting(tab) == "never"
  }

  // A removed mill's own setting goes with it.
  set_bins(tab, "Barley Mill", :every_1)
  tab.type(bin_menu, "all bins")
  expect shown_setting(tab) == "every delivery"
  tab.click("Remove")
  tap(tab, "#map", mill)
  expect shown_setting(tab) == "never"
}

test "Inspect's hint says how to begin just while no business is open" {
  set_time_limit(480s)
  tab = open_with_pictures()
  (hint, site) = (css(".hint"), map_pixel(tab, vec2(110, 50)))
  how_to_begin =
    "To begin, choose Farm, Mill, Bakery or Shop above, and tap open land to build one."
  start_over_with(tab, :empty)
  expect tab.texts(hint) == [how_to_begin]

  tab.click("Farm")
  expect tab.has_text(hint, "Tap open land to build a farm")
  tap(tab, "#map", site)
  tab.click("Inspect")
  expect tab.has_text(hint, "Tap a van")

  tab.click("Remove")
  tap(tab, "#map", site)
  tab.click("Inspect")
  expect tab.texts(hint) == [how_to_begin]
}

// The keyboard works the menu, so that the pointer can be busy on the map.
fn start_over_on_empty_land_by_keys(tab: BrowserTab, is_asked: Bool = false) {
  tab.press_in("Start over", "enter")
  tab.press_in("Empty land", "enter")
  if is_asked { tab.press_in("Replace it", "enter") }
  wait(200ms)
  expect tab.count(css(".name")) == 0
}

test "starting over forgets the pointed delivery and the chart's time" {
  set_time_limit(480s)
  tab = open_with_pictures()
  drag(tab, "#chart", vec2(300, 100), vec2(400, 100))
  point(tab, "#chart", vec2(600, 40))
  expect tab.is_visible(css(".pointed")) and tab.is_visible("Back to now")
  start_over_on_empty_land_by_keys(tab)
  expect not tab.is_visible(css(".pointed")) and not tab.is_visible("Back to now")
}

test "starting over lets go of a business that's being dragged" {
  set_time_limit(480s)
  tab = open_with_pictures()
  tool = each("Inspect", "Road")
  tab.click(tool)
  door = door_of(elm_mill)
  point(tab, "#map", map_pixel(tab, door))
  tab.pointer_down()
  point(tab, "#map", map_pixel(tab, door + vec2(0, 8)))
  start_over_on_empty_land_by_keys(tab, is_asked: tool == "Inspect")
  point(tab, "#map", map_pixel(tab, door + vec2(0, 12)))
  tab.pointer_up()

  use_tool(tab, "Mill", door)
  expect names(tab) == ["Alder Mill"]
}

// ## Asking first

const question = "The drawn network and the table of recalls will be lost."

// Chooses a network, and returns whether the page asks.
fn asks_before(tab: BrowserTab, layout: Layout) -> Bool {
  start_over_with(tab, layout)
  tab.is_visible(question)
}

test "a moved mill is asked about after a reload, and is lost only by agreeing" {
  set_time_limit(480s)
  tab = open_with_pictures()
  market_towns = tab.bounding_boxes(css(".name"))
  expect not asks_before(tab, :one_big_mill)
  ready_made = tab.bounding_boxes(css(".name"))
  drag_map(tab, vec2(58, 40), vec2(50, 20))
  moved = tab.bounding_boxes(css(".name"))
  expect moved.size == 12 and moved != ready_made

  for way_out in ["escape", "Keep it"] {
    reload(tab)
    tab.click("Recall that sack")
    expect asks_before(tab, :market_towns)
    if way_out == "escape" { tab.press(way_out) } else { tab.click(way_out) }
    expect not tab.is_visible(question) and tab.is_focused("Start over")
    expect tab.bounding_boxes(css(".name")) == moved
      and tab.has_text(css(".recall h2"), "Recalling")
  }

  reload(tab)
  expect tab.bounding_boxes(css(".name")) == moved and asks_before(tab, :market_towns)
  tab.click("Replace it")
  expect tab.bounding_boxes(css(".name")) == market_towns
  reload(tab)
  expect tab.bounding_boxes(css(".name")) == market_towns and tab.count(css(".toast")) == 0
  expect not asks_before(tab, :empty) and tab.count(css(".name")) == 0
}

test "it asks after each kind of drawing, and not after a refusal, a tap or a setting" {
  set_time_limit(480s)
  tab = open_with_pictures()
  (farm, mill, bakery) = (door_of(alder_farm), door_of(fen_mill), door_of(gorse_bakery))
  (field, river, road) = (vec2(44, 42), vec2(92, 42), along_road(crow_farm, fen_mill))
  for (tool, from, to, is_change) in [
    ("Shop", field, field, true),
    ("Shop", river, river, false),
    ("Inspect", mill, field, true),
    ("Inspect", mill, river, false),
    ("Inspect", mill, mill, false),
    ("Road", farm, mill, true),
    ("Road", farm, bakery, false),
    ("Remove", road, road, true),
    ("Remove", mill, mill, true),
    ("Remove", field, field, false),
  ] {
    tab.click(tool)
    drag_map(tab, from, to)
    expect asks_before(tab, :market_towns) == is_change
    if is_change { tab.click("Replace it") }
  }

  tab.click("Phone")
  slide_to(tab, :every_1)
  tab.click("Recall that sack")
  reload(tab)
  expect not asks_before(tab, :market_towns)
}

test "a shop that was built and removed leaves no message, but is still asked about" {
  set_time_limit(480s)
  tab = open_with_pictures()
  for tool in ["Shop", "Remove"] { use_tool(tab, tool, vec2(44, 42)) }

  reload(tab)
  expect tab.count(css(".toast")) == 0 and asks_before(tab, :empty)
}

test "what Start over starts is kept, even in a tab that already had it" {
  (first, second) = (open_page(is_playing: true), open_page(is_playing: true))
  expect not asks_before(second, :three_chains)
  expect not asks_before(first, :market_towns)
  expect second.count(css(".name")) == 12 and open_page(kept: :as_left).count(css(".name")) == 15
}

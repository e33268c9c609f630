import shading { vec2 }
import test_tabs { BrowserTab, css, wait }
import ../testing/pictures { drag, map_pixel, point, tap }
import ../testing/visits { open_page, open_with_pictures, reload }
import ../testing/worlds { opening_world }
import ../town/network { Road }

with test_tabs

test "starting over forgets the recall and the chosen bin, and keeps the settings" {
  tab = open_page(is_playing: true)
  tab.click("Recall that sack")
  tab.type("Deliveries between emptyings", "1")
  tab.type("Which bins", "Otter Stores")
  tab.click("Start over")
  tab.click("One blending mill")
  expect tab.count(css(".name")) == 12 and tab.is_visible("No recall yet")
  expect tab.value("Which bins") == "" and tab.texts(css("output")) == ["every 2 deliveries"]
}

test "a chain that's drawn on empty land sells bread" {
  set_time_limit(480s)
  tab = open_with_pictures(width: 900, height: 560)
  tab.click("Start over")
  tab.click("Empty land")
  expect tab.count(css(".name")) == 0
  sites = [vec2(110, 50), vec2(135, 50), vec2(160, 50), vec2(185, 50)].map(at => map_pixel(tab, at))
  for k, tool in ["Farm", "Mill", "Bakery", "Shop"] {
    tab.click(tool)
    tap(tab, "#map", sites[k])
    if k > 0 { drag(tab, "#map", sites[k], sites[k - 1]) }
  }

  expect tab.texts(css(".name")) == ["Alder Farm", "Barley Mill", "Crow Bakery", "Dove Stores"]
  expect tab.texts(css(".balance dl div"))[1] == "Sold 0 g"
  tab.set_frame_rate(4)
  tab.click("Fast forward")
  tab.click("Play")
  wait(6s)
  expect tab.texts(css(".balance dl div"))[1] != "Sold 0 g"
}

test "with no bins, the setting is what a new bin would get" {
  set_time_limit(480s)
  tab = open_with_pictures()
  tab.click("Start over")
  tab.click("Empty land")
  expect tab.texts(css("output")) == ["every 6 deliveries"]
  tab.type("Deliveries between emptyings", "7")
  expect tab.texts(css("output")) == ["never"]

  (farm, mill) = (map_pixel(tab, vec2(110, 50)), map_pixel(tab, vec2(135, 50)))
  for (tool, site) in [("Farm", farm), ("Mill", mill)] {
    tab.click(tool)
    tap(tab, "#map", site)
    expect tab.texts(css("output")) == ["never"]
  }

  // A removed mill's own setting goes with it.
  tab.type("Which bins", "Barley Mill")
  tab.type("Deliveries between emptyings", "0")
  tab.type("Which bins", "all bins")
  expect tab.texts(css("output")) == ["every delivery"]
  tab.click("Remove")
  tap(tab, "#map", mill)
  expect tab.texts(css("output")) == ["never"]
}

test "Inspect's hint says how to begin just while no business is open" {
  set_time_limit(480s)
  tab = open_with_pictures()
  (hint, site) = (css(".hint"), map_pixel(tab, vec2(110, 50)))
  how_to_begin =
    "To begin, choose Farm, Mill, Bakery or Shop above, and tap open land to build one."
  tab.click("Start over")
  tab.click("Empty land")
  expect tab.texts(hint) == [how_to_begin]

  tab.click("Farm")
  expect tab.has_text(hint, "Tap open land to build a farm")
  tap(tab, "#map", site)
  tab.click("Inspect")
  expect tab.has_text(hint, "Tap a van")

  tab.click("Remove")
  tap(tab, "#map", site)
  tab.click("Inspect")
  expect tab.texts(hint) == [how_to_begin]
}

// The keyboard works the menu, so that the pointer can be busy on the map.
fn start_over_on_empty_land_by_keys(tab: BrowserTab, is_asked: Bool = false) {
  tab.press_in("Start over", "enter")
  tab.press_in("Empty land", "enter")
  if is_asked { tab.press_in("Replace it", "enter") }
  wait(200ms)
  expect tab.count(css(".name")) == 0
}

test "starting over forgets the pointed delivery and the chart's time" {
  set_time_limit(480s)
  tab = open_with_pictures()
  drag(tab, "#chart", vec2(300, 100), vec2(400, 100))
  point(tab, "#chart", vec2(600, 40))
  expect tab.is_visible(css(".pointed")) and tab.is_visible("Back to now")
  start_over_on_empty_land_by_keys(tab)
  expect not tab.is_visible(css(".pointed")) and not tab.is_visible("Back to now")
}

test "starting over lets go of a business that's being dragged" {
  set_time_limit(480s)
  tab = open_with_pictures()
  tool = each("Inspect", "Road")
  tab.click(tool)
  door = opening_world().network.businesses[4].at
  point(tab, "#map", map_pixel(tab, door))
  tab.pointer_down()
  point(tab, "#map", map_pixel(tab, door + vec2(0, 8)))
  start_over_on_empty_land_by_keys(tab, is_asked: tool == "Inspect")
  point(tab, "#map", map_pixel(tab, door + vec2(0, 12)))
  tab.pointer_up()

  tab.click("Mill")
  tap(tab, "#map", map_pixel(tab, door))
  expect tab.texts(css(".name")) == ["Alder Mill"]
}

// ## Asking first

const question = "The drawn network and the table of recalls will be lost."

// Chooses a network, and returns whether the page asks.
fn asks_before(tab: BrowserTab, layout: Str) -> Bool {
  tab.click("Start over")
  tab.click(layout)
  tab.is_visible(question)
}

test "a moved mill is asked about after a reload, and is lost only by agreeing" {
  set_time_limit(480s)
  tab = open_with_pictures()
  market_towns = tab.bounding_boxes(css(".name"))
  expect not asks_before(tab, "One blending mill")
  ready_made = tab.bounding_boxes(css(".name"))
  drag(tab, "#map", map_pixel(tab, vec2(58, 40)), map_pixel(tab, vec2(50, 20)))
  moved = tab.bounding_boxes(css(".name"))
  expect moved.size == 12 and moved != ready_made

  for way_out in ["escape", "Keep it"] {
    reload(tab)
    tab.click("Recall that sack")
    expect asks_before(tab, "Market towns")
    if way_out == "escape" { tab.press(way_out) } else { tab.click(way_out) }
    expect not tab.is_visible(question) and tab.is_focused("Start over")
    expect tab.bounding_boxes(css(".name")) == moved
      and tab.has_text(css(".recall h2"), "Recalling")
  }

  reload(tab)
  expect tab.bounding_boxes(css(".name")) == moved and asks_before(tab, "Market towns")
  tab.click("Replace it")
  expect tab.bounding_boxes(css(".name")) == market_towns
  reload(tab)
  expect tab.bounding_boxes(css(".name")) == market_towns and tab.count(css(".toast")) == 0
  expect not asks_before(tab, "Empty land") and tab.count(css(".name")) == 0
}

test "it asks after each kind of drawing, and not after a refusal, a tap or a setting" {
  set_time_limit(480s)
  (tab, drawn) = (open_with_pictures(), opening_world().network)
  (farm, mill, bakery) = (drawn.businesses[0].at, drawn.businesses[5].at, drawn.businesses[6].at)
  (field, river, road) = (vec2(44, 42), vec2(92, 42), drawn.course(Road { from: 2, to: 5 }).at(0.6))
  for (tool, from, to, is_change) in [
    ("Shop", field, field, true),
    ("Shop", river, river, false),
    ("Inspect", mill, field, true),
    ("Inspect", mill, river, false),
    ("Inspect", mill, mill, false),
    ("Road", farm, mill, true),
    ("Road", farm, bakery, false),
    ("Remove", road, road, true),
    ("Remove", mill, mill, true),
    ("Remove", field, field, false),
  ] {
    tab.click(tool)
    drag(tab, "#map", map_pixel(tab, from), map_pixel(tab, to))
    expect asks_before(tab, "Market towns") == is_change
    if is_change { tab.click("Replace it") }
  }

  tab.click("Phone")
  tab.type("Deliveries between emptyings", "0")
  tab.click("Recall that sack")
  reload(tab)
  expect not asks_before(tab, "Market towns")
}

test "a shop that was built and removed leaves no message, but is still asked about" {
  set_time_limit(480s)
  tab = open_with_pictures()
  for tool in ["Shop", "Remove"] {
    tab.click(tool)
    tap(tab, "#map", map_pixel(tab, vec2(44, 42)))
  }

  reload(tab)
  expect tab.count(css(".toast")) == 0 and asks_before(tab, "Empty land")
}

test "what Start over starts is kept, even in a tab that already had it" {
  (first, second) = (open_page(is_playing: true), open_page(is_playing: true))
  expect not asks_before(second, "Three separate chains")
  expect not asks_before(first, "Market towns")
  expect second.count(css(".name")) == 12 and open_page(kept: :as_left).count(css(".name")) == 15
}

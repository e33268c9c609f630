import shading { direction, vec2 }
import test_tabs { BrowserTab, css, wait }
import ../draw/bins
import ../draw/buildings
import ../testing/controls { bin_menu, drag_map, fill_the_valley, open_land, tap_map, use_tool }
import ../testing/pictures { Hue, draw_frame, halfway_van, load_of, map_hue, map_pixel, point }
import ../testing/readings { names, offered, warnings }
import ../testing/visits { open_with_pictures }
import ../testing/worlds {
  alder_farm, along_road, barley_farm, crow_farm, door_of, dove_mill, elm_mill, fen_mill,
  opening_world,
}
import ../town/network { Course }

with test_tabs

test "a trainee can build a shop, draw a road to it, and remove them" {
  set_time_limit(480s)
  tab = open_with_pictures()
  (mill, site) = (door_of(dove_mill), vec2(44, 42))
  halfway = Course { start: mill, end: site }.at(0.5)
  tab.click("Shop")
  tap_map(tab, vec2(92, 42))
  expect tab.is_visible("That's too near the river.")
  tap_map(tab, site)
  expect names(tab).last() == "Pike Stores"

  drag_map(tab, site, vec2(14, 60))
  expect tab.has_text(css(".toasts"), "Farms supply mills")
  drag_map(tab, site, mill)
  drag_map(tab, mill, site)
  expect tab.is_visible("There's already a road between those two.")

  tab.click("Remove")
  point(tab, "#map", map_pixel(tab, halfway))
  draw_frame(tab)
  expect map_hue(tab, halfway) == :red and map_hue(tab, site + vec2(0.7, -2.1)) == :flour
  tap_map(tab, site)
  expect names(tab).last() == "Otter Stores"
  draw_frame(tab)
  expect map_hue(tab, site + vec2(0.7, -2.1)) != :flour
}

test "a removed road is gone from the picture" {
  set_time_limit(480s)
  tab = open_with_pictures()
  middle = along_road(crow_farm, fen_mill)
  tab.click("Remove")
  tap_map(tab, middle)
  draw_frame(tab)
  expect map_hue(tab, middle) == :green
}

test "inspecting chooses a bin, recalls a van's load, and moves a business" {
  set_time_limit(480s)
  (tab, world) = (open_with_pictures(), opening_world())
  mill = door_of(elm_mill)
  tap_map(tab, mill)
  expect tab.value(bin_menu) == "{elm_mill}"

  van = halfway_van(world)
  load = load_of(world, van)
  tap_map(tab, load)
  expect tab.has_text(css(".delivery"), "from {world.network.businesses[van.trip.road.from].name}")
  draw_frame(tab)
  expect map_hue(tab, load) == :amber

  before = tab.bounding_box(css(".name", text: "Elm Mill"))
  drag_map(tab, mill, mill + vec2(0, 15))
  moved = tab.bounding_box(css(".name", text: "Elm Mill")).y - before.y
  expect (F32(moved) - (map_pixel(tab, mill + vec2(0, 15)) - map_pixel(tab, mill)).y).abs() < 1
}

test "a chosen bin stays chosen until a farm is tapped or it's removed, and Undo doesn't choose it" {
  set_time_limit(480s)
  tab = open_with_pictures()
  for (tool, business, chosen) in [
    ("Inspect", elm_mill, "{elm_mill}"),
    ("Inspect", alder_farm, ""),
    ("Inspect", elm_mill, "{elm_mill}"),
    ("Remove", dove_mill, "{elm_mill}"),
    ("Remove", elm_mill, ""),
  ] {
    use_tool(tab, tool, door_of(business))
    expect tab.value(bin_menu) == chosen
  }

  expect names(tab).size == 13
  tab.click("Undo")
  expect names(tab).has("Elm Mill") and tab.value(bin_menu) == ""
}

test "where a road passes under a bin, Remove marks the business and takes it" {
  set_time_limit(480s)
  tab = open_with_pictures()
  under_bin = along_road(barley_farm, elm_mill, progress: 0.9)
  expect (under_bin.x - (door_of(elm_mill) + bins.base * buildings.scale).x).abs() < 1
  tab.click("Remove")
  point(tab, "#map", map_pixel(tab, under_bin))
  draw_frame(tab)

  // The ring is a pixel wide, so only some of its pixels have its full color.
  on_ring = List.filled_by(12, k => door_of(elm_mill) - vec2(0, 3.5) + direction(F32(k) / 2) * 11)
  expect on_ring.count(at => map_hue(tab, at) == :red) >= 4
  expect map_hue(tab, along_road(barley_farm, elm_mill, progress: 0.3)) == :gray
  tap_map(tab, under_bin)
  expect offered(tab) == "Removed Elm Mill"
}

// Rests the pointer on a van, and then takes up a tool by the keyboard.
fn point_at_van_then_take(tool: Tool) -> BrowserTab {
  (tab, world) = (open_with_pictures(), opening_world())
  point(tab, "#map", map_pixel(tab, load_of(world, halfway_van(world))))
  expect tab.has_text(css(".pointed"), "Tap to recall it")
  tab.press_in(tool.title, "enter")
  wait(200ms)
  tab
}

test "a van's card goes when Remove is taken up" {
  set_time_limit(480s)
  expect not point_at_van_then_take(:remove).is_visible(css(".pointed"))
}

test "the card offers a recall just when a tap would begin one" {
  set_time_limit(480s)
  for tool in Tool.all {
    tab = point_at_van_then_take(tool)
    is_offered = tab.is_visible(css(".pointed"))
    tab.pointer_down()
    tab.pointer_up()
    expect tab.has_text(css(".recall h2"), "Recalling") == is_offered
    tab.close()
  }
}

fn ring_hue(tab: BrowserTab) -> Hue {
  point(tab, "#map", map_pixel(tab, open_land))
  draw_frame(tab)
  map_hue(tab, open_land - vec2(0, 14.5))
}

test "the ring refuses open land while the valley is full" {
  set_time_limit(480s)
  tab = open_with_pictures()
  fill_the_valley(tab)
  expect ring_hue(tab) == :red
  tab.click("Remove")
  tap_map(tab, vec2(40, 12))
  tab.click("Shop")
  expect ring_hue(tab) == :teal
}

test "three taps in a full valley leave one warning" {
  set_time_limit(480s)
  tab = open_with_pictures()
  fill_the_valley(tab)
  for _ in 0..3 { tap_map(tab, open_land) }
  expect warnings(tab).size == 1
  expect tab.is_visible("The valley has as many businesses as it can hold.")
}

fn provoke(tab: BrowserTab, refusal: Refusal) {
  match refusal {
    :by_river | :too_many => tap_map(tab, vec2(92, 42))
    :outside_valley => tap_map(tab, vec2(-20, 42))
    :by_neighbor => tap_map(tab, door_of(alder_farm) + vec2(0, 12))
    :no_trade => drag_map(tab, door_of(alder_farm), door_of(barley_farm))
    :already_joined => drag_map(tab, door_of(alder_farm), door_of(dove_mill))
    :place_taken => panic("only Undo is refused for that")
  }
}

fn times_shown(tab: BrowserTab, refusal: Refusal) -> Int {
  warnings(tab).count(text => text.starts_with(explain(refusal)))
}

test "a refusal to build says which reason it was" {
  set_time_limit(480s)
  tab = open_with_pictures()
  tab.click("Shop")
  for refusal in [Refusal.outside_valley, :by_river, :by_neighbor] { provoke(tab, refusal) }
  expect tab.count(css(".name")) == 15 and warnings(tab).size == 3
  expect tab.is_visible("That's outside the valley.")
    and tab.is_visible("That's too near the river.")
  expect tab.is_visible("That's too near another business.")
}

test "each warning shows once after its mistake, however the last one was left" {
  set_time_limit(480s)
  tab = open_with_pictures()
  tab.click("Shop")
  mistakes = [Refusal.by_river, :no_trade, :already_joined]
  for round in 0..6 {
    for k, refusal in mistakes {
      provoke(tab, refusal)
      expect times_shown(tab, refusal) == 1
      expect warnings(tab).size == (if round == 0 { k + 1 } else { mistakes.size })
    }
  }

  expect tab.texts(css(".toasts button")) == ["×", "×", "×"]

  // One that has run out, one that was dismissed, and one that the pointer has kept from going.
  wait(6s)
  expect warnings(tab).is_empty()
  provoke(tab, :by_river)
  tab.click("Dismiss")
  provoke(tab, :by_river)
  expect times_shown(tab, :by_river) == 1
  tab.hover(css(".toasts [data-kind=warning]"))
  wait(8s)
  provoke(tab, :by_river)
  expect times_shown(tab, :by_river) == 1
}

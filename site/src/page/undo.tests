import shading { Vec2, vec2 }
import test_tabs { BrowserTab, becomes_true, css, role, wait }
import ../looking { map_pixel, open_paused, opening_world, reload }
import ../town/network { Road }
import ../town/setup { Setup }
import ./drills { empty_the_mills_often, rows_of, run_drill }
import ./keeping

with test_tabs

fn door_of(name: Str) -> Vec2 {
  opening_world().network.businesses.first_where(it => it.name == name)?.at
    else panic("there's no such business")
}

fn use_tool(tab: BrowserTab, tool: Str, at: Vec2, to: Vec2? = none) {
  tab.click(tool)
  looking.drag(tab, "#map", map_pixel(tab, at), map_pixel(tab, to else at))
}

pub fn remove(tab: BrowserTab, name: Str) { use_tool(tab, "Remove", door_of(name)) }

// What the page says was removed, if Undo is on offer.
pub fn offered(tab: BrowserTab) -> Text? {
  said = tab.texts(css(".offer p")).join("")
  expect tab.is_visible("Undo") == not said.is_empty()
  if said.is_empty() { none } else { said }
}

fn names(tab: BrowserTab) -> List<Text> { tab.texts(css(".name")) }

fn stored(tab: BrowserTab) -> Setup {
  Setup.read(tab.stored(:local, keeping.storage_key) else panic("nothing is kept"))
    else panic("it can't be read")
}

fn play_until(tab: BrowserTab, time: Str) {
  tab.click("Play")
  expect becomes_true(60s, () => tab.texts(role(:timer)) == [time])
  tab.click("Pause")
}

// The heading, and then what was flagged, returned, sold and swept out.
fn finish_recall(tab: BrowserTab) -> List<Text> {
  tab.click("Play")
  expect becomes_true(60s, () => tab.has_text(css(".recall h2"), "Recall over"))
  tab.texts(css(".recall h2, .flagged strong")) + tab.texts(css(".recall dd"))[2..]
}

fn weight(tab: BrowserTab, label: Str) -> Int {
  line = tab.texts(css(".balance dl div")).filter(it => it.starts_with(label))[0]
  line.replace("{label} ", "").replace(",", "").replace(" g", "").to_int() else panic("it's blank")
}

test "a mill that's put back has its roads and flour, and the recall ends as with no removal" {
  set_time_limit(480s)
  tab = open_paused()
  expect offered(tab) is none
  remove(tab, "Elm Mill")
  expect offered(tab) == "Removed Elm Mill" and stored(tab).roads.size == 16
  tab.click("Undo")
  expect offered(tab) is none and names(tab)[4] == "Elm Mill"
  expect stored(tab) == Setup.of(opening_world(), keeping.first_routine)
  expect weight(tab, "In bins and vans") == 857_596

  tab.click("Recall that sack")
  expect finish_recall(tab)
    == ["Recall over: 9 businesses told", "306.7 kg", "280.4 kg", "26.3 kg", "0.0 kg"]
}

test "a mill comes back with its bin's setting, and a reload and a drill find it as it was" {
  set_time_limit(480s)
  tab = open_paused()
  empty_the_mills_often(tab)
  remove(tab, "Dove Mill")
  tab.press("ctrl+z")
  tab.type("Which bins", "Dove Mill")
  expect tab.texts(css("output")) == ["every 2 deliveries"]

  reload(tab)
  expect names(tab).size == 15 and stored(tab).roads.size == 21
  run_drill(tab, after: "18 minutes")
  expect rows_of(tab, 1)[0] == "as set your setting 30 99.0 kg 229.7 kg 8.6 kg 1,006.9 kg"
}

// When a sack lately left by this road, as the keyboard finds it in the chart.
fn time_of_sack(tab: BrowserTab, farm: Str, mill: Str) -> Text {
  tab.focus(css("#chart"))
  for (key, wanted) in [("up", "from {farm}"), ("left", "from {farm} to {mill}")] {
    for _ in 0..15 {
      if not tab.texts(css(".pointed p")).join("").contains(wanted) { tab.press(key) }
    }
  }

  described = tab.texts(css(".pointed p"))[0]
  described.strip_prefix("25 kg from {farm} to {mill} at ") else panic("none was found")
}

test "a road comes back ten minutes later, the clock doesn't, and sacks go down it again" {
  set_time_limit(480s)
  (tab, road) = (open_paused(), Road { from: 1, to: 4 })
  use_tool(tab, "Remove", opening_world().network.course(road).at(0.5))
  expect offered(tab) == "Removed the road from Barley Farm to Elm Mill"
  play_until(tab, "03:04")
  expect not stored(tab).roads.has(road)
  tab.click("Undo")
  expect stored(tab).roads == opening_world().network.roads
  expect tab.texts(role(:timer)) == ["03:04"]
  play_until(tab, "03:14")
  expect time_of_sack(tab, "Barley Farm", "Elm Mill") >= "03:04"
}

test "a farm comes back and sends sacks, and what was done meanwhile stays done" {
  set_time_limit(480s)
  tab = open_paused()
  remove(tab, "Crow Farm")
  play_until(tab, "03:00")
  tab.click("Phone")
  use_tool(tab, "Inspect", door_of("Otter Stores"), to: door_of("Otter Stores") - vec2(8, 0))
  moved = tab.bounding_box(css(".name", text: "Otter Stores"))
  tab.click("Undo")

  expect names(tab)[2] == "Crow Farm" and stored(tab).roads.has(Road { from: 2, to: 5 })
  expect tab.attribute("Phone", "aria-pressed") == "true" and stored(tab).post == :phone
  expect tab.bounding_box(css(".name", text: "Otter Stores")) == moved
  expect (stored(tab).sites[14].at - vec2(171, 106)).length() < 0.5 and stored(tab).is_drawn
  play_until(tab, "03:10")
  expect time_of_sack(tab, "Crow Farm", "Fen Mill") >= "03:00"
}

test "only the latest removal can be undone, and only once" {
  set_time_limit(480s)
  tab = open_paused()
  remove(tab, "Kiln Stores")
  remove(tab, "Otter Stores")
  expect offered(tab) == "Removed Otter Stores"
  for _ in 0..2 { tab.press("ctrl+z") }
  expect names(tab).has("Otter Stores") and not names(tab).has("Kiln Stores")
  expect offered(tab) is none and stored(tab).is_drawn
}

test "the offer lapses after 20 minutes, and the flour is then swept out" {
  set_time_limit(480s)
  tab = open_paused()
  remove(tab, "Fen Mill")
  tab.click("Recall that sack")
  wait(25s)
  play_until(tab, "03:13")
  expect offered(tab) == "Removed Fen Mill"
  swept = weight(tab, "Swept out")

  play_until(tab, "03:15")
  tab.press("ctrl+z")
  expect offered(tab) is none and not names(tab).has("Fen Mill")
  expect weight(tab, "Swept out") - swept >= 93_000
  expect finish_recall(tab)[1..] == ["310.6 kg", "279.7 kg", "30.2 kg", "0.7 kg"]
}

test "a reload ends the offer, and so does starting over" {
  set_time_limit(480s)
  tab = open_paused()
  remove(tab, "Elm Mill")
  reload(tab)
  tab.press("ctrl+z")
  expect names(tab).size == 14 and offered(tab) is none

  remove(tab, "Dove Mill")
  expect offered(tab) == "Removed Dove Mill"
  for choice in ["Start over", "One blending mill", "Replace it"] { tab.click(choice) }
  (ready_made, kept) = (names(tab), stored(tab))
  tab.press("ctrl+z")
  expect offered(tab) is none and ready_made.size == 12
  expect names(tab) == ready_made and stored(tab) == kept
}

import shading { vec2 }
import test_tabs { BrowserTab, becomes_true, css, role, wait }
import ../draw/vans
import ../looking {
  Hue, chart_hue, drag, draw_frame, map_hue, map_pixel, open_paused, point, scene_of, sheet_of, tap,
}
import ../town/drill
import ../town/layouts { Layout }
import ../town/trial { Trade }
import ../town/world { World }
import ./drill_tables { toggle_row }
import ./drills { open_plain, run_drill }
import ./tools { Tool }

with test_tabs

pub fn watch_trial(tab: BrowserTab, place: Int) {
  tab.click(css(".trials tbody tr:nth-child({place}) button"))
  wait(300ms)
}

// The seventh trial of the market towns at every 6 deliveries, which is watched from 03:00.
fn watch_the_seventh(tab: BrowserTab) -> World {
  run_drill(tab)
  toggle_row(tab, 1, "every 6 deliveries")
  watch_trial(tab, 7)
  kept = drill.setup_of(Layout.market_towns.network())
  trial.opening(kept, Trade.of(kept).sacks[6], :short).world
}

pub fn play_to_the_end(tab: BrowserTab) {
  tab.click("Play")
  expect becomes_true(120s, () => tab.has_text(css(".banner"), "This trial is over."))
}

fn panel(tab: BrowserTab) -> List<Text> {
  tab.texts(css(".recall h2, .flagged strong, .recall dd"))
}

const seventh_ending: List<Text> = [
  "Recall over: 9 businesses told",
  "405.0 kg",
  "0.0 kg",
  "0.0 kg",
  "301.9 kg",
  "102.1 kg",
  "1.0 kg",
]

// All the words on the page, where the names are, and which buttons are pressed.
fn sight(tab: BrowserTab) -> (Text, Text?, List<(F64, F64)>) {
  places = tab.bounding_boxes(css(".name, .time")).map(box => (box.x, box.y))
  words = tab.texts(css(".bar, .strip, .chart, aside, [aria-pressed=true]")).join("|")
  (words, tab.attribute(role(:timer), "data-tick"), places)
}

test "a trial starts with its recall and no violet, and stops on the figures that were listed" {
  set_time_limit(480s)
  tab = open_paused()
  world = watch_the_seventh(tab)
  expect tab.texts(css(".banner p"))
    == ["Watching drill 1, every 6 deliveries: 25 kg from Barley Farm to Elm Mill at 02:42."]
  wait(2s)
  expect tab.texts(role(:timer)) == ["03:00"] and not tab.is_visible(css("dialog, .lab"))
  expect panel(tab)[0] == "Recalling: 1 business told"

  // In the trainee's valley, the sack of 02:36 is rye, and its bead is violet.
  draw_frame(tab)
  page = sheet_of(tab, world)
  rye = looking.opening_world().case.reported_sack() else panic("the lab has reported nothing")
  for (id, hue) in [(rye, Hue.flour), (world.recalls[0].delivery, Hue.amber)] {
    expect chart_hue(tab, page.thread_of(world, id)?.from else panic("it doesn't show")) == hue
  }

  hues = world.deliveries.under_way()
    .map(van => map_hue(tab, vans.place_of(scene_of(world), van) + vans.load_offset))
  expect hues.has(:amber) and hues.has(:flour) and not hues.has(:violet)

  tab.set_gpu_drawing(false)
  tab.click("Fast forward")
  play_to_the_end(tab)
  expect tab.is_disabled("Play")
  tab.press("enter")
  wait(2s)
  expect tab.texts(role(:timer)) == ["03:25"] and panel(tab) == seventh_ending
}

fn try_to_meddle(tab: BrowserTab, world: World) {
  scene = scene_of(world)
  van = world.deliveries.under_way().first_where(it => 0.4 < scene.progress(it.trip) < 0.6)
  at = map_pixel(tab, vans.place_of(scene, van else panic("no van is out")) + vans.load_offset)
  point(tab, "#map", at)
  expect tab.has_text(css(".pointed"), "Recalling it would flag")
  tap(tab, "#map", at)

  thread = sheet_of(tab, world).thread_of(world, 40) else panic("it doesn't show")
  tap(tab, "#chart", thread.from)
  expect tab.has_text(css(".pointed"), "Recalling it would flag")

  // The cursor appears where the pointer was, which is on the mill.
  mill = map_pixel(tab, world.network.businesses[4].at)
  drag(tab, "#map", mill + vec2(0, 30), mill)
  drag(tab, "#map", mill, mill + vec2(0, 30))
  tap(tab, "#map", mill)
  for key in ["space", "space", "down", "down", "space", "up", "up", "enter"] {
    tab.press_in(css("#map"), key)
  }

  for key in ["left", "left", "enter", "escape"] { tab.press_in(css("#chart"), key) }
  for control in Tool.all.map(tool => Text(tool.title)) + [
    "Start over", "Compare recalls", "Which bins", "Deliveries between emptyings", "Phone",
    "Show where the rye really is", "An inspector acts if you don't",
  ] {
    expect tab.is_disabled(control)
  }

  tab.click("Drill")
  expect tab.is_disabled("Start a drill")
  tab.press_in("Start a drill", "enter")
  expect not tab.is_visible(css("progress"))
  tab.click("Close")
  wait(200ms)
}

test "nothing can be changed in a trial, and the valley comes back just as it was" {
  set_time_limit(480s)
  tab = open_paused()
  tab.click("Recall that sack")
  tab.click("Play")
  wait(6700ms)
  tab.click("Pause")
  expect tab.texts(role(:timer)) == ["03:00"]
  tab.click("Remove")
  tab.click("Zoom in")
  tab.type("Which bins", "Fen Mill")
  drag(tab, "#chart", vec2(300, 100), vec2(550, 100))
  tab.hover("Drill")
  wait(200ms)
  left = sight(tab)

  world = watch_the_seventh(tab)
  started = sight(tab)
  try_to_meddle(tab, world)
  expect sight(tab) == started and started != left

  tab.click("Zoom in")
  drag(tab, "#chart", vec2(300, 100), vec2(400, 100))
  expect tab.is_visible("Back to now") and sight(tab).2[0] != started.2[0]
  tab.click("Fast forward")
  play_to_the_end(tab)
  expect panel(tab) == seventh_ending

  tab.click("Back to my valley")
  wait(1s)
  expect sight(tab) == left and tab.value("Which bins") == "5"
  expect not tab.is_visible(css(".banner")) and tab.is_focused("Drill")

  tab.click("Play")
  expect becomes_true(40s, () => tab.has_text(css(".recall h2"), "Recall over"))
  tab.click("Compare recalls")
  expect tab.texts(css("tbody tr"))
    == ["02:54 every 6 deliveries Courier 9 306.7 kg 280.4 kg 26.3 kg 0.0 kg"]
  expect tab.stored_keys(:local).is_empty()
}

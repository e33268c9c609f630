import shading { vec2 }
import test_tabs { BrowserTab, becomes_true, css, role, wait }
import ../testing/controls {
  bin_menu, bin_slider, empty_the_mills_often, inspector_switch, rye_switch, start_over_with,
  use_tool,
}
import ../testing/drills {
  finish_drill, headings, rows_of, run_drill, toggle_row, trials, watch_the_seventh, watch_trial,
}
import ../testing/pictures {
  Hue, bin_hue, chart_hue, drag, draw_frame, halfway_van, load_of, map_hue, map_pixel, point,
  sheet_of, tap, thread_named,
}
import ../testing/readings { balance, card, names, panel, shown_setting }
import ../testing/visits {
  is_recall_over, is_trial_over, open_page, open_with_pictures, play_until, reload, time_of,
}
import ../testing/worlds {
  door_of, elm_mill, fen_mill, gorse_bakery, market_towns, opening_world, reported_sack,
}
import ../town/world { World }
import ./keeping
import ./tools { Tool }

with test_tabs

const seventh_ending: List<Text> = [
  "Recall over: 9 businesses told",
  "405.0 kg",
  "0.0 kg",
  "0.0 kg",
  "301.9 kg",
  "102.1 kg",
  "1.0 kg",
]

// All the words on the page, where the names are, and which buttons are pressed.
fn sight(tab: BrowserTab) -> (Text, Text?, List<(F64, F64)>) {
  places = tab.bounding_boxes(css(".name, .time")).map(box => (box.x, box.y))
  words = tab.texts(css(".bar, .strip, .chart, aside, [aria-pressed=true]")).join("|")
  (words, tab.attribute(role(:timer), "data-tick"), places)
}

test "a trial starts with its recall and no violet, and stops on the figures that were listed" {
  set_time_limit(480s)
  tab = open_with_pictures()
  world = watch_the_seventh(tab)
  expect tab.texts(css(".banner p"))
    == ["Watching drill 1, every 6 deliveries: 25 kg from Barley Farm to Elm Mill at 02:42."]
  wait(2s)
  expect time_of(tab) == "03:00" and not tab.is_visible(css("dialog, .lab"))
  expect panel(tab)[0] == "Recalling: 1 business told"

  // In the trainee's valley, the sack of 02:36 is rye, and its bead is violet.
  draw_frame(tab)
  page = sheet_of(tab, world)
  rye = reported_sack(opening_world())
  for (id, hue) in [(rye, Hue.flour), (world.recalls[0].delivery, Hue.amber)] {
    expect chart_hue(tab, page.thread_of(world, id)?.from else panic("it doesn't show")) == hue
  }

  hues = world.deliveries.under_way().map(van => map_hue(tab, load_of(world, van)))
  expect hues.has(:amber) and hues.has(:flour) and not hues.has(:violet)

  tab.click("Fast forward")
  play_until(tab, () => is_trial_over(tab))
  expect tab.is_disabled("Play")
  tab.press("enter")
  wait(2s)
  expect time_of(tab) == "03:25" and panel(tab) == seventh_ending
}

test "a trial has its own balance and previews, and the valley's balance comes back" {
  set_time_limit(480s)
  tab = open_with_pictures()
  world = watch_the_seventh(tab)
  expect time_of(tab) == "03:00" and balance(tab) == [857_492, 672_894, 0, 19_100, 1_549_486]
  point(tab, "#chart", thread_named(tab, world, "from Alder Farm to Elm Mill at 02:43").from)
  expect card(tab)
    == ["25 kg from Alder Farm to Elm Mill at 02:43", "Recalling it would flag 234 kg"]
  draw_frame(tab)
  expect bin_hue(tab, elm_mill) == :blue and bin_hue(tab, gorse_bakery) == :amber

  tab.click("Back to my valley")
  expect balance(tab) == [857_596, 574_853, 0, 17_000, 1_449_449]
}

fn try_to_meddle(tab: BrowserTab, world: World) {
  at = map_pixel(tab, load_of(world, halfway_van(world)))
  point(tab, "#map", at)
  expect tab.has_text(css(".pointed"), "Recalling it would flag")
  tap(tab, "#map", at)

  thread = sheet_of(tab, world).thread_of(world, 40) else panic("it doesn't show")
  tap(tab, "#chart", thread.from)
  expect tab.has_text(css(".pointed"), "Recalling it would flag")

  // The cursor appears where the pointer was, which is on the mill.
  mill = map_pixel(tab, door_of(elm_mill))
  drag(tab, "#map", mill + vec2(0, 30), mill)
  drag(tab, "#map", mill, mill + vec2(0, 30))
  tap(tab, "#map", mill)
  for key in ["space", "space", "down", "down", "space", "up", "up", "enter"] {
    tab.press_in(css("#map"), key)
  }

  for key in ["left", "left", "enter", "escape"] { tab.press_in(css("#chart"), key) }
  for control in Tool.all.map(tool => Text(tool.title)) + [
    "Start over", "Compare recalls", bin_menu, bin_slider, "Phone",
    rye_switch, inspector_switch,
  ] {
    expect tab.is_disabled(control)
  }

  tab.click("Drill")
  expect tab.is_disabled("Start a drill")
  tab.press_in("Start a drill", "enter")
  expect not tab.is_visible(css("progress"))
  tab.click("Close")
  wait(200ms)
}

test "nothing can be changed in a trial, and the valley comes back just as it was" {
  set_time_limit(480s)
  tab = open_with_pictures()
  tab.click("Recall that sack")
  tab.click("Play")
  wait(6700ms)
  tab.click("Pause")
  expect time_of(tab) == "03:00"
  tab.click("Remove")
  tab.click("Zoom in")
  tab.type(bin_menu, "Fen Mill")
  drag(tab, "#chart", vec2(300, 100), vec2(550, 100))
  tab.hover("Drill")
  wait(200ms)
  left = sight(tab)

  world = watch_the_seventh(tab)
  started = sight(tab)
  try_to_meddle(tab, world)
  expect sight(tab) == started and started != left

  tab.click("Zoom in")
  drag(tab, "#chart", vec2(300, 100), vec2(400, 100))
  expect tab.is_visible("Back to now") and sight(tab).2[0] != started.2[0]
  tab.click("Fast forward")
  play_until(tab, () => is_trial_over(tab))
  expect panel(tab) == seventh_ending

  tab.click("Back to my valley")
  wait(1s)
  expect sight(tab) == left and tab.value(bin_menu) == "{fen_mill}"
  expect not tab.is_visible(css(".banner")) and tab.is_focused("Drill")

  play_until(tab, () => is_recall_over(tab))
  tab.click("Compare recalls")
  expect tab.texts(css("tbody tr"))
    == ["02:54 every 6 deliveries Courier 9 306.7 kg 280.4 kg 26.3 kg 0.0 kg"]
  expect tab.stored_keys(:local).is_empty()
}

test "the last three drills stay as they were, each on its own network, until a reload" {
  set_time_limit(480s)
  tab = open_with_pictures()
  run_drill(tab, after: "an hour")
  tab.click("Close")
  tab.click("Phone")
  run_drill(tab, after: "18 minutes")
  (first, second) = (rows_of(tab, 1), rows_of(tab, 2))
  expect first[4] == "every 6 deliveries your setting 30 487.5 kg 630.8 kg 440.8 kg 1,001.6 kg"
  expect second[4] == "every 6 deliveries your setting 30 172.2 kg 306.7 kg 2.6 kg 1,001.6 kg"

  tab.click("Close")
  tab.click("Courier")
  use_tool(tab, "Remove", door_of(elm_mill))
  run_drill(tab)
  expect rows_of(tab, 3)[4]
    == "every 6 deliveries your setting 30 206.0 kg 237.7 kg 73.3 kg 1,005.0 kg"
  expect rows_of(tab, 1) == first and rows_of(tab, 2) == second
  three = headings(tab)
  expect three == [
    "Drill 3: 14 businesses, notices by Courier, a wait of 18 minutes",
    "Drill 2: 15 businesses, notices by Phone, a wait of 18 minutes",
    "Drill 1: 15 businesses, notices by Courier, a wait of an hour",
  ]

  for style in 0..3 { expect tab.count(css(".plot .point.style-{style}")) == 8 }

  tab.click("Close")
  start_over_with(tab, :one_big_mill)
  tab.click("Replace it")
  own = names(tab)
  tab.click("Drill")
  tab.click("Start a drill")
  wait(200ms)
  tab.click("Stop the drill")
  expect headings(tab) == three

  tab.click("Start a drill")
  finish_drill(tab)
  expect headings(tab)
    == ["Drill 4: 12 businesses, notices by Courier, a wait of 18 minutes", three[0], three[1]]
  expect rows_of(tab, 4)[0] == "every delivery 23 25.0 kg 25.5 kg 0.0 kg 213.3 kg"

  toggle_row(tab, 2, "never")
  watch_trial(tab, 1)
  expect names(tab) == market_towns().businesses.map(it => it.name)
  expect tab.attribute("Phone", "aria-pressed") == "true" and shown_setting(tab) == "never"

  reload(tab)
  expect names(tab) == own and not tab.is_visible(css(".banner"))
  expect tab.attribute("Courier", "aria-pressed") == "true"
  tab.click("Drill")
  expect tab.is_visible("No drill has finished yet.")
}

// The watched trial's ending, in the form of its line in the list.
fn as_listed(tab: BrowserTab) -> Text {
  (shown, sack) = (panel(tab), tab.texts(css(".recall .delivery"))[0])
  told = shown[0].split(' ').list()[2]
  "{sack} {told} {shown[1]} {shown[4]} {shown[5]} {shown[6]}"
}

test "a trial plays by itself, another can be picked, and the valley then runs on from where it was" {
  set_time_limit(480s)
  tab = open_page()
  tab.set_reduced_motion(false)
  empty_the_mills_often(tab)
  kept = tab.stored(:local, keeping.storage_key)
  run_drill(tab)
  tab.click("Close")
  tab.click("Play")
  tab.click("Drill")
  toggle_row(tab, 1, "as set")
  listed = trials(tab)
  for place in [30, 2] {
    watch_trial(tab, place)
    expect becomes_true(120s, () => is_trial_over(tab))
    expect as_listed(tab) == listed[place - 1] and shown_setting(tab) == "at odd times"
    tab.click("Drill")
    expect tab.is_focused(css(".trials tbody tr:nth-child({place}) button"))
  }

  tab.click("Close")
  tab.click("Back to my valley")
  expect time_of(tab) == "02:54" and tab.is_visible("Recall that sack")
  wait(2500ms)
  expect time_of(tab) == "02:56"
  expect tab.stored(:local, keeping.storage_key) == kept
}

test "a drill that finishes during a trial may push the trial's drill off, and the trial goes on" {
  set_time_limit(480s)
  tab = open_page()
  run_drill(tab)
  tab.click("Close")
  start_over_with(tab, :empty)
  for _ in 0..2 {
    run_drill(tab)
    tab.click("Close")
  }

  tab.click("Drill")
  toggle_row(tab, 1, "every 6 deliveries")
  tab.click("Start a drill")
  watch_trial(tab, 7)
  play_until(tab, () => is_trial_over(tab))
  expect tab.has_text(css(".banner"), "Watching drill 1,") and panel(tab) == seventh_ending
  tab.click("Drill")
  expect headings(tab).size == 3 and headings(tab)[0].starts_with("Drill 4: 0 businesses")
  expect not tab.is_visible(css(".trials"))
}

// Presses Tab until the target has the focus, and then Enter.
fn tab_to(tab: BrowserTab, target: Str) {
  for _ in 0..40 {
    if not tab.is_focused(target) { tab.press("tab") }
  }

  box = tab.bounding_box(target)
  expect tab.is_focused(target)
  expect box.x >= 0.0
    and box.x + box.width <= 390.0
    and box.y >= 0.0
    and box.y + box.height <= 800.0
  tab.press("enter")
}

test "on a phone, the keyboard alone runs a drill, watches a trial and comes back" {
  set_time_limit(480s)
  tab = open_page()
  tab.resize(390, 800)
  for target in ["Drill", "Start a drill", "Stop the drill", "Start a drill"] {
    tab_to(tab, target)
  }

  finish_drill(tab)
  tab_to(tab, css(".rows button", text: "every 6 deliveries"))
  expect not tab.overflows_horizontally(css("dialog, .rows, .trials"))
  tab_to(tab, css(".trials tbody tr:nth-child(7) button"))
  expect not tab.overflows_horizontally(css("main, .bar, .banner"))
  expect tab.bounding_box(css("#map")).height > 200.0

  tab_to(tab, role(:button, "Play"))
  wait(30s)
  expect panel(tab) == seventh_ending
  tab_to(tab, "Back to my valley")
  expect time_of(tab) == "02:54" and tab.is_focused("Drill")
}

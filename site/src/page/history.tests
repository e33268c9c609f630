import shading { vec2 }
import test_tabs { BrowserTab, css, wait }
import ../rules/lineage { LotId }
import ../testing/controls { inspector_switch, set_bins, slide_to, start_over_with, use_tool }
import ../testing/meddling { Meddling, meddle }
import ../testing/pictures { point, sheet_of }
import ../testing/readings { names, recall_cells }
import ../testing/visits { is_recall_over, open_page, open_with_pictures, play_for, play_until }
import ../testing/worlds {
  door_of, elm_mill, looped_towns, opening_world, reported_sack, world_after,
}
import ../town/bin { Routine }
import ../town/clock { second }
import ../town/notices { Post }
import ../town/tally { Tally }
import ../town/world { World }

test "each recall is listed with its settings, and can be brought back into focus" with test_tabs {
  set_time_limit(480s)
  tab = open_page(is_playing: true)
  tab.click("Compare recalls")
  expect tab.is_visible("Nothing has been recalled yet.")
  tab.click("Close")

  wait(40s)
  (flagged, fates) = (tab.texts(css(".flagged strong"))[0], tab.texts(css(".recall dd")))
  tab.click("Phone")
  slide_to(tab, :topped_up)
  wait(60s)
  expect not tab.is_visible("Back to now") and tab.texts(css(".flagged strong")) != [flagged]

  tab.click("Compare recalls")
  cells = tab.texts(css("tbody td"))
  expect cells.size == 16
  expect cells[..5] == ["03:00", "every 6 deliveries", "Courier", "9", flagged]
  expect cells[5..8] == fates[2..]
  expect cells[9..11] == ["never", "Phone"]
  tab.click("03:00")
  expect tab.is_visible("Back to now") and tab.texts(css(".flagged strong")) == [flagged]
}

test "the inspector's next recall leaves the focus on one that's being looked back at"
    with test_tabs {
  set_time_limit(480s)
  tab = open_page(is_playing: true)
  wait(45s)
  tab.click("Compare recalls")
  tab.click("03:00")
  wait(30s)
  expect tab.texts(css(".delivery")) == ["25 kg from Barley Farm to Elm Mill at 02:36"]
  tab.click("Compare recalls")
  expect tab.count(css("tbody tr")) == 2
}

fn look_back_at_first_recall(tab: BrowserTab) {
  tab.click("Compare recalls")
  tab.click("02:54")
  wait(500ms)
}

test "on a phone, looking back at a recall starts from its delivery" with test_tabs {
  set_time_limit(480s)
  tab = open_with_pictures(width: 390, height: 800)
  var world = opening_world()
  tab.click("Recall that sack")
  tab.click("Fast forward")
  play_for(tab, edit world, 15, speed: 3)
  look_back_at_first_recall(tab)
  expect tab.has_text(css(".delivery"), "at 02:36")
  expect tab.texts(css(".time")).first() == "02:40"
}

// The sack is found from the chart's own labels, and has to answer to the pointer there.
test "at any width, and however long ago, looking back shows the recalled sack" with test_tabs {
  set_time_limit(480s)
  tab = open_with_pictures()
  var world = opening_world()
  sack = world.deliveries.all[reported_sack(world)].trip
  tab.click("Recall that sack")
  tab.click("Fast forward")
  for seconds in [1, 8, 10] {
    play_for(tab, edit world, seconds, speed: 3)
    for width in [360, 560, 770, 1280, 1900] {
      tab.resize(width, 720)
      wait(200ms)
      look_back_at_first_recall(tab)
      expect tab.is_visible(css(".time", text: "02:40"))
      (label, page) = (tab.bounding_box(css(".time", text: "02:40")), sheet_of(tab, world))
      x = F32(label.x + label.width / 2.0) + page.x(sack.sent) - page.x(40 * second)
      point(tab, "#chart", vec2(x, page.lanes[sack.road.from]))
      expect tab.texts(css(".pointed p")) == ["25 kg from Barley Farm to Elm Mill at 02:36"]
    }
  }
}

test "the table has its headings at any width where it has columns" with test_tabs {
  tab = open_page(is_playing: true)
  tab.click("Recall that sack")
  tab.click("Compare recalls")
  for width in [1280, 1270, 900, 770] {
    tab.resize(width, 720)
    expect tab.texts(css("thead th"))
      == ["Began", "Bins emptied", "Notices by", "Told", "Flagged", "Returned", "Sold", "Swept out"]
  }
}

// ## What a row credits

// Sets some bins, recalls the sack, and returns what ends up under Bins emptied and Flagged.
fn recall_after_setting(which: Str, routine: Routine) -> List<Text> {
  tab = open_page()
  tab.click(inspector_switch)
  tab.click("Fast forward")
  set_bins(tab, which, routine)
  tab.click("Recall that sack")
  expect recall_cells(tab)[1] == "every 6 deliveries"
  play_until(tab, () => is_recall_over(tab))
  row = recall_cells(tab)
  tab.close()
  [row[1], row[4]]
}

test "a new setting for all bins is only listed once flagged flour has been mixed under it"
    with test_tabs {
  set_time_limit(480s)
  expect recall_after_setting("all bins", :every_1) == ["every 6 deliveries", "182.1 kg"]
  expect recall_after_setting("all bins", :topped_up) == ["every 6 deliveries, never", "393.2 kg"]
}

test "one bin's setting is only listed if flagged flour went through that bin" with test_tabs {
  set_time_limit(480s)
  expect recall_after_setting("Fen Mill", :topped_up) == ["every 6 deliveries", "306.7 kg"]
  expect recall_after_setting("Gorse Bakery", :topped_up)
    == ["every 6 deliveries, never", "335.2 kg"]
}

test "a sack that's still in the yard is listed as not tipped" with test_tabs {
  set_time_limit(480s)
  tab = open_page()
  tab.click(inspector_switch)
  tab.click("Fast forward")
  set_bins(tab, "all bins", :every_1)
  start_over_with(tab, :market_towns)
  tab.click("Recall that sack")
  play_until(tab, () => is_recall_over(tab))
  row = recall_cells(tab)
  expect row[1] == "every delivery (not tipped)" and row[4] == "25.3 kg"
}

// Recalls the sack by letter, chooses again before playing, and returns Notices by and Sold.
fn recall_by_letter_then(choice: Str) -> List<Text> {
  tab = open_page()
  tab.click(inspector_switch)
  tab.click("Fast forward")
  tab.click("Letter")
  tab.click("Recall that sack")
  tab.click(choice)
  expect recall_cells(tab)[2] == "Letter"
  play_until(tab, () => is_recall_over(tab))
  row = recall_cells(tab)
  tab.close()
  [row[2], row[6]]
}

test "a row lists each way that its notices went" with test_tabs {
  set_time_limit(480s)
  expect recall_by_letter_then("Letter") == ["Letter", "178.4 kg"]
  expect recall_by_letter_then("Phone") == ["Letter, Phone", "5.7 kg"]
}

test "long lists keep up while the table is open, and can be read whole" with test_tabs {
  set_time_limit(480s)
  tab = open_page()
  tab.click(inspector_switch)
  tab.click("Letter")
  tab.click("Recall that sack")
  tab.click("Courier")
  tab.click("Play")
  for routine in [Routine.topped_up, :every_14, :every_9, :every_4, :every_3, :every_2] {
    set_bins(tab, "all bins", routine)
    wait(1250ms)
  }

  tab.click("Phone")
  tab.click("Compare recalls")
  expect tab.texts(css("tbody td"))[2] == "Letter, Courier"
  wait(8s)
  cells = tab.texts(css("tbody td"))
  expect cells[1].split(',').list().size >= 4 and cells[2] == "Letter, Courier, Phone"
  for width in [1280, 700, 390] {
    tab.resize(width, 720)
    wait(500ms)
    expect not tab.overflows_horizontally(css("tbody td, tbody td *"))
  }
}

test "a row stays as it is once its recall is over" with test_tabs {
  set_time_limit(480s)
  tab = open_with_pictures()
  tab.set_frame_rate(4)
  tab.click(inspector_switch)
  tab.click("Fast forward")
  tab.click("Recall that sack")
  play_until(tab, () => is_recall_over(tab))
  row = recall_cells(tab)
  expect row
    == ["02:54", "every 6 deliveries", "Courier", "9", "306.7 kg", "280.4 kg", "26.3 kg", "0.0 kg"]

  set_bins(tab, "all bins", :topped_up)
  tab.click("Phone")
  use_tool(tab, "Remove", door_of(elm_mill))
  expect not names(tab).has("Elm Mill")
  tab.click("Play")
  wait(20s)
  expect recall_cells(tab) == row
}

// ## Sorting

// Three recalls of different sizes: two in the first hours, and one after midnight.
fn open_table_after_midnight() -> BrowserTab {
  tab = open_page()
  tab.click(inspector_switch)
  tab.click("Fast forward")
  tab.click("Play")
  for (post, routine, pause) in [
    ("Courier", Routine.topped_up, 20s),
    ("Letter", Routine.every_1, 410s),
  ] {
    tab.click(post)
    tab.click("Recall that sack")
    set_bins(tab, "all bins", routine)
    wait(pause)
  }

  tab.click("Recall that sack")
  wait(10s)
  tab.click("Pause")
  tab.click("Compare recalls")
  tab
}

fn column_of(tab: BrowserTab, position: Int) -> List<Text> {
  tab.texts(css("tbody td:nth-child({position})"))
}

test "sorting by Began puts a recall after midnight last" with test_tabs {
  set_time_limit(480s)
  tab = open_table_after_midnight()
  began = column_of(tab, 1)
  expect began.size == 3 and began[2].starts_with("00:")
  tab.click("Began")
  expect column_of(tab, 1) == began
}

// Minutes since work began, for a time of day, or the number that a figure starts with.
fn value_of(cell: Str) -> F64 {
  (first, rest) = cell.replace(",", "").cut(if cell.has(':') { ':' } else { ' ' })
  number = first.to_float() else panic("no number")
  minutes = rest?.to_float() else return number
  (if number < 2.0 { number + 22.0 } else { number - 2.0 }) * 60.0 + minutes
}

test "each column of times or figures sorts by its values, in both directions" with test_tabs {
  set_time_limit(480s)
  tab = open_table_after_midnight()
  for k, heading in tab.texts(css("thead th")) {
    values = column_of(tab, k + 1)
    if not values.all(cell => cell[0].is_digit()) { continue }
    rising = values.map(value_of).sorted()
    expect values.size == 3 and rising[0] < rising[2]
    for expected in [rising, rising.reversed()] {
      tab.click(heading)
      expect column_of(tab, k + 1).map(value_of) == expected
    }
  }
}

// ## Every row, against an onlooker's notes

// The onlooker sees a tipping as a new lot in a bin. `at_start` has, for each recall, the setting
// that its receiver had when it began.
type Notes {
  levels_seen: Map<Int, Int> = Map(),
  tippings: List<(LotId, Routine)> = [],
  notices: List<(RecallId, Post)> = [],
  at_start: List<Routine> = [],
  final_rows: Map<Int, (Row, Tally)> = Map(),
}

// This has to be called before any setting changes.
fn Notes.catch_up(edit self, world: World) {
  for id, store in world.bins {
    for k in (@levels_seen.get(id) else 0)..store.levels.size {
      held = store.levels[k].goods else continue
      if k == 0 or store.levels[k - 1].goods?.lot != held.lot {
        @tippings.push((held.lot, store.routine))
      }
    }

    @levels_seen[id] = store.levels.size
  }

  for notice in world.notices.all[@notices.size..] { @notices.push((notice.recall, world.post)) }
  for recall in world.recalls[@at_start.size..] {
    @at_start.push(world.bins[world.deliveries.all[recall.delivery].trip.road.to].routine)
  }
}

fn Notes.emptied(self, world: World, id: RecallId) -> Text {
  counted =
    @tippings.filter(((lot, _)) => world.ledger.lineage.is_flagged_by(lot, world.recalls[id].root))
  if counted.is_empty() { return "{@at_start[id].title} (not tipped)" }
  Routine.all
    .filter(routine => counted.any(((_, used)) => used == routine))
    .sorted_by(routine => routine.deliveries else Int.max_value())
    .map(routine => routine.title)
    .join(", ")
}

fn Notes.ways(self, id: RecallId) -> Text {
  [Post.letter, :courier, :phone]
    .filter(post => @notices.has((id, post)))
    .map(post => post.title)
    .join(", ")
}

fn Notes.check_rows(edit self, world: World) {
  @catch_up(world)
  for id, recall in world.recalls {
    row = row_of(id, recall)
    expect row.emptied == @emptied(world, id)
    expect row.post == @ways(id)
    if row.emptied is "every delivery" | "every delivery (not tipped)" {
      expect recall.tally.total() <= world.deliveries.all[recall.delivery].goods.grams
    }

    if recall.ended is not none {
      expect @final_rows.get_or_insert(id, (row, recall.tally)) == (row, recall.tally)
    }
  }
}

// Each turn may also change the settings and begin a recall, so that they often change under one.
data Turn { all_bins: Routine?, post: Post?, meddling: Meddling, recall: u8?, ticks: u8 }

test "whatever the trainee does, each row says what really happened, and stays once it's over" (
  routine: Routine,
  turns: List<Turn>,
) {
  set_time_limit(120s)
  var world = world_after(25, looped_towns(), routine, has_inspector: true), notes = Notes {}
  notes.check_rows(world)
  for turn in turns {
    if turn.all_bins is some(picked) {
      for edit store in world.bins { store.routine = picked }
    }

    if turn.post is some(picked) { world.post = picked }
    meddle(edit world, turn.meddling)
    if turn.recall is some(back) { meddle(edit world, :recall(back)) }
    notes.check_rows(world)
    world.run_for(turn.ticks)
    notes.check_rows(world)
  }

  for _ in 0..40 {
    world.run_for(second + 1)
    notes.check_rows(world)
  }
}

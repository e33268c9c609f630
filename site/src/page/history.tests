import test_tabs { BrowserTab, becomes_true, css, open_blank_tab, open_tab, wait }
import ../looking
import ../town/bin { Routine }

with test_tabs

test "each recall is listed with its settings, and can be brought back into focus" {
  set_time_limit(480s)
  tab = open_tab("/")
  tab.set_frame_rate(4)
  tab.click("Compare recalls")
  expect tab.is_visible("Nothing has been recalled yet.")
  tab.click("Close")

  wait(40s)
  (flagged, fates) = (tab.texts(css(".flagged strong"))[0], tab.texts(css(".recall dd")))
  tab.click("Phone")
  tab.type("Deliveries between emptyings", "7")
  wait(60s)
  expect not tab.is_visible("Back to now") and tab.texts(css(".flagged strong")) != [flagged]

  tab.click("Compare recalls")
  cells = tab.texts(css("tbody td"))
  expect cells.size == 14
  expect cells[..7] == ["03:00", "every 6 deliveries", "Courier", "9", flagged, fates[2], fates[3]]
  expect cells[8..10] == ["never", "Phone"]
  tab.click("03:00")
  expect tab.is_visible("Back to now") and tab.texts(css(".flagged strong")) == [flagged]
}

test "the inspector's next recall leaves the focus on one that's being looked back at" {
  set_time_limit(480s)
  tab = open_tab("/")
  tab.set_frame_rate(4)
  wait(45s)
  tab.click("Compare recalls")
  tab.click("03:00")
  wait(30s)
  expect tab.texts(css(".delivery")) == ["25 kg from Barley Farm to Elm Mill at 02:36"]
  tab.click("Compare recalls")
  expect tab.count(css("tbody tr")) == 2
}

// ## What a row credits

// A fresh page, paused at 02:54, with the inspector off.
fn open_fresh() -> BrowserTab {
  tab = open_blank_tab()
  tab.set_reduced_motion(true)
  tab.set_frame_rate(4)
  tab.visit("/")
  tab.click("An inspector acts if you don't")
  tab.click("Fast forward")
  tab
}

fn set_bins(tab: BrowserTab, which: Str, routine: Routine) {
  tab.type("Which bins", which)
  tab.type("Deliveries between emptyings", "{Int(routine)}")
}

fn play_until_over(tab: BrowserTab) {
  tab.click("Play")
  expect becomes_true(30s, () => tab.has_text(css(".recall h2"), "Recall over"))
  tab.click("Pause")
}

fn read_row(tab: BrowserTab) -> List<Text> {
  tab.click("Compare recalls")
  cells = tab.texts(css("tbody td"))
  tab.click("Close")
  cells
}

// Sets some bins, recalls the sack, and returns what ends up under Bins emptied and Flagged.
fn recall_after_setting(which: Str, routine: Routine) -> List<Text> {
  tab = open_fresh()
  set_bins(tab, which, routine)
  tab.click("Recall that sack")
  expect read_row(tab)[1] == "every 6 deliveries"
  play_until_over(tab)
  row = read_row(tab)
  tab.close()
  [row[1], row[4]]
}

test "a new setting for all bins is only listed once flagged flour has been mixed under it" {
  set_time_limit(480s)
  expect recall_after_setting("all bins", :every_1) == ["every 6 deliveries", "182 kg"]
  expect recall_after_setting("all bins", :topped_up) == ["every 6 deliveries, never", "393 kg"]
}

test "one bin's setting is only listed if flagged flour went through that bin" {
  set_time_limit(480s)
  expect recall_after_setting("Fen Mill", :topped_up) == ["every 6 deliveries", "307 kg"]
  expect recall_after_setting("Gorse Bakery", :topped_up) == ["every 6 deliveries, never", "335 kg"]
}

test "a sack that's still in the yard is listed as not tipped" {
  set_time_limit(480s)
  tab = open_fresh()
  set_bins(tab, "all bins", :every_1)
  tab.click("Start over")
  tab.click("Market towns")
  tab.click("Recall that sack")
  play_until_over(tab)
  row = read_row(tab)
  expect row[1] == "every delivery (not tipped)" and row[4] == "25 kg"
}

test "a row stays as it is once its recall is over" {
  set_time_limit(480s)
  tab = looking.open_paused()
  tab.set_frame_rate(4)
  tab.click("An inspector acts if you don't")
  tab.click("Fast forward")
  tab.click("Recall that sack")
  play_until_over(tab)
  row = read_row(tab)
  expect row == ["02:54", "every 6 deliveries", "Courier", "9", "307 kg", "280 kg", "26 kg"]

  set_bins(tab, "all bins", :topped_up)
  tab.click("Phone")
  tab.click("Remove")
  looking.tap(tab, "#map", looking.map_pixel(tab, looking.opening_world().network.businesses[4].at))
  expect not tab.texts(css(".name")).has("Elm Mill")
  tab.click("Play")
  wait(20s)
  expect read_row(tab) == row
}

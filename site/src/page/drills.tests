import test_tabs { BrowserTab, css, wait }
import ../testing/controls { empty_the_mills_often, start_over_with }
import ../testing/drills { finish_drill, headings, rows_of, run_drill }
import ../testing/visits { open_page }
import ../testing/worlds { crowded_valley, setup_of }

with test_tabs

fn percent_done(tab: BrowserTab) -> Int {
  tab.texts(css(".progress span"))[0].replace("%", "").to_int() else panic("no progress shows")
}

const market_rows: List<Text> = [
  "every delivery 30 25.1 kg 25.5 kg 0.0 kg 621.9 kg",
  "every 2 deliveries 30 42.5 kg 70.2 kg 0.0 kg 827.2 kg",
  "every 3 deliveries 30 70.2 kg 116.0 kg 0.1 kg 907.3 kg",
  "every 4 deliveries 30 135.8 kg 240.0 kg 16.9 kg 965.1 kg",
  "every 6 deliveries your setting 30 219.7 kg 405.0 kg 34.6 kg 1,001.6 kg",
  "every 9 deliveries 30 257.3 kg 455.9 kg 48.6 kg 1,038.7 kg",
  "every 14 deliveries 30 306.4 kg 428.0 kg 77.3 kg 1,081.7 kg",
  "never 30 412.4 kg 547.5 kg 120.3 kg 1,124.4 kg",
]

test "a drill gives the same eight rows, whatever has been played and recalled since" {
  set_time_limit(480s)
  tab = open_page()
  run_drill(tab)
  expect rows_of(tab, 1) == market_rows
  tab.click("Close")

  tab.click("Recall that sack")
  tab.click("Play")
  wait(70s)
  run_drill(tab)
  expect rows_of(tab, 2) == market_rows and rows_of(tab, 1) == market_rows
  expect tab.stored_keys(:local).is_empty()
  tab.click("Close")
  tab.click("Compare recalls")
  expect tab.count(css("tbody tr")) == 2
}

test "bins that differ get a first row, as they were when the drill was started" {
  set_time_limit(480s)
  tab = open_page()
  empty_the_mills_often(tab)
  tab.click("Drill")
  tab.click("Start a drill")
  tab.click("Close")
  tab.click("Letter")
  start_over_with(tab, :empty)
  expect tab.is_visible(css("#drill progress"))

  tab.click("Drill")
  finish_drill(tab)
  expect not tab.is_visible(css("#drill progress"))
  expect headings(tab) == ["Drill 1: 15 businesses, notices by Courier, a wait of 18 minutes"]
  expect rows_of(tab, 1)
    == ["as set your setting 30 99.0 kg 229.7 kg 8.6 kg 1,006.9 kg"]
      + market_rows.map(row => row.replace(" your setting", ""))
}

test "on empty land, each row says that no sacks were sent" {
  tab = open_page()
  start_over_with(tab, :empty)
  run_drill(tab)
  expect rows_of(tab, 1).size == 8 and tab.count(css(".drill button")) == 0
  expect rows_of(tab, 1).all(row => row.ends_with(" 0 No sacks were sent 0.0 kg"))
  expect tab.is_visible("No sacks were sent, so there's nothing to plot or watch.")
  expect not tab.is_visible(css(".plot"))
}

test "only one drill runs at a time, and one that's stopped takes no number" {
  tab = open_page()
  start_over_with(tab, :empty)
  tab.click("Drill")
  tab.click("Start a drill")
  wait(35ms)
  tab.click("Stop the drill")
  expect tab.is_focused("Start a drill")
  wait(1s)
  expect tab.is_visible("No drill has finished yet.")

  tab.click("Start a drill")
  expect tab.is_disabled("Start a drill") and percent_done(tab) == 0
  tab.press("enter")
  wait(1s)
  expect headings(tab) == ["Drill 1: 0 businesses, notices by Courier, a wait of 18 minutes"]
}

test "in the most crowded valley, the clock goes on, the progress rises, and a stop is at once" {
  set_time_limit(480s)
  tab = open_page(kept: :setup(setup_of(crowded_valley(), post: :letter)))
  tab.click("Play")
  tab.click("Drill")
  tab.click("an hour")
  tab.click("Start a drill")
  var before = 0
  for _ in 0..7 {
    wait(200ms)
    expect percent_done(tab) > before
    before = percent_done(tab)
  }

  expect tab.texts(css(".transport span")) == ["02:55"]
  tab.click("Stop the drill")
  expect not tab.is_visible(css("progress"))
  wait(3s)
  expect headings(tab).is_empty()
}

// Running a drill on the page, reading its tables, and watching its trials.
import test_tabs { BrowserTab, becomes_true, css, wait }
import ../town/trial { Trade }
import ../town/world { World }
import ./worlds { market_towns, setup_of }

// Leaves the drills' window open.
pub fn run_drill(tab: BrowserTab, after: Str? = none) {
  tab.click("Drill")
  if after is some(choice) { tab.click(choice) }
  tab.click("Start a drill")
  finish_drill(tab)
}

pub fn finish_drill(tab: BrowserTab) {
  expect becomes_true(10s, () => not tab.is_visible("Stop the drill"))
}

pub fn headings(tab: BrowserTab) -> List<Text> { tab.texts(css(".drill h3")) }

pub fn rows_of(tab: BrowserTab, number: Int) -> List<Text> {
  tab.texts(css("[data-drill='{number}'] .rows tbody tr"))
}

pub fn toggle_row(tab: BrowserTab, number: Int, title: Str) {
  tab.click(css("[data-drill='{number}'] .rows button", text: title))
}

pub fn trials(tab: BrowserTab) -> List<Text> {
  tab.texts(css(".trials tbody tr")).map(line => line.replace(" Watch", ""))
}

pub fn watch_trial(tab: BrowserTab, place: Int) {
  tab.click(css(".trials tbody tr:nth-child({place}) button"))
  wait(300ms)
}

// Runs a drill on the market towns, watches the seventh trial of "every 6 deliveries", and returns
// the world that it opens on, at 03:00.
pub fn watch_the_seventh(tab: BrowserTab) -> World {
  run_drill(tab)
  toggle_row(tab, 1, "every 6 deliveries")
  watch_trial(tab, 7)
  kept = setup_of(market_towns())
  trial.opening(kept, Trade.of(kept).sacks[6], :short).world
}

// The change to a new season, on the page itself, with a book that fills up soon.
import shading { vec2 }
import test_tabs { becomes_true, css }
import ../testing/controls { bin_menu, inspector_switch, set_bins, use_tool }
import ../testing/drills { rows_of, run_drill }
import ../testing/pictures { drag, point }
import ../testing/readings { names, offered, shown_setting }
import ../testing/visits { is_recall_over, open_with_pictures, play_until, time_of }
import ../testing/worlds { door_of, elm_mill, otter_stores }

// The page opens at 02:54 with 626 lots, and has this many at about 03:50.
with test_tabs, Book = SmallBook { lots: 1_400 }

type SmallBook { lots: Size }

SmallBook is Book {
  fn most_lots(self) -> Size { @lots }
}

const news = "The record book is full, so a new season has begun."

test "a new season forgets the recall, the pointed delivery, the chosen bin and the chart's time" {
  set_time_limit(480s)
  tab = open_with_pictures()
  tab.set_frame_rate(5)
  tab.click("Fast forward")
  tab.click("Recall that sack")
  play_until(tab, () => is_recall_over(tab))
  tab.type(bin_menu, "Elm Mill")
  drag(tab, "#chart", vec2(300, 100), vec2(550, 100))

  // The keyboard starts the clock, so that the pointer stays on its thread.
  point(tab, "#chart", vec2(500, 40))
  expect tab.is_visible(css(".pointed")) and tab.is_visible("Back to now")
  expect tab.value(bin_menu) == "{elm_mill}" and not tab.is_visible(news)
  tab.press_in("Play", "enter")
  expect becomes_true(40s, () => tab.is_visible(news) or not tab.is_visible(css(".pointed")))

  expect tab.is_visible(news) and time_of(tab) == "02:00"
  expect tab.texts(css(".recall h2")) == ["No recall yet"]
  expect not tab.is_visible(css(".pointed"))
  expect tab.value(bin_menu) == ""
  expect not tab.is_visible("Back to now")
}

test "a new season keeps the network and the settings, and has its own recalls" {
  set_time_limit(480s)
  tab = open_with_pictures()
  tab.set_frame_rate(5)
  tab.click("Fast forward")
  use_tool(tab, "Shop", vec2(44, 42))
  set_bins(tab, "Elm Mill", :topped_up)
  tab.click("Phone")
  tab.click(inspector_switch)
  tab.click("Recall that sack")
  before = names(tab)
  play_until(tab, () => tab.is_visible(news))

  expect before.size == 16 and names(tab) == before
  expect shown_setting(tab) == "at odd times"
  tab.type(bin_menu, "Elm Mill")
  expect shown_setting(tab) == "never"
  expect tab.attribute("Phone", "aria-pressed") == "true"
  expect not tab.is_checked(inspector_switch)
  expect tab.texts(css(".balance dd"))[1..4] == ["0 g", "0 g", "0 g"]
  tab.click("Compare recalls")
  expect tab.is_visible("Nothing has been recalled yet.")
  tab.click("Close")

  play_until(tab, () => tab.is_visible("Recall that sack"))
  tab.click("Recall that sack")
  expect tab.texts(css(".recall h2")) == ["Recalling: 1 business told"]
}

test "a drill outlasts a new season" {
  set_time_limit(480s)
  tab = open_with_pictures()
  tab.set_frame_rate(5)
  tab.click("Fast forward")
  run_drill(tab)
  rows = rows_of(tab, 1)
  tab.click("Close")
  play_until(tab, () => tab.is_visible(news), within: 40s)
  tab.click("Drill")
  expect rows_of(tab, 1) == rows and rows[4].contains("30 219.7 kg 405.0 kg")
}

test "a new season ends the offer to undo before its time is up" {
  set_time_limit(480s)
  tab = open_with_pictures()
  tab.set_frame_rate(5)
  tab.click("Fast forward")
  tab.click(inspector_switch)
  play_until(tab, () => time_of(tab) >= "03:42")
  use_tool(tab, "Remove", door_of(otter_stores))
  expect offered(tab) == "Removed Otter Stores"
  play_until(tab, () => tab.is_visible(news) or not tab.is_visible("Undo"))
  tab.press("ctrl+z")
  expect tab.is_visible(news) and offered(tab) is none and tab.count(css(".name")) == 14
}

import test_tabs { BrowserTab, css, wait }
import ../testing/controls { bin_menu, bin_slider, inspector_switch, set_bins, slide_to }
import ../testing/readings { grams_in, panel, shown_setting }
import ../testing/visits { open_page }

with test_tabs

test "one bin can have a routine of its own" {
  tab = open_page(is_playing: true)
  expect shown_setting(tab) == "every 6 deliveries"
  set_bins(tab, "Elm Mill", :topped_up)
  expect shown_setting(tab) == "never"
  tab.type(bin_menu, "Fen Mill")
  expect shown_setting(tab) == "every 6 deliveries"
  tab.type(bin_menu, "all bins")
  expect shown_setting(tab) == "at odd times"
  slide_to(tab, :every_2)
  expect shown_setting(tab) == "every 2 deliveries"
}

// The other tests set the slider by a setting's name, so this one says where each is.
test "the slider runs from the most frequent emptying to none" {
  tab = open_page()
  for position, deliveries in [2, 3, 4, 6, 9, 14] {
    tab.type(bin_slider, "{position + 1}")
    expect shown_setting(tab) == "every {deliveries} deliveries"
  }

  for (end, setting) in [(0, "every delivery"), (7, "never")] {
    tab.type(bin_slider, "{end}")
    expect shown_setting(tab) == setting
  }
}

// What the recall has flagged, and what the shops sold in the last hour.
fn flagged_and_sold(tab: BrowserTab) -> (Int, Int) {
  (grams_in(panel(tab)[1]), grams_in(tab.texts(css(".cost"))[0]))
}

test "emptying every bin each time shrinks the next recall to one sack, and costs sales" {
  tab = open_page(is_playing: true)
  wait(50s)
  (flagged, sold) = flagged_and_sold(tab)
  slide_to(tab, :every_1)
  wait(100s)
  (flagged_now, sold_now) = flagged_and_sold(tab)
  expect flagged > 300_000 and flagged_now == 25_500
  expect sold_now * 100 < sold * 85
}

test "notices by phone reach everyone at once, and with no inspector nothing is recalled unasked" {
  tab = open_page(is_playing: true)
  tab.click(inspector_switch)
  tab.click("Phone")
  wait(12s)
  expect tab.is_visible("No recall yet")
  tab.click("Recall that sack")
  wait(4s)
  expect panel(tab)[0] == "Recalling: 9 businesses told"
}

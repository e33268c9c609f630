import test_tabs { css, open_tab, wait }

with test_tabs

test "each recall is listed with its settings, and can be brought back into focus" {
  set_time_limit(480s)
  tab = open_tab("/")
  tab.set_frame_rate(4)
  tab.click("Compare recalls")
  expect tab.is_visible("Nothing has been recalled yet.")
  tab.click("Close")

  wait(40s)
  (flagged, fates) = (tab.texts(css(".flagged strong"))[0], tab.texts(css(".recall dd")))
  tab.click("Phone")
  tab.type("Deliveries between emptyings", "7")
  wait(60s)
  expect not tab.is_visible("Back to now") and tab.texts(css(".flagged strong")) != [flagged]

  tab.click("Compare recalls")
  cells = tab.texts(css("tbody td"))
  expect cells.size == 14
  expect cells[..7] == ["03:00", "every 6 deliveries", "Courier", "9", flagged, fates[2], fates[3]]
  expect cells[8..10] == ["never", "Phone"]
  tab.click("03:00")
  expect tab.is_visible("Back to now") and tab.texts(css(".flagged strong")) == [flagged]
}

test "the inspector's next recall leaves the focus on one that's being looked back at" {
  set_time_limit(480s)
  tab = open_tab("/")
  tab.set_frame_rate(4)
  wait(45s)
  tab.click("Compare recalls")
  tab.click("03:00")
  wait(30s)
  expect tab.texts(css(".delivery")) == ["25 kg from Barley Farm to Elm Mill at 02:36"]
  tab.click("Compare recalls")
  expect tab.count(css("tbody tr")) == 2
}

import test_tabs { BrowserTab, css, wait }
import ../testing/visits { open_page }

with test_tabs

fn number_in(tab: BrowserTab, selector: Str) -> F64 {
  tab.texts(css(selector))[0].words().list().filter_map(word => word.replace(",", "").to_float())[0]
}

test "one bin can have a routine of its own" {
  tab = open_page(is_playing: true)
  expect tab.texts(css("output")) == ["every 6 deliveries"]
  tab.type("Which bins", "Elm Mill")
  tab.type("Deliveries between emptyings", "7")
  expect tab.texts(css("output")) == ["never"]
  tab.type("Which bins", "Fen Mill")
  expect tab.texts(css("output")) == ["every 6 deliveries"]
  tab.type("Which bins", "all bins")
  expect tab.texts(css("output")) == ["at odd times"]
  tab.type("Deliveries between emptyings", "1")
  expect tab.texts(css("output")) == ["every 2 deliveries"]
}

test "emptying every bin each time shrinks the next recall to one sack, and costs sales" {
  tab = open_page(is_playing: true)
  wait(50s)
  (flagged, sold) = (number_in(tab, ".flagged"), number_in(tab, ".cost"))
  tab.type("Deliveries between emptyings", "0")
  wait(100s)
  expect flagged > 300.0 and number_in(tab, ".flagged") == 25.5
  expect number_in(tab, ".cost") < sold * 0.85
}

test "notices by phone reach everyone at once, and with no inspector nothing is recalled unasked" {
  tab = open_page(is_playing: true)
  tab.click("An inspector acts if you don't")
  tab.click("Phone")
  wait(12s)
  expect tab.is_visible("No recall yet")
  tab.click("Recall that sack")
  wait(4s)
  expect number_in(tab, ".recall h2") == 9.0
}

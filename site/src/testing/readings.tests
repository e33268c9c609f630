// What the page says, read back from its words.
import test_tabs { BrowserTab, css }

pub fn names(tab: BrowserTab) -> List<Text> { tab.texts(css(".name")) }

// What Housekeeping says of the bins that are chosen.
pub fn shown_setting(tab: BrowserTab) -> Text { tab.texts(css("output")).join("|") }

// The card of the delivery that's pointed at: what it is, and then what a recall would flag.
pub fn card(tab: BrowserTab) -> List<Text> { tab.texts(css(".pointed p, .pointed strong")) }

pub fn warnings(tab: BrowserTab) -> List<Text> { tab.texts(css(".toasts [data-kind=warning]")) }

// What the page says was removed, if Undo is on offer.
pub fn offered(tab: BrowserTab) -> Text? {
  said = tab.texts(css(".offer p")).join("")
  expect tab.is_visible("Undo") == not said.is_empty()
  if said.is_empty() { none } else { said }
}

// The recall's heading, its flagged weight, and then its five parts.
pub fn panel(tab: BrowserTab) -> List<Text> {
  tab.texts(css(".recall h2, .flagged strong, .recall dd"))
}

// The cells of the table of recalls, which is opened and closed again.
pub fn recall_cells(tab: BrowserTab) -> List<Text> {
  tab.click("Compare recalls")
  cells = tab.texts(css("tbody td"))
  tab.click("Close")
  cells
}

// ## Weights

// The first weight in some text, such as "1,306.7 kg" or "857,596 g".
pub fn grams_in(text: Str) -> Int {
  parts = text.replace(",", "").words().list()
  unit = parts.find_where(word => word is "kg" | "g") else panic("there's no weight")
  number = parts[unit - 1].to_float() else panic("there's no number")
  if parts[unit] == "g" {
    return parts[unit - 1].to_int() else panic("grams are whole")
  }

  (number * 1000.0).round().to_int() else panic("it's too large")
}

// The five lines of "Every gram accounted for", in grams.
pub fn balance(tab: BrowserTab) -> List<Int> { tab.texts(css(".balance dd")).map(grams_in) }

pub fn balance_line(tab: BrowserTab, label: Str) -> Int {
  grams_in(tab.texts(css(".balance dl div")).filter(line => line.starts_with(label))[0])
}

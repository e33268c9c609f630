// A press that's meant for a button, or to close something, leaves what's under it alone.
import shading { Vec2, vec2 }
import test_tabs { BrowserTab, css, wait }
import ../testing/controls { bin_menu, tap_map }
import ../testing/drills { run_drill, toggle_row, watch_trial }
import ../testing/pictures { drag, tap, thread_named }
import ../testing/visits { open_with_pictures }
import ../testing/worlds { door_of, elm_mill, opening_world }

with test_tabs

const key_popup = ".floating-panel .key"

fn open_colors(tab: BrowserTab) {
  tab.click("Colors")
  expect tab.is_visible(css(key_popup))
}

test "the click that closes Colors recalls nothing, and the next one does" {
  set_time_limit(480s)
  tab = open_with_pictures()
  bead = thread_named(tab, opening_world(), "from Alder Farm to Elm Mill at 02:43").from
  open_colors(tab)
  tap(tab, "#chart", bead)
  expect not tab.is_visible(css(key_popup)) and tab.is_visible("No recall yet")
  tap(tab, "#chart", bead)
  expect tab.texts(css(".flagged strong")) == ["134.8 kg"]
}

test "the click that closes Colors removes and builds nothing, and the next one does" {
  set_time_limit(480s)
  tab = open_with_pictures()
  for (tool, place, left) in [("Remove", door_of(elm_mill), 14), ("Shop", vec2(44, 42), 15)] {
    before = tab.texts(css(".name, .offer"))
    tab.click(tool)
    open_colors(tab)
    tap_map(tab, place)
    expect not tab.is_visible(css(key_popup)) and tab.texts(css(".name, .offer")) == before
    tap_map(tab, place)
    expect tab.count(css(".name")) == left and tab.is_visible("Undo")
  }
}

test "a double click on Back to now recalls nothing, and a later click there does" {
  set_time_limit(480s)
  tab = open_with_pictures()
  drag(tab, "#chart", vec2(300, 100), vec2(550, 100))
  (button, chart) = (tab.bounding_box("Back to now"), tab.bounding_box(css("#chart")))
  under = vec2(F32(button.x + 30.0 - chart.x), F32(button.y + button.height - 3.0 - chart.y))
  tab.point_at("Back to now", 30.0, button.height - 3.0)
  for _ in 0..2 {
    tab.pointer_down()
    tab.pointer_up()
    wait(200ms)
  }

  expect not tab.is_visible("Back to now") and tab.is_visible("No recall yet")
  wait(600ms)
  tap(tab, "#chart", under)
  expect tab.texts(css(".delivery")) == ["25 kg from Alder Farm to Dove Mill at 02:51"]
}

// ## Every way of closing something

type Hand = mouse | finger

// Presses whatever is on top at a place in the window.
fn press(tab: BrowserTab, hand: Hand, at: Vec2) {
  top = css(if tab.is_visible(css("dialog")) { "dialog" } else { "body" })
  box = tab.bounding_box(top)
  (x, y) = (F64(at.x) - box.x, F64(at.y) - box.y)
  if hand == :mouse {
    tab.point_at(top, x, y)
    tab.pointer_down()
    tab.pointer_up()
  } else {
    tab.finger_down(top, x, y)
    tab.finger_up()
  }

  wait(150ms)
}

fn middle_of(tab: BrowserTab, target: Str) -> Vec2 {
  box = tab.bounding_box(target)
  vec2(F32(box.x + box.width / 2.0), F32(box.y + box.height / 2.0))
}

// With a building tool taken up, a tap on the map builds, gives a warning or chooses a bin.
fn outcome(tab: BrowserTab) -> List<Text> {
  tab.texts(css(".name, .offer, .recall h2, .delivery, .toast")) + [tab.value(bin_menu)]
}

// The window is tall, so that the lab's button shows below all that can be opened.
test "whatever is open, the press that closes it does nothing to the valley, and a later one does" {
  set_time_limit(480s)
  (tab, hand) = (open_with_pictures(width: 700, height: 1100), each(Hand.all))
  tab.click("Shop")
  (map, chart) = (tab.bounding_box(css("#map")), tab.bounding_box(css("#chart")))
  for at in [
    middle_of(tab, "Recall that sack"),
    vec2(F32(chart.width) - 60, F32(chart.y + chart.height) - 8),
    vec2(10, F32(map.y) + 60),
  ] {
    before = outcome(tab)
    for opener in ["Start over", "Compare recalls", "Drill", "Colors"] {
      tab.click(opener)
      expect tab.is_visible(css("dialog, .floating-panel"))
      press(tab, hand, at)
      expect not tab.is_visible(css("dialog, .floating-panel")) and outcome(tab) == before
    }

    press(tab, hand, at)
    expect outcome(tab) != before
  }
}

test "a second finger that comes down as Colors closes isn't a tap" {
  set_time_limit(480s)
  tab = open_with_pictures()
  bead = thread_named(tab, opening_world(), "from Alder Farm to Elm Mill at 02:43").from
  open_colors(tab)
  tab.finger_down(css("#chart"), 300.0, 100.0)
  tab.finger_down(css("#chart"), F64(bead.x), F64(bead.y), finger: 2)
  tab.finger_up(2)
  tab.finger_up()
  expect not tab.is_visible(css(key_popup)) and tab.is_visible("No recall yet")
}

// Something is open, and the first press at this place closes it.
fn press_repeatedly(tab: BrowserTab, hand: Hand, at: Vec2) {
  press(tab, hand, at)
  expect not tab.is_visible(css("dialog, [role=menu], .banner"))
  before = outcome(tab)
  for slip in [vec2(2, 1), vec2(0, 3), vec2(1, 1), vec2(3, 0)] {
    press(tab, hand, at + slip)
    expect outcome(tab) == before
  }

  wait(600ms)
  press(tab, hand, at)
  expect outcome(tab) != before
  if tab.is_visible("Dismiss") { tab.click("Dismiss") }
}

test "whichever button goes at the first press, quick ones after it leave the valley alone" {
  set_time_limit(480s)
  (tab, hand) = (open_with_pictures(width: 700, height: 1100), each(Hand.all))
  tab.click("Shop")
  tab.click("Start over")
  press_repeatedly(tab, hand, middle_of(tab, "Market towns"))

  tab.click("Drill")
  press_repeatedly(tab, hand, vec2(10, 200))

  tab.click("Compare recalls")
  press_repeatedly(tab, hand, middle_of(tab, "Close"))

  run_drill(tab)
  toggle_row(tab, 1, "every 6 deliveries")
  watch_trial(tab, 7)
  press_repeatedly(tab, hand, middle_of(tab, "Back to my valley"))
}

test "with Colors open, other buttons work, and so does the keyboard after a stray press" {
  set_time_limit(480s)
  tab = open_with_pictures()
  open_colors(tab)
  tab.click("Phone")
  expect not tab.is_visible(css(key_popup)) and tab.attribute("Phone", "aria-pressed") == "true"
  tab.press_in("Recall that sack", "enter")
  expect tab.texts(css(".recall h2")) == ["Recalling: 1 business told"]
}

// Tells a stray press from one that's meant for what it lands on. Whatever recalls, builds or
// removes at a press asks here first, since a recall can't be taken back.
import browser

// Whether the latest press closed Colors, or repeated one on a button that has since gone, as
// the second half of a double click does.
pub var is_stray = false

// A click that counts no presses came from the keyboard.
pub fn is_stray_click(event: PointerEvent) -> Bool { @is_stray and event.click_count > 0 }

// How soon, and how near in CSS pixels, a press has to be to repeat the last.
const double_click_time = 500ms
const reach = 30.0

// `control` is a button, or a dialog, whose backdrop closes it.
data Press { control: Element, event: browser.PointerEvent }

var recent: Press? = none

// Colors closes as a press begins, and lets it go on to the page. So this has to listen first.
pub fn watch() { window.on_pointerdown(event => judge(event), capture: true) }

fn judge(event: browser.PointerEvent) {
  // A second finger is part of the first one's gesture.
  if not event.is_primary { return }
  if @recent is some(last) and not last.control.is_connected and are_near(last.event, event) {
    @is_stray = true
    remember(Press { control: last.control, event })
  } else {
    @is_stray = is_colors_open()
    pressed = event.target?.as<Element>()?.closest("button, dialog")
    remember(pressed.map(control => Press { control, event }))
  }
}

// Colors is the page's only popover, and this is the markup of one that's open. A menu needn't be
// looked for, since it blocks the page, and so the press that closes it reaches nothing else.
fn is_colors_open() -> Bool {
  document.query_selector(".floating-panel [role=dialog]") is not none
}

fn are_near(one: browser.PointerEvent, other: browser.PointerEvent) -> Bool {
  max((one.client_x - other.client_x).abs(), (one.client_y - other.client_y).abs()) <= reach
}

action remember(press: Press?) {
  restart if running

  @recent = press
  await sleep(double_click_time)

  // If the button kept the page busy, a press that was made in time is still waiting its turn.
  _ = await Window.next_frame()
  @recent = none
}

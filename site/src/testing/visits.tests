// Opening the page, and letting its clock run.
import test_tabs { BrowserTab, becomes_true, css, open_blank_tab, role, wait }
import ../page/keeping
import ../town/clock
import ../town/setup { Setup }
import ../town/world { World }

// ## Opening

// What the browser has when a tab opens. A test's tabs share their storage, so a later one finds
// what an earlier one kept only with `as_left`.
pub type Kept = nothing | as_left | setup(Setup) | text(Text)

// The page with no GPU, which is quick, and enough for its words and controls. It asks for reduced
// motion unless it `is_playing`, so it's paused at 02:54 on the world that `opening_world` gives.
pub fn open_page(kept: Kept = :nothing, is_playing: Bool = false) -> BrowserTab {
  tab = blank_tab(kept)
  if not is_playing { tab.set_reduced_motion(true) }
  tab.set_frame_rate(4)
  tab.visit("/")
  tab
}

// The page with a software GPU, for a test that points at the map or the chart, or looks at them.
// It's paused, and paints nothing until `draw_frame`.
pub fn open_with_pictures(
  width: Int = 1280,
  height: Int = 720,
  kept: Kept = :nothing,
) -> BrowserTab {
  tab = blank_tab(kept)
  tab.add_gpu()
  tab.set_reduced_motion(true)
  tab.resize(width, height)
  tab.set_frame_rate(10)
  tab.set_gpu_drawing(false)
  tab.visit("/")
  wait(200ms)
  tab
}

fn blank_tab(kept: Kept) -> BrowserTab {
  tab = open_blank_tab()
  match kept {
    :nothing => tab.store(:local, keeping.storage_key, none)
    :as_left => {}
    :setup(it) => tab.store(:local, keeping.storage_key, it.written())
    :text(it) => tab.store(:local, keeping.storage_key, it)
  }

  tab
}

pub fn reload(tab: BrowserTab) {
  tab.reload()
  wait(200ms)
}

// What a reload would open on.
pub fn stored(tab: BrowserTab) -> Setup {
  Setup.read(tab.stored(:local, keeping.storage_key) else panic("nothing is kept"))
    else panic("it can't be read")
}

// ## Playing

pub fn time_of(tab: BrowserTab) -> Text { tab.texts(role(:timer)).join("") }

pub fn tick_of(tab: BrowserTab) -> Int {
  (tab.attribute(role(:timer), "data-tick") else "").to_int() else panic("no tick shows")
}

pub fn is_recall_over(tab: BrowserTab) -> Bool { tab.has_text(css(".recall h2"), "Recall over") }

pub fn is_trial_over(tab: BrowserTab) -> Bool {
  tab.texts(css(".banner")).any(text => text.contains("This trial is over."))
}

// Plays a paused page until something is so, and pauses it again, as a trial does itself at its
// end.
pub fn play_until(tab: BrowserTab, condition: fn() -> Bool, within: Duration = 30s) {
  tab.click("Play")
  expect becomes_true(within, condition)
  if not is_trial_over(tab) { tab.click("Pause") }
}

// Brings a test's own copy of the page's world up to the page's clock.
pub fn catch_up(tab: BrowserTab, edit world: World) { world.run_for(tick_of(tab) - world.now) }

// Plays a paused page for some seconds, and checks that its clock has kept time with the copy's.
pub fn play_for(tab: BrowserTab, edit world: World, seconds: Int, speed: Int = 1) {
  due = world.now + seconds * speed * clock.second
  tab.click("Play")
  wait(1s * seconds)
  tab.click("Pause")
  catch_up(tab, edit world)
  expect (world.now - due).abs() <= 4 * speed and time_of(tab) == clock.time_of_day(world.now)
}

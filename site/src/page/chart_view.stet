// The chart of records, with its names and times.
import browser
import extra/gestures
import ../draw/chart
import ../draw/sheet { Sheet, left_margin }
import ../draw/stepping { Way }
import ../town/clock
import ../town/goods { DeliveryId }
import ../town/recalls { RecallId }
import ./aim
import ./focus
import ./pace
import ./pointed { PointedCard }
import ./presses
import ./screen
import ./valley

var surface: HTMLCanvasElement? = none
var page = Sheet {}
var pointers = gestures.Pointers.new()

live hover = if aim.current is :pointer_on_chart(at) { some(at) } else { none }

// The delivery that the arrow keys have come to.
live picked = if aim.current == :keys_on_chart { focus.pointed } else { none }

// How far in from the chart's ends a delivery is put when it's brought into view.
const inset: F32 = 30

fn scroll(pixels: F64) {
  aim.drop_keys()
  until = max(@page.until + F32(pixels) / @page.pixels_per_second(), 20)
  focus.hold_chart(until)
  @page.until = min(until, pace.time())
}

// Takes the chart back to an earlier recall, from its delivery on.
pub fn look_back(id: RecallId) {
  focus.look_into(id)
  sent = valley.game.world.deliveries.all[valley.game.world.recalls[id].delivery].trip.sent
  focus.hold_chart(@page.until_with(sent, at: left_margin + inset))
}

fn move(event: PointerEvent) {
  if @pointers.move(event) is some(motion) {
    scroll(-motion.dx)
    aim.set(:nowhere)
  } else if not event.touch {
    aim.set(:pointer_on_chart(screen.place_of(event)))
  }
}

fn lift(event: PointerEvent) {
  if @pointers.lift(event)
      and @page.delivery_at(valley.game.world, screen.place_of(event)) is some(id) {
    valley.recall(id)
  }
}

fn press_key(event: KeyEvent) {
  if event.ctrl or event.alt or event.meta { return }
  times = if event.shift { 10 } else { 1 }
  match event.key {
    "ArrowLeft" => step(:earlier, times)
    "ArrowRight" => step(:later, times)
    "ArrowUp" => step(:above, times)
    "ArrowDown" => step(:below, times)
    "Enter" | " " => if @picked is some(id) { valley.recall(id) }
    "Escape" => {
      aim.drop_keys()
      focus.hold_chart(none)
    }
    else => return
  }

  event.prevent_default()
}

// The first press picks the latest delivery that shows.
fn step(way: Way, times: Int) {
  var next =
    @picked else stepping.start(valley.game.world, @page.tick_at(@page.right())) else return
  if @picked is not none {
    for _ in 0..times { next = stepping.step(valley.game.world, next, way) }
  }

  aim.set(:keys_on_chart)
  focus.point_at(next)
}

fn keep_in_view(id: DeliveryId) {
  sent = valley.game.world.deliveries.all[id].trip.sent
  if @page.x(sent) < left_margin + inset / 2 {
    focus.hold_chart(@page.until_with(sent, at: left_margin + inset))
  } else if @page.x(sent) > @page.right() {
    focus.hold_chart(@page.until_with(sent, at: @page.right() - inset))
  }
}

task paint {
  run while screen.has_gpu == true and @surface is some(canvas)

  loop {
    @page = Sheet.of(valley.game.world, screen.fit(canvas), focus.held_at else pace.time())

    // The chart moves under a pointer that's still, so this is asked at each frame.
    if @hover is some(at) { focus.point_at(@page.delivery_at(valley.game.world, at)) }
    if @picked is some(id) { keep_in_view(id) }
    chart.draw(canvas, @page, chart.figures(valley.scene_of(valley.game.world), @page))
    _ = await Window.next_frame()
  }
}

pub view ChartView() {
  <div class="chart">
    <canvas
      id="chart"
      role="application"
      tabindex="0"
      aria-label="A chart of past deliveries, with a lane for each business"
      class.pointing={focus.preview is not none}
      on.mount={@surface = element}
      on.pointerdown={if event.button == 0 and not presses.is_stray { @pointers.press(event) }}
      on.pointermove={move(event)}
      on.pointerup={lift(event)}
      on.pointercancel={@pointers.cancel(event)}
      on.pointerleave={aim.drop_pointer()}
      on.wheel.prevent={scroll(event.dx + event.dy)}
      on.keydown={press_key(event)}
      on.blur={aim.drop_keys()}
    ></canvas>
    if @picked is none {
      <p class="keys">
        "Arrows pick a delivery, and go further with Shift. Escape comes back to now."
      </p>
    }
    <Lanes/>
    <Times/>
    if @hover is some(at) { <PointedCard at={at} window={@page.window}/> }
    if @picked is some(id) and @page.thread_of(valley.game.world, id) is some(thread) {
      <PointedCard at={thread.from} window={@page.window}/>
    }
    if focus.held_at is not none {
      <button class="small to-now" on.click={focus.hold_chart(none)}>"Back to now"</button>
    }
  </div>
}

view Lanes() {
  live lanes = @page.lanes.map((id, y) => (id, y))
  live font_size = min(@page.lane_height, 11)

  for (id, y) in @lanes key id {
    business = valley.network.businesses.get(id) else continue
    <span
      class="lane"
      class.closed={not business.is_open}
      style.top="{y}px"
      style.font-size="{@font_size}px"
    >
      {business.name}
    </span>
  }
}

view Times() {
  for mark in @page.marks() {
    <span class="time" style.left="{@page.x(mark)}px">{clock.time_of_day(mark)}</span>
  }
}

// The chart of records, with its names and times.
import browser
import shading { Vec2 }
import extra/gestures
import ../draw/chart
import ../draw/sheet { Sheet, left_margin }
import ../town/clock
import ../town/recalls { RecallId }
import ./aim
import ./pointed { PointedCard }
import ./screen
import ./valley

var surface: HTMLCanvasElement? = none
var page = Sheet {}
var pointers = gestures.Pointers.new()

live hover = if aim.current is :pointer_on_chart(at) { some(at) } else { none }

fn scroll(pixels: F64) {
  until = max(@page.until + F32(pixels) / @page.pixels_per_second(), 20)
  valley.hold_chart(until)
  @page.until = min(until, valley.time())
}

// Takes the chart back to an earlier recall, from its delivery on.
pub fn look_back(id: RecallId) {
  valley.focus_on(id)
  sent = valley.game.world.deliveries.all[valley.game.world.recalls[id].delivery].trip.sent
  valley.hold_chart(@page.until_with(sent, at: left_margin + 30))
}

fn move(event: PointerEvent) {
  if @pointers.move(event) is some(motion) {
    scroll(-motion.dx)
    aim.set(:nowhere)
  } else if not event.touch {
    aim.set(:pointer_on_chart(screen.place_of(event)))
  }
}

fn lift(event: PointerEvent) {
  if @pointers.lift(event)
      and @page.delivery_at(valley.game.world, screen.place_of(event)) is some(id) {
    valley.recall(id)
  }
}

task paint {
  run while screen.has_gpu == true and @surface is some(canvas)

  loop {
    @page = Sheet.of(valley.game.world, screen.fit(canvas), valley.held_at else valley.time())

    // The chart moves under a pointer that's still, so this is asked at each frame.
    if @hover is some(at) { valley.point_at(@page.delivery_at(valley.game.world, at)) }
    chart.draw(canvas, @page, chart.figures(valley.scene_of(valley.game.world), @page))
    _ = await Window.next_frame()
  }
}

pub view ChartView() {
  <div class="chart">
    <canvas
      id="chart"
      role="img"
      aria-label="A chart of past deliveries, with a lane for each business"
      class.pointing={valley.preview is not none}
      on.mount={@surface = element}
      on.pointerdown={if event.button == 0 { @pointers.press(event) }}
      on.pointermove={move(event)}
      on.pointerup={lift(event)}
      on.pointercancel={@pointers.cancel(event)}
      on.pointerleave={aim.drop_pointer()}
      on.wheel.prevent={scroll(event.dx + event.dy)}
    ></canvas>
    <Lanes/>
    <Times/>
    if @hover is some(at) { <PointedCard at={at} window={@page.window}/> }
    if valley.held_at is not none {
      <button class="small to-now" on.click={valley.hold_chart(none)}>"Back to now"</button>
    }
  </div>
}

view Lanes() {
  live lanes = @page.lanes.map((id, y) => (id, y))
  live font_size = min(@page.lane_height, 11)

  for (id, y) in @lanes key id {
    business = valley.network.businesses.get(id) else continue
    <span
      class="lane"
      class.closed={not business.is_open}
      style.top="{y}px"
      style.font-size="{@font_size}px"
    >
      {business.name}
    </span>
  }
}

view Times() {
  for mark in @page.marks() {
    <span class="time" style.left="{@page.x(mark)}px">{clock.time_of_day(mark)}</span>
  }
}

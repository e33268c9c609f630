// The chart of records, with its names and times.
import browser
import ../draw/chart
import ../draw/sheet { Sheet }
import ../town/clock
import ./screen
import ./valley

var surface: HTMLCanvasElement? = none
var page = Sheet {}

task paint {
  run while screen.has_gpu == true and @surface is some(canvas)

  loop {
    @page = Sheet.of(valley.world, screen.fit(canvas), valley.time())
    chart.draw(canvas, @page, chart.figures(valley.scene_of(valley.world), @page))
    _ = await Window.next_frame()
  }
}

pub view ChartView() {
  <div class="chart">
    <canvas
      id="chart"
      role="img"
      aria-label="A chart of past deliveries, with a lane for each business"
      on.mount={@surface = element}
    ></canvas>
    <Lanes/>
    <Times/>
  </div>
}

view Lanes() {
  live lanes = @page.lanes.map((id, y) => (id, y))
  live font_size = min(@page.lane_height, 11)

  for (id, y) in @lanes key id {
    business = valley.network.businesses.get(id) else continue
    <span
      class="lane"
      class.closed={not business.is_open}
      style.top="{y}px"
      style.font-size="{@font_size}px"
    >
      {business.name}
    </span>
  }
}

view Times() {
  for mark in @page.marks() {
    <span class="time" style.left="{@page.x(mark)}px">{clock.time_of_day(mark)}</span>
  }
}

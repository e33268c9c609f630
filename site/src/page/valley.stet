// The one world that the page shows, and everything that changes it.
import ../town/clock { second }
import ../town/layouts { Layout }
import ../town/world { World }

// A world opens with some history behind it, so that there are deliveries to recall.
pub fn opening(layout: Layout) -> World {
  var opened = World(layout.network(), :every_6, 7)
  opened.run_for(54 * second)
  opened
}

pub var world = opening(:market_towns)

pub var is_paused = Window.matches_media("(prefers-reduced-motion: reduce)")

// How much of the next tick has passed.
var part_tick = 0.0

// The world's time in seconds, which moves smoothly between ticks.
pub fn time() -> F32 { clock.seconds(@world.now) + F32(@part_tick) / F32(second) }

task pass_time {
  run while not @is_paused

  var last_frame = await Window.next_frame()
  loop {
    now = await Window.next_frame()

    // A hidden tab gets no frames, so the gap is limited.
    @part_tick += min(now - last_frame, 250.0) / 1000.0 * F64(second)
    last_frame = now
    while @part_tick >= 1.0 {
      @world.step()
      @part_tick -= 1.0
    }
  }
}

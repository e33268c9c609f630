// How time passes for the world that's on the screen.
import ../town/clock { second }
import ./valley
import ./watching

// `part_tick` is how much of the next tick has passed.
pub data Pace { is_paused: Bool, is_fast: Bool = false, part_tick: F64 = 0.0 }

pub fn starts_paused() -> Bool { Window.matches_media("(prefers-reduced-motion: reduce)") }

pub var current = Pace { is_paused: starts_paused() }

pub fn set(next: Pace) { @current = next }

pub live is_paused = @current.is_paused

pub fn toggle_pause() {
  if watching.is_over { return }
  @current.is_paused = not @is_paused
  valley.refresh_weights()
}

pub live is_fast = @current.is_fast

pub fn toggle_speed() { @current.is_fast = not @is_fast }

// The world's time in seconds, which moves smoothly between ticks.
pub fn time() -> F32 {
  clock.seconds(valley.game.world.now) + F32(@current.part_tick) / F32(second)
}

task pass_time {
  run while not @is_paused

  var last_frame = await Window.next_frame()
  loop {
    now = await Window.next_frame()
    speed = if @is_fast { 3.0 } else { 1.0 }

    // A hidden tab gets no frames, so the gap is limited.
    @current.part_tick += min(now - last_frame, 250.0) / 1000.0 * F64(second) * speed
    last_frame = now
    while @current.part_tick >= 1.0 {
      valley.step()
      @current.part_tick -= 1.0
      if watching.is_over { @current = Pace { is_paused: true, is_fast: @is_fast } }
    }

    valley.refresh_weights()
  }
}

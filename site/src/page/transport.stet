// The clock, and the buttons that stop it or speed it up.
import icons { Icon }
import ../town/clock
import ./pace
import ./valley
import ./watching

pub view Transport() {
  live time = clock.time_of_day(valley.game.world.now)
  live label = if pace.is_paused { "Play" } else { "Pause" }

  <div class="row transport">
    <span class="number" role="timer" data-tick={valley.game.world.now}>{@time}</span>
    <button
      class="icon ghost"
      aria-label={@label}
      data-tip={@label}
      aria-disabled={watching.is_over}
      on.click={pace.toggle_pause()}
    >
      <Icon name={if pace.is_paused { icons.play } else { icons.pause }}/>
    </button>
    <button
      class="icon ghost"
      aria-label="Fast forward"
      data-tip="Fast forward"
      aria-pressed={pace.is_fast}
      on.click={pace.toggle_speed()}
    >
      <Icon name={icons.fast_forward}/>
    </button>
  </div>
}

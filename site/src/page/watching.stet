// Watching one of a drill's trials in place of the trainee's valley, and the banner that says so.
import icons { Icon }
import ../town/drill { Setting }
import ../town/goods { DeliveryId }
import ../town/shelf { Finished }
import ../town/trial { Sack }
import ./aim
import ./map_view
import ./valley
import ./words

// It has its own description, since a drill that's still running may push its drill off the shelf.
pub data Watched { number: Int, setting: Setting, sack: DeliveryId, described: Text }

pub var current: Watched? = none

pub fn Watched.of(shown: Finished, setting: Setting, sack: Sack) -> Watched {
  described = words.describe_sack(shown.drill, sack)
  Watched { number: shown.number, setting, sack: sack.id, described }
}

pub fn watch(shown: Finished, setting: Setting, sack: Sack) {
  aim.set(:nowhere)
  map_view.set_view_aside()
  valley.watch(trial.opening(shown.drill.setup_for(setting), sack, shown.drill.wait))
  @current = Watched.of(shown, setting, sack)
}

fn go_back() {
  aim.set(:nowhere)
  map_view.restore_view()
  valley.stop_watching()
  @current = none
  Window.focus("drill")
}

pub view Banner() {
  watched = @current else return

  <div class="banner">
    <Icon name={icons.eye}/>
    <p role="status">
      <strong>"Watching drill {watched.number}, {watched.setting.title()}:"</strong>
      " {watched.described}."
      if valley.is_trial_over { " This trial is over." }
    </p>
    <button class="small primary" on.click={go_back()}>"Back to my valley"</button>
  </div>
}

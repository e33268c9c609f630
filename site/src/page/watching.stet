// Watching one of a drill's trials in place of the trainee's valley, and the banner that says so.
import icons { Icon }
import ../draw/lens { Lens }
import ../town/drill { Setting }
import ../town/game { Game }
import ../town/goods { DeliveryId }
import ../town/shelf { Finished }
import ../town/trial { Sack }
import ./aim
import ./drawing
import ./focus { Focus }
import ./map_view
import ./pace { Pace }
import ./valley
import ./words

// It has its own description, since a drill that's still running may push its drill off the shelf.
pub data Watched { number: Int, setting: Setting, sack: DeliveryId, described: Text }

pub fn Watched.of(shown: Finished, setting: Setting, sack: Sack) -> Watched {
  described = words.describe_sack(shown.drill, sack)
  Watched { number: shown.number, setting, sack: sack.id, described }
}

// All that belongs to one valley, and waits with it. Whatever else should wait goes in one of
// these.
data Valley { game: Game, focus: Focus, pace: Pace, lens: Lens }

// The trial that's on the screen, and the trainee's valley as it was when a trial took its place.
data Viewing { watched: Watched, waiting: Valley }

var viewing: Viewing? = none

pub live current = @viewing?.watched

pub live is_on = @viewing is not none

pub live is_over = @is_on and trial.is_over(valley.game)

// Puts a valley on the screen, and returns the one that was there. Nothing stays in hand.
fn swap_in(take next: Valley) -> Valley {
  aim.set(:nowhere)
  drawing.set_drag(none)
  replaced = Valley {
    game: valley.game,
    focus: focus.current,
    pace: pace.current,
    lens: map_view.lens,
  }

  pace.set(next.pace)
  map_view.set_lens(next.lens)
  valley.switch_to(next.game, attended: next.focus)
  replaced
}

pub fn watch(shown: Finished, setting: Setting, sack: Sack) {
  replaced = swap_in(Valley {
    game: trial.opening(shown.drill.setup_for(setting), sack, shown.drill.wait),
    focus: Focus { recall: trial.only_recall },
    pace: Pace { is_paused: pace.starts_paused(), is_fast: pace.is_fast },
    lens: Lens { window: map_view.lens.window },
  })

  // One trial may follow another, while the same valley waits.
  waiting = @viewing?.waiting else replaced
  @viewing = Viewing { watched: Watched.of(shown, setting, sack), waiting }
}

fn go_back() {
  ended = @viewing.take() else return
  _ = swap_in(ended.waiting)
  Window.focus("drill")
}

pub view Banner() {
  watched = @current else return

  <div class="banner">
    <Icon name={icons.eye}/>
    <p role="status">
      <strong>"Watching drill {watched.number}, {watched.setting.title()}:"</strong>
      " {watched.described}."
      if @is_over { " This trial is over." }
    </p>
    <button class="small primary" on.click={go_back()}>"Back to my valley"</button>
  </div>
}

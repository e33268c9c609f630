// Housekeeping: how often bins are emptied, how notices are sent, and the two switches.
import icons { Icon }
import ../town/bin { Routine }
import ../town/clock { second }
import ../town/notices { Post }
import ./focus
import ./keeping
import ./valley
import ./watching
import ./words

// What was last set for all bins, which is what a new one starts with.
pub var usual_routine = keeping.opening.usual_routine

pub var shows_rye = keeping.opening.shows_rye

fn set_routine(routine: Routine) {
  if not valley.may_change() { return }
  if focus.chosen is some(id) {
    valley.change((edit game) => game.set_routine(id, routine))
  } else {
    @usual_routine = routine
    valley.change((edit game) => {
      for id in 0..game.world.bins.size { game.set_routine(id, routine) }
    })
  }

  valley.keep()
}

fn set_post(post: Post) {
  if not valley.may_change() or post == valley.game.world.post { return }
  valley.change((edit game) => game.set_post(post))
  valley.keep()
}

fn set_inspector(is_on_duty: Bool) {
  if not valley.may_change() { return }
  valley.change((edit game) => game.set_inspector(is_on_duty))
  valley.keep()
}

fn show_rye(is_shown: Bool) {
  if not valley.may_change() { return }
  @shows_rye = is_shown
  valley.keep()
}

pub view Settings() {
  <section class="settings">
    <h2><Icon name={icons.brush_cleaning}/>"Housekeeping"</h2>
    <Emptying/>
    <div class="line">
      "Notices go by"
      <div class="segmented" role="group" aria-label="Notices go by">
        for post in Post.all {
          <button
            class="small"
            aria-pressed={valley.game.world.post == post}
            disabled={watching.is_on}
            on.click={set_post(post)}
          >
            {post.title}
          </button>
        }
      </div>
    </div>
    <label>
      <input
        type="checkbox"
        role="switch"
        checked={@shows_rye}
        disabled={watching.is_on}
        on.change={show_rye(checked)}
      />
      <span>"Show where the " <b>"rye"</b> " really is"</span>
    </label>
    <label>
      <input
        type="checkbox"
        role="switch"
        checked={valley.game.world.has_inspector}
        disabled={watching.is_on}
        on.change={set_inspector(checked)}
      />
      <span>"An inspector acts if you don't"</span>
    </label>
  </section>
}

view Emptying() {
  live routine = if focus.chosen is some(id) {
    some(valley.game.world.bins[id].routine)
  } else {
    valley.game.world.shared_routine(@usual_routine)
  }

  live title = words.routine(@routine)
  live lately = words.kilograms(valley.game.world.sold_since(valley.game.world.now - 60 * second))

  <div class="line">
    "Empty"
    <select
      aria-label="Which bins"
      value={focus.chosen}
      disabled={watching.is_on}
      on.change={focus.choose(value)}
    >
      <option value="">"all bins"</option>
      for id, business in valley.network.businesses key id {
        if business.has_bin() { <option value={id}>{business.name}</option> }
      }
    </select>
    <output>{@title}</output>
  </div>
  <input
    type="range"
    aria-label="Deliveries between emptyings"
    aria-valuetext={@title}
    min="0"
    max={Routine.all.size - 1}
    value={Int(@routine else @usual_routine)}
    disabled={watching.is_on}
    on.input={if Routine.all.get(value) is some(picked) { set_routine(picked) }}
  />
  <p class="cost">
    "Emptying breaks the trail, but it costs time. The shops sold {@lately} in the last hour."
  </p>
}

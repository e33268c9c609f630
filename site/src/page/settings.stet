// How the businesses work: how often bins are emptied, and how notices are sent.
import icons { Icon }
import ../town/bin { Routine }
import ../town/clock { second }
import ../town/notices { Post }
import ./focus
import ./valley
import ./watching
import ./words

pub view Settings() {
  <section class="settings">
    <h2><Icon name={icons.brush_cleaning}/>"Housekeeping"</h2>
    <Emptying/>
    <div class="line">
      "Notices go by"
      <div class="segmented" role="group" aria-label="Notices go by">
        for post in Post.all {
          <button
            class="small"
            aria-pressed={valley.game.world.post == post}
            disabled={watching.is_on}
            on.click={valley.set_post(post)}
          >
            {post.title}
          </button>
        }
      </div>
    </div>
    <label>
      <input
        type="checkbox"
        role="switch"
        checked={valley.shows_rye}
        disabled={watching.is_on}
        on.change={valley.show_rye(checked)}
      />
      <span>"Show where the " <b>"rye"</b> " really is"</span>
    </label>
    <label>
      <input
        type="checkbox"
        role="switch"
        checked={valley.game.world.has_inspector}
        disabled={watching.is_on}
        on.change={valley.set_inspector(checked)}
      />
      <span>"An inspector acts if you don't"</span>
    </label>
  </section>
}

view Emptying() {
  live routine = valley.chosen_routine
  live title = words.routine(@routine)
  live lately = words.kilograms(valley.game.world.sold_since(valley.game.world.now - 60 * second))

  <div class="line">
    "Empty"
    <select
      aria-label="Which bins"
      value={focus.chosen}
      disabled={watching.is_on}
      on.change={focus.choose(value)}
    >
      <option value="">"all bins"</option>
      for id, business in valley.network.businesses key id {
        if business.has_bin() { <option value={id}>{business.name}</option> }
      }
    </select>
    <output>{@title}</output>
  </div>
  <input
    type="range"
    aria-label="Deliveries between emptyings"
    aria-valuetext={@title}
    min="0"
    max={Routine.all.size - 1}
    value={Int(@routine else valley.usual_routine)}
    disabled={watching.is_on}
    on.input={if Routine.all.get(value) is some(picked) { valley.set_routine(picked) }}
  />
  <p class="cost">
    "Emptying breaks the trail, but it costs time. The shops sold {@lately} in the last hour."
  </p>
}

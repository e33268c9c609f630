// The one world that the page shows, and everything that changes it. That's the trainee's own
// valley, unless a drill's trial is being watched.
import shading { Vec2 }
import widgets/toasts
import ../draw/scene { Scene }
import ../rules/ledger { BusinessId }
import ../town/bin { Routine }
import ../town/clock { second }
import ../town/game { Game }
import ../town/goods { DeliveryId }
import ../town/layouts { Layout }
import ../town/network { Kind, Part }
import ../town/notices { Post }
import ../town/preview { Preview }
import ../town/recalls { RecallId }
import ../town/setup { Setup }
import ../town/trial
import ../town/world { World }
import ./book { Book }
import ./keeping

pub var game = Game.of(keeping.opening, most_lots: Book.most_lots())

pub live network = @game.world.network

fn starts_paused() -> Bool { Window.matches_media("(prefers-reduced-motion: reduce)") }

pub var is_paused = starts_paused()

pub var is_fast = false

pub fn toggle_pause() {
  if @is_trial_over { return }
  @is_paused = not @is_paused
  if @is_paused { @game.recount() }
}

pub fn toggle_speed() { @is_fast = not @is_fast }

// The recall that's being looked into.
pub var focus: RecallId? = none

pub fn focus_on(id: RecallId) { @focus = id }

pub var pointed: DeliveryId? = none

pub live preview = @pointed.map(id => Preview.of(@game.world, id))

pub fn point_at(delivery: DeliveryId?) { @pointed = delivery }

pub fn recall(delivery: DeliveryId) {
  if not may_change() { return }
  @focus = @game.recall(delivery)
}

// The time at the chart's right end, once it has been taken back. Otherwise it follows the clock.
pub var held_at: F32? = none

pub fn hold_chart(until: F32?) {
  @held_at = if until is some(then) and then < time() { then } else { none }
}

// All that a reload would keep.
pub fn setup_now() -> Setup {
  Setup.of(@game.world, @usual_routine, shows_rye: @shows_rye, is_drawn: @is_drawn)
}

// Each change to the settings or the network ends with this. What changes nothing doesn't, or it
// would take the place of another tab's work.
fn keep() { keeping.keep(setup_now()) }

// ## Settings

pub var shows_rye = keeping.opening.shows_rye

// The business whose bin is being set, or none for all of them.
pub var chosen: BusinessId? = none

// What was last set for all bins, which is what a new one starts with.
pub var usual_routine = keeping.opening.usual_routine

pub live chosen_routine = if @chosen is some(id) {
  some(@game.world.bins[id].routine)
} else {
  @game.world.shared_routine(@usual_routine)
}

pub fn choose(business: BusinessId?) { @chosen = business }

pub fn set_routine(routine: Routine) {
  if not may_change() { return }
  if @chosen is some(id) {
    @game.set_routine(id, routine)
  } else {
    @usual_routine = routine
    for id in 0..@game.world.bins.size { @game.set_routine(id, routine) }
  }

  keep()
}

pub fn set_post(post: Post) {
  if not may_change() or post == @game.world.post { return }
  @game.set_post(post)
  keep()
}

pub fn set_inspector(is_on_duty: Bool) {
  if not may_change() { return }
  @game.set_inspector(is_on_duty)
  keep()
}

pub fn show_rye(is_shown: Bool) {
  if not may_change() { return }
  @shows_rye = is_shown
  keep()
}

// ## Drawing the network

// A drag that starts on a business moves it or draws a road. `grip` is from the pointer to its
// door.
pub type Drag = moving(BusinessId, grip: Vec2) | joining(BusinessId)

pub var drag: Drag? = none

pub fn set_drag(held: Drag?) { @drag = held }

// Whether anything has been built, moved, joined or removed since a ready-made network was chosen.
pub var is_drawn = keeping.opening.is_drawn

// What that would be without the latest removal.
var is_otherwise_drawn = false

fn keep_drawing() {
  (@is_drawn, @is_otherwise_drawn) = (true, true)
  keep()
}

pub fn build(kind: Kind, at: Vec2) {
  if not may_change() { return }
  @game.build(kind, at, @usual_routine)
  keep_drawing()
}

pub fn move(business: BusinessId, to: Vec2) {
  if not may_change() { return }
  from = @network.businesses[business].at
  @game.move(business, to)
  if @network.businesses[business].at != from { keep_drawing() }
}

pub fn join(one: BusinessId, other: BusinessId) {
  if not may_change() { return }
  @game.join(one, other)
  keep_drawing()
}

pub fn remove(part: Part) {
  if not may_change() { return }
  @game.remove(part)
  if part is :business(id) and @chosen == id { @chosen = none }
  (@is_drawn, @is_otherwise_drawn) = (true, @is_drawn)
  keep()
}

// What Undo would put back. The offer is the world's own, so it goes or waits when that does.
pub live undoable = @game.world.removals.offer()?.part

pub fn undo() {
  if not may_change() or @undoable is none { return }
  @game.undo()
  @is_drawn = @is_otherwise_drawn
  keep()
}

pub fn start_over(layout: Layout) {
  if not may_change() { return }

  // A business that's being dragged goes with its network.
  @drag = none
  switch_to(@game.started_over(layout, @usual_routine))
  @is_drawn = false
  keep()
}

// How many times one world has taken another's place. Two can have the same clock and harvest, so
// whatever keeps a figure from a world has to follow this.
pub var switches = 0

// Whatever pointed into the old world is forgotten with it.
fn switch_to(take next: Game) {
  @game = next
  @switches += 1
  (@focus, @pointed, @chosen, @held_at) = (none, none, none, none)
}

// ## Watching a trial

// The trainee's valley, as it was when a trial took its place.
data Waiting {
  game: Game,
  focus: RecallId?,
  chosen: BusinessId?,
  held_at: F32?,
  is_paused: Bool,
  is_fast: Bool,
  part_tick: F64,
}

var waiting: Waiting? = none

pub live is_watching = @waiting is not none

pub live is_trial_over = @is_watching and trial.is_over(@game)

// Each change and each recall asks this first, so a trial runs its course and is never kept.
fn may_change() -> Bool { not @is_watching }

pub fn watch(take opening: Game) {
  if not @is_watching {
    @waiting = Waiting {
      game: @game,
      focus: @focus,
      chosen: @chosen,
      held_at: @held_at,
      is_paused: @is_paused,
      is_fast: @is_fast,
      part_tick: @part_tick,
    }
  }

  switch_to(opening)
  (@focus, @drag, @is_paused, @part_tick) = (trial.only_recall, none, starts_paused(), 0.0)
}

pub fn stop_watching() {
  own = @waiting.take() else return
  switch_to(own.game)
  (@focus, @chosen, @held_at) = (own.focus, own.chosen, own.held_at)
  (@is_paused, @is_fast, @part_tick) = (own.is_paused, own.is_fast, own.part_tick)
}

// ## Time

// The inspector's recalls don't take the focus from one that's running, or being looked back at.
fn is_studying() -> Bool {
  @focus is some(id) and (@game.world.recalls[id].ended is none or @held_at is not none)
}

fn step() {
  known = @game.world.recalls.size
  @game.step()
  if @game.world.recalls.size > known and not is_studying() { @focus = known }
  if @game.world.needs_new_book() {
    switch_to(@game.with_new_book())
    toasts.show("The record book is full, so a new season has begun.")
  }
}

// How much of the next tick has passed.
var part_tick = 0.0

// The world's time in seconds, which moves smoothly between ticks.
pub fn time() -> F32 {
  clock.seconds(@game.world.now) + F32(@part_tick) / F32(second)
}

// A scene borrows its world, so the caller passes `valley.game.world`.
pub fn scene_of(shown: World) -> Scene {
  Scene { world: shown, time: time(), focus: @focus, preview: @preview, shows_rye: @shows_rye }
}

task pass_time {
  run while not @is_paused

  var last_frame = await Window.next_frame()
  loop {
    now = await Window.next_frame()
    speed = if @is_fast { 3.0 } else { 1.0 }

    // A hidden tab gets no frames, so the gap is limited.
    @part_tick += min(now - last_frame, 250.0) / 1000.0 * F64(second) * speed
    last_frame = now
    while @part_tick >= 1.0 {
      step()
      @part_tick -= 1.0
      if @is_trial_over { (@is_paused, @part_tick) = (true, 0.0) }
    }
  }
}

// The one world that the page shows, and everything that changes it. That's the trainee's own
// valley, unless a drill's trial is being watched.
import shading { Vec2 }
import widgets/toasts
import ../draw/scene { Scene }
import ../rules/ledger { BusinessId }
import ../town/bin { Routine }
import ../town/game { Game }
import ../town/goods { DeliveryId }
import ../town/layouts { Layout }
import ../town/network { Kind, Part }
import ../town/notices { Post }
import ../town/setup { Setup }
import ../town/world { World }
import ./book { Book }
import ./focus { Focus }
import ./keeping
import ./pace
import ./watching

pub var game = Game.of(keeping.opening, most_lots: Book.most_lots())

pub live network = @game.world.network

// Each change and each recall asks this first, so a trial runs its course and is never kept.
fn may_change() -> Bool { not watching.is_on }

pub fn recall(delivery: DeliveryId) {
  if not may_change() { return }
  focus.look_into(@game.recall(delivery))
}

pub fn recount() { @game.recount() }

// All that a reload would keep.
pub fn setup_now() -> Setup {
  Setup.of(@game.world, @usual_routine, shows_rye: @shows_rye, is_drawn: @is_drawn)
}

// Each change to the settings or the network ends with this. What changes nothing doesn't, or it
// would take the place of another tab's work.
fn keep() { keeping.keep(setup_now()) }

// ## Settings

pub var shows_rye = keeping.opening.shows_rye

// What was last set for all bins, which is what a new one starts with.
pub var usual_routine = keeping.opening.usual_routine

pub live chosen_routine = if focus.chosen is some(id) {
  some(@game.world.bins[id].routine)
} else {
  @game.world.shared_routine(@usual_routine)
}

pub fn set_routine(routine: Routine) {
  if not may_change() { return }
  if focus.chosen is some(id) {
    @game.set_routine(id, routine)
  } else {
    @usual_routine = routine
    for id in 0..@game.world.bins.size { @game.set_routine(id, routine) }
  }

  keep()
}

pub fn set_post(post: Post) {
  if not may_change() or post == @game.world.post { return }
  @game.set_post(post)
  keep()
}

pub fn set_inspector(is_on_duty: Bool) {
  if not may_change() { return }
  @game.set_inspector(is_on_duty)
  keep()
}

pub fn show_rye(is_shown: Bool) {
  if not may_change() { return }
  @shows_rye = is_shown
  keep()
}

// ## Drawing the network

// A drag that starts on a business moves it or draws a road. `grip` is from the pointer to its
// door.
pub type Drag = moving(BusinessId, grip: Vec2) | joining(BusinessId)

pub var drag: Drag? = none

pub fn set_drag(held: Drag?) { @drag = held }

// Whether anything has been built, moved, joined or removed since a ready-made network was chosen.
pub var is_drawn = keeping.opening.is_drawn

// What that would be without the latest removal.
var is_otherwise_drawn = false

fn keep_drawing() {
  (@is_drawn, @is_otherwise_drawn) = (true, true)
  keep()
}

pub fn build(kind: Kind, at: Vec2) {
  if not may_change() { return }
  @game.build(kind, at, @usual_routine)
  keep_drawing()
}

pub fn move(business: BusinessId, to: Vec2) {
  if not may_change() { return }
  from = @network.businesses[business].at
  @game.move(business, to)
  if @network.businesses[business].at != from { keep_drawing() }
}

pub fn join(one: BusinessId, other: BusinessId) {
  if not may_change() { return }
  @game.join(one, other)
  keep_drawing()
}

pub fn remove(part: Part) {
  if not may_change() { return }
  @game.remove(part)
  if part is :business(id) and focus.chosen == id { focus.choose(none) }
  (@is_drawn, @is_otherwise_drawn) = (true, @is_drawn)
  keep()
}

// What Undo would put back. The offer is the world's own, so it goes or waits when that does.
pub live undoable = @game.world.removals.offer()?.part

pub fn undo() {
  if not may_change() or @undoable is none { return }
  @game.undo()
  @is_drawn = @is_otherwise_drawn
  keep()
}

pub fn start_over(layout: Layout) {
  if not may_change() { return }

  // A business that's being dragged goes with its network.
  @drag = none
  switch_to(@game.started_over(layout, @usual_routine))
  @is_drawn = false
  keep()
}

// How many times one world has taken another's place. Two can have the same clock and harvest, so
// whatever keeps a figure from a world has to follow this.
pub var switches = 0

// Whatever pointed into the old world is forgotten with it.
pub fn switch_to(take next: Game, attended: Focus = Focus {}) {
  @game = next
  @switches += 1
  focus.set(attended)
}

pub fn step() {
  known = @game.world.recalls.size
  @game.step()
  if @game.world.recalls.size > known { focus.offer(known) }
  if @game.world.needs_new_book() {
    switch_to(@game.with_new_book())
    toasts.show("The record book is full, so a new season has begun.")
  }
}

// A scene borrows its world, so the caller passes `valley.game.world`.
pub fn scene_of(shown: World) -> Scene {
  Scene {
    world: shown,
    time: pace.time(),
    focus: focus.recall,
    preview: focus.preview,
    shows_rye: @shows_rye,
  }
}

// The one world that the page shows. That's the trainee's own valley, unless a drill's trial is
// being watched.
import widgets/toasts
import ../draw/scene { Scene }
import ../town/game { Game }
import ../town/goods { DeliveryId }
import ../town/setup { Setup }
import ../town/world { World }
import ./book { Book }
import ./drawing
import ./focus { Focus }
import ./keeping
import ./pace
import ./settings
import ./watching

pub var game = Game.of(keeping.opening, most_lots: Book.most_lots())

pub live network = @game.world.network

// Each change and each recall asks this first, so a trial runs its course and is never kept.
pub fn may_change() -> Bool { not watching.is_on }

// How the settings and the tools reach the game. app.stet claims that they've asked first.
pub fn change<E>(how: fn(edit Game) fails E) { how(edit @game) }

// Each change to the settings or the network ends with this. What changes nothing doesn't, or it
// would take the place of another tab's work.
pub fn keep() { keeping.keep(setup_now()) }

// All that a reload would keep.
pub fn setup_now() -> Setup {
  Setup.of(
    @game.world,
    settings.usual_routine,
    shows_rye: settings.shows_rye,
    is_drawn: drawing.is_drawn,
  )
}

pub fn recall(delivery: DeliveryId) {
  if not may_change() { return }
  focus.look_into(@game.recall(delivery))
}

pub fn recount() { @game.recount() }

// How many times one world has taken another's place. Two can have the same clock and harvest, so
// whatever keeps a figure from a world has to follow this.
pub var switches = 0

// Whatever pointed into the old world is forgotten with it.
pub fn switch_to(take next: Game, attended: Focus = Focus {}) {
  @game = next
  @switches += 1
  focus.set(attended)
}

pub fn step() {
  known = @game.world.recalls.size
  @game.step()
  if @game.world.recalls.size > known { focus.offer(known) }
  if @game.world.needs_new_book() {
    switch_to(@game.with_new_book())
    toasts.show("The record book is full, so a new season has begun.")
  }
}

// A scene borrows its world, so the caller passes `valley.game.world`.
pub fn scene_of(shown: World) -> Scene {
  Scene {
    world: shown,
    time: pace.time(),
    focus: focus.recall,
    preview: focus.preview,
    shows_rye: settings.shows_rye,
  }
}

// The one world that the page shows. That's the trainee's own valley, unless a drill's trial is
// being watched.
import widgets/toasts
import ../draw/scene { Scene }
import ../town/clock { second }
import ../town/game { Game }
import ../town/goods { DeliveryId }
import ../town/setup { Setup }
import ../town/tally { Tally }
import ../town/world { World }
import ./book { Book }
import ./drawing
import ./focus { Focus }
import ./keeping
import ./pace
import ./settings
import ./watching

pub var game = Game.of(keeping.opening, most_lots: Book.most_lots())

pub live network = @game.world.network

// Each change and each recall asks this first, so a trial runs its course and is never kept.
pub fn may_change() -> Bool { not watching.is_on }

// How the settings and the tools reach the game. app.stet claims that they've asked first.
pub fn change<E>(how: fn(edit Game) fails E) { how(edit @game) }

// Each change to the settings or the network ends with this. What changes nothing doesn't, or it
// would take the place of another tab's work.
pub fn keep() { keeping.keep(setup_now()) }

// All that a reload would keep.
pub fn setup_now() -> Setup {
  Setup.of(
    @game.world,
    settings.usual_routine,
    shows_rye: settings.shows_rye,
    is_drawn: drawing.is_drawn,
  )
}

pub fn recall(delivery: DeliveryId) {
  if not may_change() { return }
  focus.look_into(@game.recall(delivery))
}

// Whatever pointed into the old world is forgotten with it.
pub fn switch_to(take next: Game, attended: Focus = Focus {}) {
  @game = next
  focus.set(attended)
  recount()
}

pub fn step() {
  known = @game.world.recalls.size
  @game.step()
  if @game.world.recalls.size > known { focus.offer(known) }
  if @game.world.needs_new_book() {
    switch_to(@game.with_new_book())
    toasts.show("The record book is full, so a new season has begun.")
  }
}

// A scene borrows its world, so the caller passes `valley.game.world`.
pub fn scene_of(shown: World) -> Scene {
  Scene {
    world: shown,
    time: pace.time(),
    focus: focus.recall,
    preview: focus.preview,
    shows_rye: settings.shows_rye,
  }
}

// ## The weights that show

// Where all the flour was when it was last counted, since that's too slow to do at every tick.
pub var balance = Tally.of_everything(@game.world.ledger)

var counted_at = @game.world.now

// A running world counts its own recalls, but a paused one may have stopped between two counts.
fn recount() {
  @balance = Tally.of_everything(@game.world.ledger)
  @counted_at = @game.world.now
  if pace.is_paused { @game.recount() }
}

// This is called whenever the clock has moved or stopped. The weights are exact at a pause.
// Otherwise the balance is of the minute that shows, and adds up to the harvest.
pub fn refresh_weights() {
  is_stale = @counted_at / second != @game.world.now / second
    or @balance.total() != @game.world.ledger.harvested
  if pace.is_paused or is_stale { recount() }
}

// Drawing the network: building, moving, joining, removing, undoing and starting over.
import shading { Vec2 }
import ../rules/ledger { BusinessId }
import ../town/layouts { Layout }
import ../town/network { Kind, Part }
import ./focus
import ./keeping
import ./settings
import ./valley

// A drag that starts on a business moves it or draws a road. `grip` is from the pointer to its
// door.
pub type Drag = moving(BusinessId, grip: Vec2) | joining(BusinessId)

pub var drag: Drag? = none

pub fn set_drag(held: Drag?) { @drag = held }

// How many changes to the network stand, since a ready-made one was chosen. Undo takes one back,
// and those of earlier visits count as one.
var changes = Int(keeping.opening.is_drawn)

pub live is_drawn = @changes > 0

pub fn build(kind: Kind, at: Vec2) {
  if not valley.may_change() { return }
  routine = settings.usual_routine
  valley.change((edit game) => game.build(kind, at, routine))
  keep_change()
}

pub fn move(business: BusinessId, to: Vec2) {
  if not valley.may_change() { return }
  from = valley.network.businesses[business].at
  valley.change((edit game) => game.move(business, to))
  if valley.network.businesses[business].at != from { keep_change() }
}

pub fn join(one: BusinessId, other: BusinessId) {
  if not valley.may_change() { return }
  valley.change((edit game) => game.join(one, other))
  keep_change()
}

pub fn remove(part: Part) {
  if not valley.may_change() { return }
  valley.change((edit game) => game.remove(part))
  if part is :business(id) and focus.chosen == id { focus.choose(none) }
  keep_change()
}

fn keep_change() {
  @changes += 1
  valley.keep()
}

// What Undo would put back. The offer is the world's own, so it goes or waits when that does.
pub live undoable = valley.game.world.removals.offer()?.part

pub fn undo() {
  if not valley.may_change() or @undoable is none { return }
  valley.change((edit game) => game.undo())
  @changes -= 1
  valley.keep()
}

pub fn start_over(layout: Layout) {
  if not valley.may_change() { return }

  // A business that's being dragged goes with its network.
  @drag = none
  valley.switch_to(valley.game.started_over(layout, settings.usual_routine))
  @changes = 0
  valley.keep()
}

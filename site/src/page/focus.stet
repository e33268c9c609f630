// What the trainee is attending to. It all points into the world that's on the screen, so it's
// forgotten when another takes that one's place.
import ../rules/ledger { BusinessId }
import ../town/goods { DeliveryId }
import ../town/preview { Preview }
import ../town/recalls { RecallId }
import ./pace
import ./valley

pub data Focus {
  recall: RecallId? = none,
  pointed: DeliveryId? = none,
  chosen: BusinessId? = none,
  held_at: F32? = none,
}

pub var current = Focus {}

pub fn set(next: Focus) { @current = next }

// The recall that's being looked into.
pub live recall = @current.recall

pub fn look_into(id: RecallId) { @current.recall = id }

// The inspector's recalls don't take the focus from one that's running, or being looked back at.
pub fn offer(id: RecallId) {
  is_studying =
    @recall is some(own) and (valley.game.world.recalls[own].ended is none or @held_at is not none)
  if not is_studying { look_into(id) }
}

pub live pointed = @current.pointed

pub live preview = @pointed.map(id => Preview.of(valley.game.world, id))

pub fn point_at(delivery: DeliveryId?) { @current.pointed = delivery }

// The business whose bin is being set, or none for all of them.
pub live chosen = @current.chosen

pub fn choose(business: BusinessId?) { @current.chosen = business }

// The time at the chart's right end, once it has been taken back. Otherwise it follows the clock.
pub live held_at = @current.held_at

pub fn hold_chart(until: F32?) {
  @current.held_at = if until is some(then) and then < pace.time() { then } else { none }
}

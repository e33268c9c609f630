// The wrong label itself. Now and then a farm sends out rye, and a while later the lab finds out.
import ./clock { Tick, second }
import ./goods { DeliveryId }
import ./recalls
import ./world { World }

const testing_time = 17 * second
const inspector_patience = 7 * second
const quiet_time = 36 * second

// A drill's world has no lab, and so no rye and nothing for an inspector to act on.
pub type Case =
  | no_lab
  | quiet(until: Tick)
  | unnoticed(sack: DeliveryId, until: Tick)
  | reported(sack: DeliveryId, since: Tick)

// Farms ask this of each sack that they send. None is rye once the book is full, so that the
// recalls run out and the season can end.
pub fn is_rye(edit world: World, sack: DeliveryId) -> Bool {
  :quiet(until) = world.case else return false
  if world.now < until or world.has_full_book() { return false }
  world.case = :unnoticed(sack, world.now + testing_time)
  true
}

pub fn step(edit world: World) {
  match copy world.case {
    :no_lab | :quiet(_) => {}
    :unnoticed(sack, _) | :reported(sack, _) if recalls.find(world, sack) is not none =>
      world.case = :quiet(world.now + quiet_time)
    :unnoticed(sack, until) => if world.now >= until { world.case = :reported(sack, world.now) }
    :reported(sack, since) => if world.has_inspector and world.now >= since + inspector_patience {
      _ = recalls.begin(edit world, sack)
    }
  }
}

pub fn Case.reported_sack(self) -> DeliveryId? {
  if self is :reported(sack, _) { sack } else { none }
}

import ../testing/meddling { Meddling, meddle }
import ../testing/worlds { world_after }
import ../town/clock { second }
import ../town/layouts { Layout }

test "whatever the trainee does, the arrows reach every delivery" (meddlings: List<Meddling>) {
  set_time_limit(120s)
  var world = world_after(0, Layout.three_chains.network(), :every_4, has_inspector: true)
  expect start(world, world.now) is none
  world.run_for(20 * second)
  for move in meddlings[..min(meddlings.size, 12)] { meddle(edit world, move) }

  first = start(world, world.now) else panic("nothing was sent")
  var reached = Set.of([first]), waiting: List<DeliveryId> = [first]
  while waiting.pop() is some(id) {
    for way in Way.all {
      next = step(world, id, way)
      if not reached.has(next) { waiting.push(next) }
      reached.add(next)
    }
  }

  expect first == world.deliveries.all.size - 1 and reached.size == world.deliveries.all.size
}

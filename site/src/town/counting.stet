// Counting where a recall's flour is, and which roads it has gone down. That's too slow to do at
// every tick.
import ./clock { Tick, second }
import ./network { Road }
import ./recalls { RecallId }
import ./soundness { flags, has_carried, vans_are_in_order }
import ./tally { Tally }
import ./world { World }

const counting_period = second / 5

pub fn is_due(now: Tick) -> Bool { now % counting_period == 0 }

pub fn count(edit world: World, id: RecallId) {
  world.recalls[id].tally = Tally.of(world.ledger, world.recalls[id].root)
  world.recalls[id].roads = suspect_roads(world, id)
}

// A world that stops between two counts would go on showing the earlier one's weights.
pub fn recount(edit world: World) {
  for edit recall in world.recalls {
    if recall.ended is none { recall.tally = Tally.of(world.ledger, recall.root) }
  }
}

// How many flagged grams have gone down each road, whether or not it's still there.
pub fn suspect_roads(world: World, id: RecallId) -> Map<Road, Int> {
  claim if vans_are_in_order(world) {
    every road: Road {
      result.has(road) == has_carried(world, road, world.recalls[id].root)
    }
  }

  recall = world.recalls[id]
  var roads = Map<Road, Int>()
  for k, delivery in world.deliveries.all[recall.delivery..] {
    invariant if vans_are_in_order(world) {
      every road: Road {
        roads.has(road) == any done in 0..recall.delivery + k {
          van = world.deliveries.all[done]
          van.trip.road == road and flags(world.ledger, recall.root, van.goods.lot)
        }
      }
    }

    if world.ledger.lineage.is_flagged_by(delivery.goods.lot, recall.root) {
      roads.get_or_insert(delivery.trip.road, 0) += delivery.goods.grams
    }
  }

  roads
}

import ../testing/audits { sightings }
import ../testing/worlds { crow_farm, market_towns, reported_sack, world_after }
import ./bin { Routine }
import ./layouts { Layout }

fn rye_sacks(valley: World) -> Int {
  valley.deliveries.all.count(it => it.goods.rye == 1.0 and it.trip.road.from <= crow_farm)
}

test "with no inspector, the lab's report waits for the trainee" {
  var valley = world_after(200, market_towns(), :every_6)
  sack = reported_sack(valley)
  expect valley.deliveries.all[sack].goods.rye == 1.0
  expect rye_sacks(valley) == 1 and valley.recalls.is_empty()

  _ = recalls.begin(edit valley, sack)
  valley.run_for(40 * second)
  expect rye_sacks(valley) == 2
}

test "left alone, the inspector recalls one rye sack after another" {
  valley = world_after(260, market_towns(), :every_6, has_inspector: true)
  expect valley.recalls.size == 4
  expect valley.recalls.all(recall => valley.deliveries.all[recall.delivery].goods.rye == 1.0)
}

// The share of rye travels with the goods and never touches the ledger, so it's a second opinion.
test "the lots that are flagged are just those that really have some of the rye" (
  layout: Layout,
  routine: Routine,
) {
  var world = World(layout.network(), routine, 2)
  for _ in 0..8 {
    world.run_for(10 * second)
    if world.recalls.size != 1 { continue }
    for (it, _) in sightings(world) {
      expect world.ledger.lineage.is_suspect(it.lot) == (it.rye > 0.0)
    }
  }

  expect world.recalls.size == (if layout == :empty { 0 } else { 1 })
}

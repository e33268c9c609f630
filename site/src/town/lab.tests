import ../testing/worlds { crow_farm, market_towns, reported_sack, world_after }

fn rye_sacks(valley: World) -> Int {
  valley.deliveries.all.count(it => it.goods.rye == 1.0 and it.trip.road.from <= crow_farm)
}

test "with no inspector, the lab's report waits for the trainee" {
  var valley = world_after(200, market_towns(), :every_6)
  sack = reported_sack(valley)
  expect valley.deliveries.all[sack].goods.rye == 1.0
  expect rye_sacks(valley) == 1 and valley.recalls.is_empty()

  _ = recalls.begin(edit valley, sack)
  valley.run_for(40 * second)
  expect rye_sacks(valley) == 2
}

test "left alone, the inspector recalls one rye sack after another" {
  valley = world_after(260, market_towns(), :every_6, has_inspector: true)
  expect valley.recalls.size == 4
  expect valley.recalls.all(recall => valley.deliveries.all[recall.delivery].goods.rye == 1.0)
}

import ./layouts { Layout }

fn rye_sacks(valley: World) -> Int {
  valley.deliveries.all.count(it => it.goods.rye == 1.0 and it.trip.road.from < 3)
}

test "with no inspector, the lab's report waits for the trainee" {
  var valley = World(Layout.market_towns.network(), :every_6, 1)
  valley.has_inspector = false
  valley.run_for(200 * second)
  sack = valley.case.reported_sack() else panic("nothing was reported")
  expect valley.deliveries.all[sack].goods.rye == 1.0
  expect rye_sacks(valley) == 1 and valley.recalls.is_empty()

  _ = recalls.begin(edit valley, sack)
  valley.run_for(40 * second)
  expect rye_sacks(valley) == 2
}

test "left alone, the inspector recalls one rye sack after another" {
  var valley = World(Layout.market_towns.network(), :every_6, 1)
  valley.run_for(260 * second)
  expect valley.recalls.size == 4
  expect valley.recalls.all(recall => valley.deliveries.all[recall.delivery].goods.rye == 1.0)
}

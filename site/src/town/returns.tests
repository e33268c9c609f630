// Which recall collects flour that several have flagged, and which way it goes back.
import ../rules/ledger { BusinessId }
import ../testing/audits { audit_returns, watch_step }
import ../testing/meddling { meddle }
import ../testing/worlds {
  alder_farm, barley_farm, elm_mill, looped_towns, opening_world, reported_sack, world_after,
}
import ./bin { Routine }
import ./clock { second }
import ./figures { Figures, nearest_tenth }
import ./goods { DeliveryId }
import ./network { Road }
import ./notices { Post }
import ./recalls { Recall }
import ./world { World }

// The sack that the lab has reported on a first visit, and Alder Farm's sack of 02:48.
fn rye_and_wheat(valley: World) -> (DeliveryId, DeliveryId) {
  wheat = valley.deliveries.all.find_where(it => {
    it.trip.road == Road { from: alder_farm, to: elm_mill }
      and clock.time_of_day(it.trip.sent) == "02:48"
  })

  (reported_sack(valley), wheat else panic("there's no such sack"))
}

fn grams_driven_to(valley: World, farm: BusinessId) -> List<Int> {
  valley.returns.all.filter(leg => leg.trip.road.from == farm).map(leg => Int(leg.goods.grams))
}

// How many were told, and the tenths of a kilogram that were flagged, returned and sold.
fn outcome(recall: Recall) -> List<Int> {
  rounded = Figures.of(recall.tally)
  [recall.heard.size, rounded.flagged, rounded.at(:returned), rounded.at(:sold)]
}

test "flour goes back to the farm whose notice came first, whichever was recalled first" {
  var valley = opening_world()
  (rye, wheat) = rye_and_wheat(valley)
  for sack in each([wheat, rye], [rye, wheat]) { _ = recalls.begin(edit valley, sack) }
  valley.run_for(40 * second)
  expect valley.recalls.size == 2 and valley.recalls.all(recall => recall.ended is not none)

  first = valley.returns.all[0]
  expect first.trip.road == Road { from: barley_farm, to: elm_mill }
  expect nearest_tenth(first.goods.grams) == 742 and clock.time_of_day(first.trip.sent) == "02:57"
  expect nearest_tenth(grams_driven_to(valley, barley_farm).sum()) == 2_804
  expect grams_driven_to(valley, alder_farm).is_empty()
  expect recalls.find(valley, wheat).map(id => outcome(valley.recalls[id]))
    == some([4, 1_050, 1_050, 0])
  expect recalls.find(valley, rye).map(id => outcome(valley.recalls[id]))
    == some([9, 3_067, 2_804, 263])
}

test "a later recall collects the flour that its quicker notices reach first" {
  var valley = opening_world()
  (rye, wheat) = rye_and_wheat(valley)
  for (post, sack) in [(Post.letter, rye), (Post.phone, wheat)] {
    valley.post = post
    _ = recalls.begin(edit valley, sack)
  }

  valley.run_for(40 * second)
  expect valley.recalls.size == 2 and valley.recalls.all(recall => recall.ended is not none)
  expect grams_driven_to(valley, alder_farm).map(grams => nearest_tenth(grams)) == [888, 161]
  expect nearest_tenth(grams_driven_to(valley, barley_farm).sum()) == 1_962
}

// Recent deliveries share much of their flour, and a mill in a loop can be sent its own back.
test "however recalls overlap, the one whose notice came first collects each lot" (
  routine: Routine,
  begun: List<(u8, Post, u8)>,
) {
  set_time_limit(240s)
  var world = world_after(40, looped_towns(), routine)
  for (back, post, ticks) in begun {
    world.post = post
    meddle(edit world, :recall(back))
    for _ in 0..ticks / 16 { watch_step(edit world, Map()) }
  }

  while world.recalls.any(recall => recall.ended is none) { watch_step(edit world, Map()) }
  audit_returns(world)
}

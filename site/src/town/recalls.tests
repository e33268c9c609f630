import ./bin { Routine }
import ./clock { second }
import ./figures { Figures, nearest_tenth }
import ./game { Game }
import ./layouts { Layout }

// A world that has been running for a minute, and a sack that left a farm 20 seconds ago.
fn world_and_sack(routine: Routine, layout: Layout = :market_towns) -> (World, DeliveryId) {
  var valley = World(layout.network(), routine, 1)
  valley.has_inspector = false
  valley.run_for(60 * second)
  sack =
    valley.deliveries.all.find_where(it => it.trip.sent > 40 * second and it.trip.road.from == 1)
  (valley, sack else panic("the farm has been sending sacks"))
}

fn finished_recall(routine: Routine, post: Post, layout: Layout = :market_towns) -> Recall {
  var (valley, sack) = world_and_sack(routine, layout)
  valley.post = post
  id = begin(edit valley, sack)
  valley.run_for(60 * second)
  expect valley.recalls[id].ended is not none
  valley.recalls[id]
}

test "the less often bins are emptied, the more one sack takes with it" {
  flagged =
    [Routine.every_1, :every_3, :topped_up].map(it => finished_recall(it, :courier).tally.total())
  expect 24_500 <= flagged[0] <= 25_500
  expect flagged[1] > 4 * flagged[0] and flagged[2] > 2 * flagged[1]
}

test "the slower the notices, the more suspect bread is sold" {
  sold = Post.all.map(post => finished_recall(:every_6, post).tally.at(:sold))
  expect sold[0] > sold[1] > sold[2]
}

test "a recall stays in its own chain" {
  heard = finished_recall(:topped_up, :courier, :three_chains).heard
  expect heard.map((business, hearing) => (business, hearing.told_by))
    == [(1, none), (4, 1), (7, 4), (10, 7)]
}

test "goods keep moving ahead of the notices, but never leave after one has come" {
  var (valley, sack) = world_and_sack(:topped_up)
  (began, root) = (valley.now, valley.deliveries.all[sack].goods.lot)
  _ = begin(edit valley, sack)
  valley.run_for(60 * second)

  var departures = valley.sales.map(sale => (sale.goods.lot, sale.shop, sale.at))
  departures += valley.deliveries.all.map(it => (it.goods.lot, it.trip.road.from, it.trip.sent))
  departures.retain(((lot, _, at)) => at > began and valley.ledger.lineage.is_flagged_by(lot, root))
  expect departures.size > 20
  for (_, business, at) in departures {
    heard =
      valley.notices.all.filter(it => it.trip.road.to == business).map(it => it.trip.due).min()
    expect heard is some(time) and at < time
  }
}

test "a business that has had its notice tips nothing suspect into its bin" (routine: Routine) {
  var (valley, sack) = world_and_sack(routine)
  valley.post = :phone
  id = begin(edit valley, sack)
  valley.run_for(30 * second)
  for business, hearing in valley.recalls[id].heard {
    for level in valley.bins[business].levels.filter(level => level.since >= hearing.at) {
      expect not (level.goods is some(heap) and valley.ledger.lineage.is_suspect(heap.lot))
    }
  }
}

test "recalling a delivery twice is one recall" {
  var (valley, sack) = world_and_sack(:every_4)
  expect begin(edit valley, sack) == 0 and begin(edit valley, sack) == 0
  expect valley.recalls.size == 1 and valley.notices.all.size == 1
}

// Nothing is blended in an empty bin, so the ledger wouldn't be asked.
test "a sack that arrives just behind its notice isn't tipped, even into an empty bin" {
  var valley = World(Layout.three_chains.network(), :every_4, 1)
  valley.post = :phone
  valley.step()
  trip = valley.deliveries.all[0].trip
  valley.run_for(trip.due - valley.now - 18)
  id = begin(edit valley, 0)
  valley.run_for(second)
  expect trip.due - packing_time < valley.recalls[id].heard[trip.road.to].at < trip.due
  expect valley.bins[trip.road.to].levels.is_empty() and valley.bins[trip.road.to].yard == [0]
}

test "a removed mill throws out a recalled sack, and sends no van back" {
  var valley = World(Layout.three_chains.network(), :every_4, 1)
  valley.post = :phone
  valley.step()
  id = begin(edit valley, 0)
  valley.remove(:business(valley.deliveries.all[0].trip.road.to))
  valley.run_for(19 * second)
  expect valley.recalls[id].ended is none
  valley.run_for(2 * second)
  expect valley.recalls[id].ended is not none and valley.returns.all.is_empty()
  expect valley.recalls[id].tally.at(:thrown_out) == valley.deliveries.all[0].goods.grams
}

// ## Two recalls of the same flour

const alder_farm = 0
const barley_farm = 1
const elm_mill = 4

// A first visit, the sack that the lab has reported, and Alder Farm's sack of 02:48.
fn first_visit() -> (World, DeliveryId, DeliveryId) {
  valley = Game(:market_towns, :every_6).world
  rye = valley.case.reported_sack() else panic("there's no report")
  wheat = valley.deliveries.all.find_where(it => {
    it.trip.road == Road { from: alder_farm, to: elm_mill }
      and clock.time_of_day(it.trip.sent) == "02:48"
  })

  (valley, rye, wheat else panic("there's no such sack"))
}

fn finish_recalls(edit valley: World) {
  valley.run_for(40 * second)
  expect valley.recalls.size == 2 and valley.recalls.all(recall => recall.ended is not none)
}

fn grams_driven_to(valley: World, farm: BusinessId) -> List<Int> {
  valley.returns.all.filter(leg => leg.trip.road.from == farm).map(leg => Int(leg.goods.grams))
}

// How many were told, and the tenths of a kilogram that were flagged, returned and sold.
fn outcome(recall: Recall) -> List<Int> {
  rounded = Figures.of(recall.tally)
  [recall.heard.size, rounded.flagged, rounded.at(:returned), rounded.at(:sold)]
}

test "flour goes back to the farm whose notice came first, whichever was recalled first" {
  var (valley, rye, wheat) = first_visit()
  for sack in each([wheat, rye], [rye, wheat]) { _ = begin(edit valley, sack) }
  finish_recalls(edit valley)

  first = valley.returns.all[0]
  expect first.trip.road == Road { from: barley_farm, to: elm_mill }
  expect nearest_tenth(first.goods.grams) == 742 and clock.time_of_day(first.trip.sent) == "02:57"
  expect nearest_tenth(grams_driven_to(valley, barley_farm).sum()) == 2_804
  expect grams_driven_to(valley, alder_farm).is_empty()
  expect find(valley, wheat).map(id => outcome(valley.recalls[id])) == some([4, 1_050, 1_050, 0])
  expect find(valley, rye).map(id => outcome(valley.recalls[id])) == some([9, 3_067, 2_804, 263])
}

test "a later recall collects the flour that its quicker notices reach first" {
  var (valley, rye, wheat) = first_visit()
  for (post, sack) in [(Post.letter, rye), (Post.phone, wheat)] {
    valley.post = post
    _ = begin(edit valley, sack)
  }

  finish_recalls(edit valley)
  expect grams_driven_to(valley, alder_farm).map(grams => nearest_tenth(grams)) == [888, 161]
  expect nearest_tenth(grams_driven_to(valley, barley_farm).sum()) == 1_962
}

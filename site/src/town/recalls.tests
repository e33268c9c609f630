import ../testing/worlds { barley_farm, elm_mill, heron_bakery, market_towns, world_after }
import ./bin { Routine }
import ./clock { second }
import ./layouts { Layout }

// The first sack to leave Barley Farm after 40 seconds, which is 20 before these tests recall it.
fn barley_sack(valley: World) -> DeliveryId {
  valley.deliveries.all.find_where(
    it => it.trip.sent > 40 * second and it.trip.road.from == barley_farm
  ) else panic("the farm has been sending sacks")
}

fn finished_recall(routine: Routine, post: Post, layout: Layout = :market_towns) -> Recall {
  var valley = world_after(60, layout.network(), routine, post: post)
  id = begin(edit valley, barley_sack(valley))
  valley.run_for(60 * second)
  expect valley.recalls[id].ended is not none
  valley.recalls[id]
}

test "the less often bins are emptied, the more one sack takes with it" {
  flagged =
    [Routine.every_1, :every_3, :topped_up].map(it => finished_recall(it, :courier).tally.total())
  expect 24_500 <= flagged[0] <= 25_500
  expect flagged[1] > 4 * flagged[0] and flagged[2] > 2 * flagged[1]
}

test "the slower the notices, the more suspect bread is sold" {
  sold = Post.all.map(post => finished_recall(:every_6, post).tally.at(:sold))
  expect sold[0] > sold[1] > sold[2]
}

test "a recall stays in its own chain" {
  heard = finished_recall(:topped_up, :courier, :three_chains).heard
  its_shop = 10
  expect heard.map((business, hearing) => (business, hearing.told_by)) == [
    (barley_farm, none),
    (elm_mill, barley_farm),
    (heron_bakery, elm_mill),
    (its_shop, heron_bakery),
  ]
}

test "goods keep moving ahead of the notices, but never leave after one has come" {
  var valley = world_after(60, market_towns(), :topped_up)
  sack = barley_sack(valley)
  (began, root) = (valley.now, valley.deliveries.all[sack].goods.lot)
  _ = begin(edit valley, sack)
  valley.run_for(60 * second)

  var departures = valley.sales.map(sale => (sale.goods.lot, sale.shop, sale.at))
  departures += valley.deliveries.all.map(it => (it.goods.lot, it.trip.road.from, it.trip.sent))
  departures.retain(((lot, _, at)) => at > began and valley.ledger.lineage.is_flagged_by(lot, root))
  expect departures.size > 20
  for (_, business, at) in departures {
    heard =
      valley.notices.all.filter(it => it.trip.road.to == business).map(it => it.trip.due).min()
    expect heard is some(time) and at < time
  }
}

test "a business that has had its notice tips nothing suspect into its bin" (routine: Routine) {
  var valley = world_after(60, market_towns(), routine, post: :phone)
  id = begin(edit valley, barley_sack(valley))
  valley.run_for(30 * second)
  for business, hearing in valley.recalls[id].heard {
    for level in valley.bins[business].levels.filter(level => level.since >= hearing.at) {
      expect not (level.goods is some(heap) and valley.ledger.lineage.is_suspect(heap.lot))
    }
  }
}

test "recalling a delivery twice is one recall" {
  var valley = world_after(60, market_towns(), :every_4)
  sack = barley_sack(valley)
  expect begin(edit valley, sack) == 0 and begin(edit valley, sack) == 0
  expect valley.recalls.size == 1 and valley.notices.all.size == 1
}

// Nothing is blended in an empty bin, so the ledger wouldn't be asked.
test "a sack that arrives just behind its notice isn't tipped, even into an empty bin" {
  var valley = world_after(0, Layout.three_chains.network(), :every_4, post: :phone)
  valley.step()
  trip = valley.deliveries.all[0].trip
  valley.run_for(trip.due - valley.now - 18)
  id = begin(edit valley, 0)
  valley.run_for(second)
  expect trip.due - returns.packing_time < valley.recalls[id].heard[trip.road.to].at < trip.due
  expect valley.bins[trip.road.to].levels.is_empty() and valley.bins[trip.road.to].yard == [0]
}

test "a removed mill throws out a recalled sack, and sends no van back" {
  var valley = world_after(0, Layout.three_chains.network(), :every_4, post: :phone)
  valley.step()
  id = begin(edit valley, 0)
  valley.remove(:business(valley.deliveries.all[0].trip.road.to))
  valley.run_for(19 * second)
  expect valley.recalls[id].ended is none
  valley.run_for(2 * second)
  expect valley.recalls[id].ended is not none and valley.returns.all.is_empty()
  expect valley.recalls[id].tally.at(:thrown_out) == valley.deliveries.all[0].goods.grams
}

// A trainee meddles at random, and the world is audited from its own bins, vans and sales.
import ../rules/ledger { Lot, Place }
import ./layouts { Layout }
import ./meddling { Meddling, meddle }

// All the flour that can be seen in the valley or has been sold, and where each lot seems to be.
fn sightings(world: World) -> List<(Goods, Place)> {
  var seen = world.sales.map(sale => (sale.goods, Place.sold))
  seen += world.deliveries.under_way().map(it => (it.goods, Place.on_road(it.trip.road.to)))
  seen += world.returns.under_way().map(it => (it.goods, Place.going_back))
  for id, bin in world.bins {
    if bin.contents() is some(contents) { seen.push((contents, :at(id))) }
    seen += bin.yard.map(waiting => (world.deliveries.all[waiting].goods, Place.at(id)))
  }

  seen
}

fn audit(world: World) {
  seen = sightings(world)
  for (it, place) in seen {
    expect world.ledger.lots[it.lot] == Lot { grams: it.grams, place }
  }

  sacks =
    world.deliveries.all.filter(it => world.network.businesses[it.trip.road.from].kind == :farm)
  gone = world.ledger.lots.filter(lot => lot.place is :returned | :thrown_out)
  expect sacks.sum(sack => Int(sack.goods.grams))
    == seen.sum(((it, _)) => Int(it.grams)) + gone.sum(lot => Int(lot.grams))
}

test "whatever the trainee does, no gram is lost and every recall ends" (
  routine: Routine,
  meddlings: List<Meddling>,
) {
  set_time_limit(120s)
  var world = World(Layout.market_towns.network(), routine, 1)
  world.has_inspector = false
  world.network.join(3, 4)
  world.network.join(4, 3)
  world.run_for(15 * second)
  for move in meddlings {
    meddle(edit world, move)
    world.step()
  }

  audit(world)
  for _ in 0..120 {
    if world.recalls.any(recall => recall.ended is none) { world.run_for(second) }
  }

  expect world.recalls.all(recall => recall.ended is not none)
  audit(world)
  for (it, place) in sightings(world) {
    expect place == :sold or not world.ledger.lineage.is_suspect(it.lot)
  }
}

test "a full book is only replaced between recalls, and the settings carry over" {
  var world = World(Layout.market_towns.network(), :every_4, 1)
  (world.post, world.bins[4].routine) = (:letter, :every_1)
  world.run_for(30 * second)
  expect world.needs_new_book(most_lots: 100) and not world.needs_new_book(most_lots: 10_000)
  for _ in 0..2 {
    world.run_for(20 * second)
    expect not world.needs_new_book(most_lots: 100)
  }

  var fresh = world.with_new_book()
  expect fresh.ledger.lots.is_empty()
    and fresh.recalls.is_empty()
    and fresh.network == world.network
  expect fresh.post == :letter and fresh.bins[4].routine == :every_1
  fresh.run_for(30 * second)
  audit(fresh)
}

test "a report that nobody acts on doesn't keep a full book open" {
  var world = World(Layout.market_towns.network(), :every_4, 1)
  world.has_inspector = false
  world.run_for(70 * second)
  expect world.case is :reported(_, _) and world.needs_new_book(most_lots: 100)
}

// The share of rye travels with the goods and never touches the ledger, so it's a second opinion.
test "the lots that are flagged are just those that really have some of the rye" (
  layout: Layout,
  routine: Routine,
) {
  var world = World(layout.network(), routine, 2)
  for _ in 0..8 {
    world.run_for(10 * second)
    if world.recalls.size != 1 { continue }
    for (it, _) in sightings(world) {
      expect world.ledger.lineage.is_suspect(it.lot) == (it.rye > 0.0)
    }
  }

  expect world.recalls.size == (if layout == :empty { 0 } else { 1 })
}

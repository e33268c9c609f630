// Audits of a world, which go by its bins, vans, sales and notices. Each works its answer out for
// itself, so it mustn't call the code that it checks.
import ../rules/ledger { BusinessId, Lot, Place }
import ../town/bin { habits }
import ../town/clock { Tick, second }
import ../town/goods { Goods }
import ../town/recalls
import ../town/world { World }

// ## Weights

// All the flour that can be seen in the valley or has been sold, and where each lot seems to be.
pub fn sightings(world: World) -> List<(Goods, Place)> {
  var seen = world.sales.map(sale => (sale.goods, Place.sold))
  seen += world.deliveries.under_way().map(it => (it.goods, Place.on_road(it.trip.road.to)))
  seen += world.returns.under_way().map(it => (it.goods, Place.going_back))
  for id, bin in world.bins {
    if bin.contents() is some(contents) { seen.push((contents, :at(id))) }
    seen += bin.yard.map(waiting => (world.deliveries.all[waiting].goods, Place.at(id)))
  }

  seen
}

// The ledger has each lot as it's seen, and every gram that left a farm is somewhere.
pub fn audit_weights(world: World) {
  seen = sightings(world)
  for (it, place) in seen {
    expect world.ledger.lots[it.lot] == Lot { grams: it.grams, place }
  }

  sacks =
    world.deliveries.all.filter(it => world.network.businesses[it.trip.road.from].kind == :farm)
  gone = world.ledger.lots.filter(lot => lot.place is :returned | :thrown_out)
  expect sacks.sum(sack => Int(sack.goods.grams))
    == seen.sum(((it, _)) => Int(it.grams)) + gone.sum(lot => Int(lot.grams))
}

// ## Rye

// Recalling every sack of rye flags just the goods that have some, whatever else was recalled.
pub fn audit_rye(edit world: World) {
  var roots = List<Size>()
  for id, van in copy world.deliveries.all {
    if van.goods.rye > 0.0 and world.network.businesses[van.trip.road.from].kind == :farm {
      _ = recalls.begin(edit world, id)
      roots.push(van.goods.lot)
    }
  }

  for (it, _) in sightings(world) {
    expect roots.any(root => world.ledger.lineage.is_flagged_by(it.lot, root)) == (it.rye > 0.0)
  }
}

// ## Goods coming back

// A lot has just been sent back. Going by the notices themselves, the first to come collects it,
// and it needs no van if that recall began here.
fn audit_collection(world: World, lot: Size, holder: BusinessId) {
  var calls = List<(Tick, Size, Bool)>()
  for id, recall in world.recalls {
    if not world.ledger.lineage.is_flagged_by(lot, recall.root) { continue }
    if world.deliveries.all[recall.delivery].trip.road.from == holder {
      calls.push((recall.began, id, false))
    }

    for notice in world.notices.all.filter(it => it.recall == id and it.trip.road.to == holder) {
      calls.push((notice.trip.due, id, true))
    }
  }

  (at, first, needs_van) = calls.min() else panic("no recall flags it")
  van = world.returns.all.first_where(leg => leg.goods.lot == lot)
  expect at <= world.now and van?.recall == (if needs_van { some(first) } else { none })
}

// Each leg goes back the way that the notice came, and the next leaves as it ends, until the goods
// are with the business that sent the recalled delivery.
pub fn audit_returns(world: World) {
  for k, leg in world.returns.all {
    (recall, road) = (world.recalls[leg.recall], leg.trip.road)
    expect world.ledger.lineage.is_flagged_by(leg.goods.lot, recall.root)
    expect recall.heard[road.to].told_by == road.from
    expect world.ledger.lots[leg.goods.lot] == Lot { grams: leg.goods.grams, place: :returned }
    if world.returns.all[k + 1..].first_where(it => it.goods.lot == leg.goods.lot) is some(next) {
      expect (next.recall, next.trip.road.to, next.trip.sent)
        == (leg.recall, road.from, leg.trip.due)
    } else {
      expect road.from == world.deliveries.all[recall.delivery].trip.road.from
    }
  }
}

// ## A tick at a time

// Takes one step, and audits it. `removed` has an onlooker's note of when each closed business
// went.
pub fn watch_step(edit world: World, removed: Map<BusinessId, Tick>) {
  (vans, sales) = (world.deliveries.all.size, world.sales.size)
  stock = sightings(world).filter(((_, place)) => place is :at(_) | :on_road(_))
  world.step()

  // The proofs about departures go by these dates.
  expect world.deliveries.all[vans..].all(van => van.trip.sent == world.now)
  expect world.sales[sales..].all(sale => sale.at == world.now)
  expect world.deliveries.under_way() == world.deliveries.all.filter(it => it.trip.due > world.now)
  expect world.returns.under_way() == world.returns.all.filter(it => it.trip.due > world.now)

  for id, bin in world.bins {
    if not world.is_open(id) and world.now - removed[id] >= 20 * second {
      expect bin.contents() is none and bin.yard.is_empty()
    }
  }

  // Whatever a removed business has, or has just been brought, is left whole for 20 minutes, and
  // from then on is thrown out.
  for (it, place) in stock {
    now = world.ledger.lots[it.lot]
    if place is :at(id) | :on_road(id) and not world.is_open(id) {
      fate = if world.now - removed[id] < 20 * second { Place.at(id) } else { Place.thrown_out }
      expect now.grams == it.grams and (now.place == fate or now.place is :on_road(_))
    }
  }

  for (it, place) in stock {
    if world.ledger.lots[it.lot].place is :going_back | :returned
        and place is :at(holder) | :on_road(holder) {
      audit_collection(world, it.lot, holder)
    }
  }

  // An open business throws out only the heel of a bin, however suspect the rest is.
  for (it, place) in stock {
    if world.ledger.lots[it.lot].place == :thrown_out and place is :at(id) | :on_road(id) {
      expect not world.is_open(id) or it.grams <= habits(world.network.businesses[id].kind).heel
    }
  }
}

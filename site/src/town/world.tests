// A trainee meddles at random, and the world is audited from its own bins, vans and sales.
import shading { vec2 }
import ../rules/ledger { Lot, Place }
import ../testing/meddling { Meddling, meddle }
import ../testing/worlds {
  alder_farm, elm_mill, finish_recalls, looped_towns, market_towns, world_after,
}
import ./bin { habits }
import ./layouts { Layout }

// All the flour that can be seen in the valley or has been sold, and where each lot seems to be.
fn sightings(world: World) -> List<(Goods, Place)> {
  var seen = world.sales.map(sale => (sale.goods, Place.sold))
  seen += world.deliveries.under_way().map(it => (it.goods, Place.on_road(it.trip.road.to)))
  seen += world.returns.under_way().map(it => (it.goods, Place.going_back))
  for id, bin in world.bins {
    if bin.contents() is some(contents) { seen.push((contents, :at(id))) }
    seen += bin.yard.map(waiting => (world.deliveries.all[waiting].goods, Place.at(id)))
  }

  seen
}

fn audit(world: World) {
  seen = sightings(world)
  for (it, place) in seen {
    expect world.ledger.lots[it.lot] == Lot { grams: it.grams, place }
  }

  sacks =
    world.deliveries.all.filter(it => world.network.businesses[it.trip.road.from].kind == :farm)
  gone = world.ledger.lots.filter(lot => lot.place is :returned | :thrown_out)
  expect sacks.sum(sack => Int(sack.goods.grams))
    == seen.sum(((it, _)) => Int(it.grams)) + gone.sum(lot => Int(lot.grams))
}

test "whatever the trainee does, no gram is lost and every recall ends" (
  routine: Routine,
  meddlings: List<Meddling>,
) {
  set_time_limit(120s)
  var world = world_after(15, looped_towns(), routine)
  for move in meddlings {
    meddle(edit world, move)
    world.step()
  }

  audit(world)
  finish_recalls(edit world, within: 120)
  audit(world)
  for (it, place) in sightings(world) {
    expect place == :sold or not world.ledger.lineage.is_suspect(it.lot)
  }
}

// Whether the book would be replaced now, if it held this many lots.
fn is_due(world: World, most_lots: Size) -> Bool { World { ..world, most_lots }.needs_new_book() }

test "a full book is only replaced between recalls, and the settings carry over" {
  var world = world_after(0, market_towns(), :every_4, post: :letter, has_inspector: true)
  world.bins[elm_mill].routine = :every_1
  world.run_for(30 * second)
  expect is_due(world, 100) and not is_due(world, 10_000)
  for _ in 0..2 {
    world.run_for(20 * second)
    expect not is_due(world, 100)
  }

  var fresh = world.with_new_book()
  expect fresh.ledger.lots.is_empty()
    and fresh.recalls.is_empty()
    and fresh.network == world.network
  expect fresh.post == :letter and fresh.bins[elm_mill].routine == :every_1
  fresh.run_for(30 * second)
  audit(fresh)
}

test "a report that nobody acts on doesn't keep a full book open" {
  world = world_after(70, market_towns(), :every_4)
  expect world.case is :reported(_, _) and is_due(world, 100)
}

// The share of rye travels with the goods and never touches the ledger, so it's a second opinion.
test "the lots that are flagged are just those that really have some of the rye" (
  layout: Layout,
  routine: Routine,
) {
  var world = World(layout.network(), routine, 2)
  for _ in 0..8 {
    world.run_for(10 * second)
    if world.recalls.size != 1 { continue }
    for (it, _) in sightings(world) {
      expect world.ledger.lineage.is_suspect(it.lot) == (it.rye > 0.0)
    }
  }

  expect world.recalls.size == (if layout == :empty { 0 } else { 1 })
}

test "a full book waits for an earlier recall that outlasts a later one" {
  var world = world_after(70, market_towns(), :topped_up)
  (slow, quick) =
    (recalls.begin(edit world, 0), recalls.begin(edit world, world.deliveries.all.size - 1))
  while world.recalls[quick].ended is none { world.step() }
  expect world.recalls[slow].ended is none and not is_due(world, 100)
  world.run_for(60 * second)
  expect is_due(world, 100) and not world.with_new_book().has_inspector
}

test "a book is full at 100,000 lots" {
  var world = world_after(0, market_towns(), :every_4, has_inspector: true)
  for _ in 0..99_999 { _ = world.ledger.harvest(alder_farm, 1) }
  expect not world.needs_new_book()
  _ = world.ledger.harvest(alder_farm, 1)
  expect world.needs_new_book()
}

// ## The end of a season

// A farm, a mill, a bakery and a shop, each across the valley from the last.
fn far_flung_chain() -> Network {
  var chain = Network()
  for k, kind in Kind.all {
    _ = chain.build(kind, vec2(if k % 2 == 0 { 15 } else { 200 }, if k < 2 { 20 } else { 90 }))
    if k > 0 { chain.join(k - 1, k) }
  }

  chain
}

// Makes the book full, and runs until it's to be replaced, which has to be within five minutes.
fn finish_season(edit world: World) {
  world.most_lots = world.ledger.lots.size
  deadline = world.now + 300 * second
  while not world.needs_new_book() and world.now < deadline { world.step() }
  expect world.needs_new_book()
}

test "a book that fills while the lab is testing a sack waits for that sack's recall" {
  var world = world_after(45, market_towns(), :every_6, has_inspector: true)
  expect world.case is :unnoticed(_, _)
  finish_season(edit world)
  expect world.recalls.size == 1
}

test "a book that fills during a recall leaves time to read how it ended" {
  var world = world_after(65, market_towns(), :every_6, has_inspector: true)
  finish_season(edit world)
  expect world.recalls[0].ended is some(end) and world.now - end >= 10 * second
}

test "a season ends even if each recall outlasts the wait for the next" {
  var world = world_after(270, far_flung_chain(), :topped_up, post: :letter, has_inspector: true)
  expect world.recalls.count(recall => recall.ended is none) == 2
  finish_season(edit world)
}

test "whenever a book fills, its season ends soon, and all its news has had time to be read" (
  layout: Layout?,
  routine: Routine,
  post: Post,
  has_inspector: Bool,
  fills_after: u8,
  meddlings: List<Meddling>,
) {
  set_time_limit(120s)
  drawn = if layout is some(ready) and ready != :empty {
    ready.network()
  } else {
    far_flung_chain()
  }

  var world =
    world_after(30 + Int(fills_after), drawn, routine, post: post, has_inspector: has_inspector)
  for move in meddlings { meddle(edit world, move) }
  finish_season(edit world)

  long_ago = world.now - 10 * second
  expect world.recalls.all(recall => recall.ended is some(end) and end <= long_ago)
  for id, van in world.deliveries.all {
    is_sack = world.network.businesses[van.trip.road.from].kind == :farm
    if is_sack and van.goods.rye > 0.0 and recalls.find(world, id) is none {
      expect not has_inspector
      expect world.case is :reported(sack, since) and sack == id and since <= long_ago
    }
  }
}

// ## A tick at a time

// `removed` has an onlooker's note of when each closed business went.
fn watch_step(edit world: World, removed: Map<BusinessId, Tick>) {
  (vans, sales) = (world.deliveries.all.size, world.sales.size)
  stock = sightings(world).filter(((_, place)) => place is :at(_) | :on_road(_))
  world.step()

  // The proofs about departures go by these dates.
  expect world.deliveries.all[vans..].all(van => van.trip.sent == world.now)
  expect world.sales[sales..].all(sale => sale.at == world.now)
  expect world.deliveries.under_way() == world.deliveries.all.filter(it => it.trip.due > world.now)
  expect world.returns.under_way() == world.returns.all.filter(it => it.trip.due > world.now)

  for id, bin in world.bins {
    if not world.is_open(id) and world.now - removed[id] >= 20 * second {
      expect bin.contents() is none and bin.yard.is_empty()
    }
  }

  // Whatever a removed business has, or has just been brought, is left whole for 20 minutes, and
  // from then on is thrown out.
  for (it, place) in stock {
    now = world.ledger.lots[it.lot]
    if place is :at(id) | :on_road(id) and not world.is_open(id) {
      fate = if world.now - removed[id] < 20 * second { Place.at(id) } else { Place.thrown_out }
      expect now.grams == it.grams and (now.place == fate or now.place is :on_road(_))
    }
  }

  for (it, place) in stock {
    if world.ledger.lots[it.lot].place is :going_back | :returned
        and place is :at(holder) | :on_road(holder) {
      audit_collection(world, it.lot, holder)
    }
  }

  // An open business throws out only the heel of a bin, however suspect the rest is.
  for (it, place) in stock {
    if world.ledger.lots[it.lot].place == :thrown_out and place is :at(id) | :on_road(id) {
      expect not world.is_open(id) or it.grams <= habits(world.network.businesses[id].kind).heel
    }
  }
}

// A lot has just been sent back. Going by the notices themselves, the first to come collects it,
// and it needs no van if that recall began here.
fn audit_collection(world: World, lot: Size, holder: BusinessId) {
  var calls = List<(Tick, Size, Bool)>()
  for id, recall in world.recalls {
    if not world.ledger.lineage.is_flagged_by(lot, recall.root) { continue }
    if world.deliveries.all[recall.delivery].trip.road.from == holder {
      calls.push((recall.began, id, false))
    }

    for notice in world.notices.all.filter(it => it.recall == id and it.trip.road.to == holder) {
      calls.push((notice.trip.due, id, true))
    }
  }

  (at, first, needs_van) = calls.min() else panic("no recall flags it")
  van = world.returns.all.first_where(leg => leg.goods.lot == lot)
  expect at <= world.now and van?.recall == (if needs_van { some(first) } else { none })
}

// Recent deliveries share much of their flour, and a mill in a loop can be sent its own back.
test "however recalls overlap, the one whose notice came first collects each lot" (
  routine: Routine,
  begun: List<(u8, Post, u8)>,
) {
  set_time_limit(240s)
  var world = world_after(40, looped_towns(), routine)
  for (back, post, ticks) in begun {
    world.post = post
    meddle(edit world, :recall(back))
    for _ in 0..ticks / 16 { watch_step(edit world, Map()) }
  }

  while world.recalls.any(recall => recall.ended is none) { watch_step(edit world, Map()) }
  audit_returns(world)
}

// Each leg goes back the way that the notice came, and the next leaves as it ends, until the goods
// are with the business that sent the recalled delivery.
fn audit_returns(world: World) {
  for k, leg in world.returns.all {
    (recall, road) = (world.recalls[leg.recall], leg.trip.road)
    expect world.ledger.lineage.is_flagged_by(leg.goods.lot, recall.root)
    expect recall.heard[road.to].told_by == road.from
    expect world.ledger.lots[leg.goods.lot] == Lot { grams: leg.goods.grams, place: :returned }
    if world.returns.all[k + 1..].first_where(it => it.goods.lot == leg.goods.lot) is some(next) {
      expect (next.recall, next.trip.road.to, next.trip.sent)
        == (leg.recall, road.from, leg.trip.due)
    } else {
      expect road.from == world.deliveries.all[recall.delivery].trip.road.from
    }
  }
}

data Turn { recall: u8?, meddling: Meddling, ticks: u8 }

test "whatever the trainee does, vans keep time, and what's caught goes all the way back" (
  routine: Routine,
  turns: List<Turn>,
) {
  set_time_limit(240s)
  var world = world_after(40, looped_towns(), routine)
  var removed = Map<BusinessId, Tick>()
  for turn in turns {
    if turn.recall is some(back) { meddle(edit world, :recall(back)) }
    were_open = world.network.open_ids()
    meddle(edit world, turn.meddling)
    for id in were_open {
      if not world.is_open(id) { removed[id] = world.now }
    }

    for _ in 0..=turn.ticks / 8 { watch_step(edit world, removed) }
  }

  for _ in 0..180 * second {
    if world.recalls.any(recall => recall.ended is none)
        or removed.any((_, at) => world.now - at <= 20 * second) {
      watch_step(edit world, removed)
    }
  }

  expect world.recalls.all(recall => recall.ended is not none)
  audit(world)
  audit_returns(world)
  audit_rye(edit world)
}

// Recalling every sack of rye flags just the goods that have some, whatever else was recalled.
fn audit_rye(edit world: World) {
  var roots = List<Size>()
  for id, van in copy world.deliveries.all {
    if van.goods.rye > 0.0 and world.network.businesses[van.trip.road.from].kind == :farm {
      _ = recalls.begin(edit world, id)
      roots.push(van.goods.lot)
    }
  }

  for (it, _) in sightings(world) {
    expect roots.any(root => world.ledger.lineage.is_flagged_by(it.lot, root)) == (it.rye > 0.0)
  }
}

// The ordinary day's work: harvesting, tipping, sweeping, shipping and selling.
import ../rules/ledger { BusinessId, Grams, Outlet }
import ./bin { Tipping, habits }
import ./goods { Delivery, DeliveryId, Goods, Sale, homes_per_shop }
import ./lab
import ./network { Road }
import ./recalls
import ./soundness {
  breaks_nothing, is_in_order, is_written_up, is_written_up_but, keeps_order, may_leave,
  sends_nothing,
}
import ./world { World }

const van_speed: F32 = 13
const tipping_time = 8

pub fn step(edit world: World) {
  claim breaks_nothing(old world, world)
  claim if old world.case == :no_lab { world.case == :no_lab }

  for id in 0..world.bins.size {
    if world.is_open(id) {
      work(edit world, id)
    } else if not world.removals.spares(id) {
      clear_out(edit world, id)
    }
  }
}

pub fn unload_vans(edit world: World) {
  claim breaks_nothing(old world, world) and sends_nothing(old world, world)

  for id in world.deliveries.arrive(world.now) {
    delivery = world.deliveries.all[id]
    world.ledger.arrive(delivery.goods.lot)
    world.bins[delivery.trip.road.to].yard.push(id)
  }
}

fn work(edit world: World, id: BusinessId) {
  claim breaks_nothing(old world, world)
  claim if old world.case == :no_lab { world.case == :no_lab }

  sweep_if_run_down(edit world, id)
  tip_next_delivery(edit world, id)
  if world.now < world.bins[id].next_load { return }

  kind = world.network.businesses[id].kind
  world.bins[id].next_load = world.now + vary(edit world, habits(kind).pace, percent: 25)
  match kind {
    :farm => send_sack(edit world, id)
    :mill | :bakery => send_load(edit world, id)
    :shop => sell(edit world, id)
  }
}

// Whatever a closed business has, or is still sent, is thrown out.
fn clear_out(edit world: World, id: BusinessId) {
  claim breaks_nothing(old world, world)

  if world.bins[id].contents() is some(contents) {
    world.ledger.throw_out(contents.lot)
    world.bins[id].sweep(world.now)
  }

  while not world.bins[id].yard.is_empty() {
    invariant breaks_nothing(old world, world)

    unwanted = world.take_from_yard(id, 0)
    world.ledger.throw_out(unwanted.lot)
  }
}

fn vary(edit world: World, usual: Size, percent: Int = 8) -> Size {
  usual * (100 - percent) / 100 + world.rng.below(usual * percent / 50 + 1)
}

// ## The bin

fn sweep_if_run_down(edit world: World, id: BusinessId) {
  claim breaks_nothing(old world, world)

  heel = world.bins[id].contents() else return
  most = habits(world.network.businesses[id].kind).heel
  if world.bins[id].is_running_down() and heel.grams <= most {
    world.ledger.throw_out(heel.lot)
    world.bins[id].sweep(world.now)
  }
}

fn tip_next_delivery(edit world: World, id: BusinessId) {
  claim breaks_nothing(old world, world)

  if world.now < world.bins[id].next_tip or world.bins[id].is_running_down() { return }
  next = world.bins[id].yard.first() else return
  var tipped = world.deliveries.all[next].goods
  if world.ledger.is_held(tipped.lot) { return }
  if world.bins[id].contents() is some(before) {
    lot = world.ledger.blend(before.lot, tipped.lot) else return
    grams = world.ledger.lots[lot].grams
    tipped = Goods { lot, grams, rye: goods.rye_in_blend(before, tipped) }
  }

  _ = world.take_from_yard(id, 0)
  recalls.record_tipping(edit world, Tipping { lot: tipped.lot, routine: world.bins[id].routine })
  edit bin = world.bins[id]
  bin.fill(tipped, world.now)
  bin.tipped += 1
  bin.next_tip = world.now + tipping_time
}

// Returns none if the bin is too low, or if the ledger is holding what's in it.
fn take_load(edit world: World, id: BusinessId, outlet: Outlet) -> Goods? {
  claim keeps_order(old world, world)
  claim if is_in_order(old world) and result is some(load) {
    may_leave(world, load.lot, id, outlet)
  }

  claim if is_in_order(old world) and is_written_up(old world) {
    is_written_up_but(world, if outlet is :sold { none } else { result?.lot })
  }

  usual = habits(world.network.businesses[id].kind)
  source = try world.bins[id].contents()
  wanted = vary(edit world, usual.load)
  grams = try world.bins[id].next_load_size(wanted, usual.heel)
  lot = try world.ledger.ship(source.lot, grams, outlet)
  world.bins[id].fill(Goods { ..source, grams: world.ledger.lots[source.lot].grams }, world.now)
  Goods { lot, grams, rye: source.rye }
}

// ## Sending out

fn send_sack(edit world: World, farm: BusinessId) {
  claim breaks_nothing(old world, world)
  claim if old world.case == :no_lab { world.case == :no_lab }

  mill = choose_customer(edit world, farm) else return
  grams = vary(edit world, habits(:farm).load, percent: 2)
  sack = world.ledger.harvest(farm, grams)
  prove keeps_order(old world, world)
  lot = world.ledger.ship(sack, grams, :on_road(mill)) else panic("a new sack can't be held")
  rye = if lab.is_rye(edit world, world.deliveries.all.size) { 1.0 } else { 0.0 }
  prove keeps_order(old world, world)
  prove if is_in_order(old world) { may_leave(world, lot, farm, :on_road(mill)) }
  dispatch(edit world, Goods { lot, grams, rye }, Road { from: farm, to: mill })
}

fn send_load(edit world: World, seller: BusinessId) {
  claim breaks_nothing(old world, world)

  buyer = choose_customer(edit world, seller) else return
  load = take_load(edit world, seller, :on_road(buyer)) else return
  dispatch(edit world, load, Road { from: seller, to: buyer })
}

fn sell(edit world: World, shop: BusinessId) {
  claim breaks_nothing(old world, world)

  basket = take_load(edit world, shop, :sold) else return
  world.sales.push(Sale {
    goods: basket,
    shop,
    home: world.rng.below(homes_per_shop),
    at: world.now,
  })
}

fn dispatch(edit world: World, load: Goods, road: Road) {
  spec is_fit = may_leave(old world, load.lot, road.from, :on_road(road.to))
  claim if is_fit or not is_in_order(old world) { keeps_order(old world, world) }
  claim if is_written_up_but(old world, load.lot) { is_written_up(world) }

  trip = world.trip(road, van_speed)
  world.deliveries.add(Delivery { goods: load, trip }, trip.due)
}

// Any customer that has room may be chosen, and those with more room are likelier.
fn choose_customer(edit world: World, seller: BusinessId) -> BusinessId? {
  load = habits(world.network.businesses[seller].kind).load
  customers = world.network.customers(seller).filter(buyer => room_at(world, buyer) >= load)
  weights = customers.map(buyer => F64(room_at(world, buyer)))
  customers[try world.rng.weighted(weights)]
}

fn room_at(world: World, buyer: BusinessId) -> Int {
  coming =
    world.deliveries.under_way_ids().filter(id => world.deliveries.all[id].trip.road.to == buyer)
  in_bin: Grams = world.bins[buyer].contents()?.grams else 0
  stock = in_bin + weight_of(world, coming) + weight_of(world, world.bins[buyer].yard)
  Int(habits(world.network.businesses[buyer].kind).stock) - stock
}

fn weight_of(world: World, deliveries: [DeliveryId]) -> Int {
  deliveries.sum(id => Int(world.deliveries.all[id].goods.grams))
}

// Suspect goods going back, the way that their notice came.
import ../rules/ledger { BusinessId }
import ../rules/lineage { LotId }
import ./clock { Tick }
import ./goods { Goods, Trip }
import ./network { Road }
import ./recalls { RecallId }
import ./soundness { breaks_nothing, flags, sends_nothing }
import ./world { World }

const return_speed: F32 = 15
pub const packing_time = 14

// One leg of a journey back. The van drives its road from the end to the start.
pub data Return { recall: RecallId, goods: Goods, trip: Trip }

pub fn step(edit world: World) {
  claim breaks_nothing(old world, world) and sends_nothing(old world, world)

  for arrived in world.returns.arrive(world.now) {
    leg = world.returns.all[arrived]
    pass_back(edit world, leg.recall, leg.goods, leg.trip.road.from)
  }

  for id in 0..world.bins.size { send_back_one(edit world, id) }
}

// Of the recalls that flag a lot, this one's notice came first to the business. A tie goes to the
// one that began first.
spec fn came_first(world: World, id: RecallId, lot: LotId, business: BusinessId) -> Bool {
  id < world.recalls.size
    and flags(world.ledger, world.recalls[id].root, lot)
    and world.recalls[id].heard.get(business) is some(first)
    and every other, recall in world.recalls {
      if flags(world.ledger, recall.root, lot) and recall.heard.get(business) is some(word) {
        first.at < word.at or (first.at == word.at and id <= other)
      }
    }
}

// An open business packs one held lot at a time: first its bin, and then what's in its yard.
fn send_back_one(edit world: World, business: BusinessId) {
  claim breaks_nothing(old world, world) and sends_nothing(old world, world)
  claim every leg in world.returns.all[old world.returns.all.size..] {
    came_first(world, leg.recall, leg.goods.lot, business) and leg.trip.road.to == business
  }

  if not world.is_open(business) or world.now < world.bins[business].next_return { return }
  held = take_held_goods(edit world, business) else return
  id = collector(world, held.lot, business) else panic("a hold has a recall")
  world.ledger.send_back(held.lot)
  world.bins[business].next_return = world.now + packing_time
  pass_back(edit world, id, held, business)
}

fn collector(world: World, lot: LotId, business: BusinessId) -> RecallId? {
  claim if result is some(id) { came_first(world, id, lot, business) }

  var first: (RecallId, Tick)? = none
  for id, recall in world.recalls {
    invariant if first is some((best, at)) {
      best < id
        and flags(world.ledger, world.recalls[best].root, lot)
        and world.recalls[best].heard.get(business)?.at == at
    }

    invariant every done in 0..id {
      earlier = world.recalls[done]
      if flags(world.ledger, earlier.root, lot) and earlier.heard.get(business) is some(word) {
        first is some((best, at)) and (at < word.at or (at == word.at and best <= done))
      }
    }

    if not world.ledger.lineage.is_flagged_by(lot, recall.root) { continue }
    word = recall.heard.get(business) else continue
    if first is some((_, at)) and at <= word.at { continue }
    first = (id, word.at)
  }

  first?.0
}

fn take_held_goods(edit world: World, business: BusinessId) -> Goods? {
  if world.bins[business].contents() is some(contents) and world.ledger.is_held(contents.lot) {
    world.bins[business].sweep(world.now)
    return contents
  }

  yard = world.bins[business].yard
  position = try yard.find_where(id => world.ledger.is_held(world.deliveries.all[id].goods.lot))
  world.take_from_yard(business, position)
}

// Goods go back to whoever sent the notice, and so on until they're where the recall began.
fn pass_back(edit world: World, id: RecallId, goods: Goods, business: BusinessId) {
  claim breaks_nothing(old world, world) and sends_nothing(old world, world)
  claim if world.recalls[id].heard[business].told_by is some(supplier) {
    world.returns.all.size == old world.returns.all.size + 1
      and world.returns.all.last() is some(leg)
      and (leg.recall, leg.goods.lot) == (id, goods.lot)
      and leg.trip.road == Road { from: supplier, to: business }
      and identical(world.ledger, old world.ledger)
  } else {
    identical(world.returns, old world.returns)
  }

  some(supplier) = world.recalls[id].heard[business].told_by else {
    world.ledger.arrive(goods.lot)
    return
  }

  trip = world.trip(Road { from: supplier, to: business }, return_speed)
  world.returns.add(Return { recall: id, goods, trip }, trip.due)
}

// The chase: notices follow the recorded deliveries forward, and suspect goods come back.
import ../rules/ledger { BusinessId }
import ../rules/lineage { LotId }
import ./bin { Routine, Tipping }
import ./clock { Tick }
import ./goods { DeliveryId, Goods, Trip }
import ./network { Road }
import ./soundness {
  awaits_notices, flags, has_carried, has_left_by, is_handing_over, is_in_order, is_kept, is_sound,
  is_written_up, keeps_order, only_adds_records, only_spreads_word, posted, posts_what_is_owed,
  sends_nothing, vans_are_in_order,
}
import ./tally { Tally }
import ./world { World }

// `paperwork` is how long a business takes to look up whom it has supplied.
pub table Post | title: Str | speed: F32 | paperwork: Tick {
  letter       | "Letter"   | 10.0       | 50
  courier      | "Courier"  | 19.0       | 24
  phone        | "Phone"    | 90.0       | 4
}

const return_speed: F32 = 15
const packing_time = 14

// When a business first had a recall's notice, and who sent it. Nobody tells the first.
pub data Hearing { at: Tick, told_by: BusinessId? }

// `mixed_under` has the routine of each tipping that left a flagged lot in a bin, before or since
// the recall began. `receiver_routine` is what the receiver's bin was set to when it began.
// `roads` and `tally` are brought up to date a few times a second until it has ended, and `tally`
// at a pause too.
pub data Recall {
  root: LotId,
  delivery: DeliveryId,
  began: Tick,
  ended: Tick? = none,
  mixed_under: Set<Routine>,
  receiver_routine: Routine,
  sent_by: Set<Post> = Set(),
  heard: Map<BusinessId, Hearing> = Map(),
  roads: Map<Road, Int> = Map(),
  tally: Tally,
}

pub type RecallId = Size

pub data Notice { recall: RecallId, trip: Trip }

// One leg of a journey back. The van drives its road from the end to the start.
pub data Return { recall: RecallId, goods: Goods, trip: Trip }

pub fn find(world: World, delivery: DeliveryId) -> RecallId? {
  world.recalls.find_where(recall => recall.delivery == delivery)
}

// A recall starts with the business that sent the delivery. Asking twice gives the same one.
pub fn begin(edit world: World, delivery: DeliveryId) -> RecallId {
  claim if is_sound(old world) { is_sound(world) }
  claim only_adds_records(old world, world)

  if find(world, delivery) is some(earlier) { return earlier }

  (root, road) =
    (world.deliveries.all[delivery].goods.lot, world.deliveries.all[delivery].trip.road)
  world.ledger.recall(root)
  flagged = world.tippings.filter(tipping => world.ledger.lineage.is_flagged_by(tipping.lot, root))
  id = world.recalls.size
  world.recalls.push(Recall {
    root,
    delivery,
    began: world.now,
    mixed_under: Set.of(flagged.map(tipping => tipping.routine)),
    receiver_routine: world.bins[road.to].routine,
    tally: Tally.of(world.ledger, root),
  })

  world.recalls[id].roads = suspect_roads(world, id)
  prove keeps_order(old world, world)
  hear(edit world, id, road.from, told_by: none)
  prove world.recalls[id].heard.get(road.from) == Hearing { at: world.now, told_by: none }
  prove if is_sound(old world) { is_written_up(world) }
  id
}

// A tipping counts for each recall that flags it now, and is kept for those that begin later.
pub fn record_tipping(edit world: World, tipping: Tipping) {
  world.tippings.push(tipping)
  for edit recall in world.recalls {
    if world.ledger.lineage.is_flagged_by(tipping.lot, recall.root) {
      recall.mixed_under.add(tipping.routine)
    }
  }
}

pub fn step(edit world: World) {
  claim if awaits_notices(old world) { is_sound(world) }
  claim only_adds_records(old world, world) and world.now == old world.now

  hand_over_notices(edit world)
  for arrived in world.returns.arrive(world.now) {
    leg = world.returns.all[arrived]
    pass_back(edit world, leg.recall, leg.goods, leg.trip.road.from)
  }

  for id in 0..world.bins.size { send_back_one(edit world, id) }
  for id in 0..world.recalls.size { count_up(edit world, id) }
}

// ## Notices

fn hand_over_notices(edit world: World) {
  claim if awaits_notices(old world) { is_sound(world) }
  claim only_adds_records(old world, world) and world.now == old world.now

  arrived = world.notices.arrive(world.now)
  for k, id in arrived {
    invariant world.now == old world.now
    invariant if awaits_notices(old world) { is_handing_over(world, arrived[k..]) }

    notice = world.notices.all[id]
    hear(edit world, notice.recall, notice.trip.road.to, told_by: notice.trip.road.from)
  }
}

fn hear(edit world: World, id: RecallId, business: BusinessId, told_by: BusinessId? = none) {
  claim world.recalls[id].heard.get(business)
    == ((old world.recalls)[id].heard.get(business) else Hearing { at: world.now, told_by })
  claim only_spreads_word(old world, world) and only_adds_records(old world, world)
  claim identical(world.deliveries, old world.deliveries)
  claim identical(world.ledger.lineage, old world.ledger.lineage)
    and world.ledger.owners == old world.ledger.owners
  claim every other, recall in world.recalls {
    identical(recall, Recall {
      ..(old world.recalls)[other],
      heard: recall.heard,
      sent_by: recall.sent_by,
    })
  }

  claim if told_by is not none { sends_nothing(old world, world) }
  claim if is_in_order(old world) and (told_by is none or has_left_by(old world, world.now - 1)) {
    is_in_order(world) and if posts_what_is_owed(old world) { posts_what_is_owed(world) }
  }

  if world.recalls[id].heard.has(business) { return }
  world.recalls[id].heard[business] = Hearing { at: world.now, told_by }
  world.ledger.notify(business, world.recalls[id].root)
  world.bins[business].next_return = world.now + packing_time

  // From now on the ledger lets nothing suspect leave, so these are all that will ever need
  // telling.
  delay = if told_by is none { 0 } else { world.post.paperwork }
  roads = suspect_roads(world, id)
  spec told = world
  for road, _ in roads {
    invariant only_spreads_word(told, world) and sends_nothing(told, world)
    invariant identical(world, World { ..told, notices: world.notices, recalls: world.recalls })
    invariant every other, recall in world.recalls {
      identical(recall, Recall { ..told.recalls[other], sent_by: recall.sent_by })
    }

    invariant if is_in_order(told) { is_in_order(world) }
    invariant every other: RecallId {
      every way: Road {
        is_done = other == id and way.from == business and roads.has(way) and not _rest.has(way)
        posted(world, other, way) == posted(told, other, way) + Int(is_done)
      }
    }

    if road.from != business { continue }
    trip = world.trip(road, world.post.speed, delay: delay)
    world.notices.add(Notice { recall: id, trip }, trip.due)
    world.recalls[id].sent_by.add(world.post)
  }
}

// How many flagged grams have gone down each road, whether or not it's still there.
fn suspect_roads(world: World, id: RecallId) -> Map<Road, Int> {
  claim if vans_are_in_order(world) {
    every road: Road {
      result.has(road) == has_carried(world, road, world.recalls[id].root)
    }
  }

  recall = world.recalls[id]
  var roads = Map<Road, Int>()
  for k, delivery in world.deliveries.all[recall.delivery..] {
    invariant if vans_are_in_order(world) {
      every road: Road {
        roads.has(road) == any done in 0..recall.delivery + k {
          van = world.deliveries.all[done]
          van.trip.road == road and flags(world.ledger, recall.root, van.goods.lot)
        }
      }
    }

    if world.ledger.lineage.is_flagged_by(delivery.goods.lot, recall.root) {
      roads.get_or_insert(delivery.trip.road, 0) += delivery.goods.grams
    }
  }

  roads
}

// ## Goods coming back

// Of the recalls that flag a lot, this one's notice came first to the business. A tie goes to the
// one that began first.
spec fn came_first(world: World, id: RecallId, lot: LotId, business: BusinessId) -> Bool {
  id < world.recalls.size
    and flags(world.ledger, world.recalls[id].root, lot)
    and world.recalls[id].heard.get(business) is some(first)
    and every other, recall in world.recalls {
      if flags(world.ledger, recall.root, lot) and recall.heard.get(business) is some(word) {
        first.at < word.at or (first.at == word.at and id <= other)
      }
    }
}

// An open business packs one held lot at a time: first its bin, and then what's in its yard.
fn send_back_one(edit world: World, business: BusinessId) {
  claim is_kept(old world, world) and sends_nothing(old world, world)
  claim every leg in world.returns.all[old world.returns.all.size..] {
    came_first(world, leg.recall, leg.goods.lot, business) and leg.trip.road.to == business
  }

  if not world.is_open(business) or world.now < world.bins[business].next_return { return }
  held = take_held_goods(edit world, business) else return
  id = collector(world, held.lot, business) else panic("a hold has a recall")
  world.ledger.send_back(held.lot)
  world.bins[business].next_return = world.now + packing_time
  pass_back(edit world, id, held, business)
}

fn collector(world: World, lot: LotId, business: BusinessId) -> RecallId? {
  claim if result is some(id) { came_first(world, id, lot, business) }

  var first: (RecallId, Tick)? = none
  for id, recall in world.recalls {
    invariant if first is some((best, at)) {
      best < id
        and flags(world.ledger, world.recalls[best].root, lot)
        and world.recalls[best].heard.get(business)?.at == at
    }

    invariant every done in 0..id {
      earlier = world.recalls[done]
      if flags(world.ledger, earlier.root, lot) and earlier.heard.get(business) is some(word) {
        first is some((best, at)) and (at < word.at or (at == word.at and best <= done))
      }
    }

    if not world.ledger.lineage.is_flagged_by(lot, recall.root) { continue }
    word = recall.heard.get(business) else continue
    if first is some((_, at)) and at <= word.at { continue }
    first = (id, word.at)
  }

  first?.0
}

fn take_held_goods(edit world: World, business: BusinessId) -> Goods? {
  if world.bins[business].contents() is some(contents) and world.ledger.is_held(contents.lot) {
    world.bins[business].sweep(world.now)
    return contents
  }

  yard = world.bins[business].yard
  position = try yard.find_where(id => world.ledger.is_held(world.deliveries.all[id].goods.lot))
  world.take_from_yard(business, position)
}

// Goods go back to whoever sent the notice, and so on until they're where the recall began.
fn pass_back(edit world: World, id: RecallId, goods: Goods, business: BusinessId) {
  claim is_kept(old world, world) and sends_nothing(old world, world)
  claim if world.recalls[id].heard[business].told_by is some(supplier) {
    world.returns.all.size == old world.returns.all.size + 1
      and world.returns.all.last() is some(leg)
      and (leg.recall, leg.goods.lot) == (id, goods.lot)
      and leg.trip.road == Road { from: supplier, to: business }
      and identical(world.ledger, old world.ledger)
  } else {
    identical(world.returns, old world.returns)
  }

  some(supplier) = world.recalls[id].heard[business].told_by else {
    world.ledger.arrive(goods.lot)
    return
  }

  trip = world.trip(Road { from: supplier, to: business }, return_speed)
  world.returns.add(Return { recall: id, goods, trip }, trip.due)
}

fn count_up(edit world: World, id: RecallId) {
  claim is_kept(old world, world) and sends_nothing(old world, world)

  // A recall isn't called over while any of its flour is out, or on its way back.
  claim if world.recalls[id].ended != old world.recalls[id].ended {
    every number, lot in world.ledger.lots {
      if flags(world.ledger, world.recalls[id].root, number) and lot.grams > 0 {
        lot.place is :sold | :returned | :thrown_out
      }
    }
  }

  if world.recalls[id].ended is not none or world.now % 4 != 0 { return }
  latest = Tally.of(world.ledger, world.recalls[id].root)
  is_posted = not world.notices.under_way().any(notice => notice.recall == id)
  if latest.is_settled() and is_posted { world.recalls[id].ended = world.now }
  world.recalls[id].tally = latest
  world.recalls[id].roads = suspect_roads(world, id)
}

// A world that stops between two counts would go on showing the earlier one.
pub fn recount(edit world: World) {
  for edit recall in world.recalls {
    if recall.ended is none { recall.tally = Tally.of(world.ledger, recall.root) }
  }
}

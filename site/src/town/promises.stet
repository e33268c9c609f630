// What's proved of the whole world, beyond its ledger. A new world is sound, and each tick, recall
// and new business leaves it so. None of this is ever run.
import ../rules/ledger { BusinessId, Ledger, Place }
import ../rules/lineage { LotId }
import ./bin { Bin }
import ./clock { Tick }
import ./network { Road }
import ./recalls { Hearing, Notice, RecallId }
import ./world { World }

// Once a notice is due at a business, nothing that its recall flags leaves there, by van or over
// the counter. That holds however many recalls are running, and whatever becomes of the network.
pub proof fn nothing_leaves_after_a_notice(world: World) {
  require is_sound(world)
  claim every notice in world.notices.all {
    every van in world.deliveries.all {
      if van.trip.road.from == notice.trip.road.to
          and flags(world.ledger, world.recalls[notice.recall].root, van.goods.lot) {
        van.trip.sent < notice.trip.due
      }
    }
  }

  claim every notice in world.notices.all {
    every sale in world.sales {
      if sale.shop == notice.trip.road.to
          and flags(world.ledger, world.recalls[notice.recall].root, sale.goods.lot) {
        sale.at < notice.trip.due
      }
    }
  }
}

// The business that sent the recalled delivery needs no notice, and stops as the recall begins.
pub proof fn the_sender_stops_at_once(world: World, id: RecallId) {
  require is_sound(world) and id < world.recalls.size

  spec recall = world.recalls[id]
  spec sender = world.deliveries.all[recall.delivery].trip.road.from
  claim every van in world.deliveries.all {
    if van.trip.road.from == sender and flags(world.ledger, recall.root, van.goods.lot) {
      van.trip.sent <= recall.began
    }
  }
}

// A road has had one of a recall's notices if it has carried flour that the recall flags and its
// seller has heard, and otherwise none.
pub proof fn each_suspect_road_gets_one_notice(world: World, id: RecallId, road: Road) {
  require is_sound(world) and id < world.recalls.size
  claim world.notices.all.count(notice => notice.recall == id and notice.trip.road == road) == Int(
    has_carried(world, road, world.recalls[id].root) and world.recalls[id].heard.has(road.from)
  )
}

// Once all of a recall's notices have come, the business that has a flagged lot, or is being sent
// one, has heard.
pub proof fn every_holder_hears(world: World, id: RecallId, lot: LotId) {
  require is_sound(world) and id < world.recalls.size
  require every notice in world.notices.all { notice.recall != id or notice.trip.due <= world.now }
  require flags(world.ledger, world.recalls[id].root, lot)
  claim world.recalls[id].heard.has(world.ledger.owners[lot])
  claim if world.ledger.lots[lot].place is :at(_) { world.ledger.is_held(lot) }
  decreases lot

  (root, origin) = (world.recalls[id].root, world.ledger.lineage.origins[lot])
  if lot != root {
    match origin {
      :sack => {}
      :split(source) => every_holder_hears(world, id, source)
      :blend(first, second) =>
        every_holder_hears(world, id, if flags(world.ledger, root, first) { first } else { second })
    }
  }

  if world.deliveries.all.first_where(van => van.goods.lot == lot) is some(van) {
    prove world.recalls[id].heard.has(van.trip.road.from)
    prove has_carried(world, van.trip.road, root)
    prove posted(world, id, van.trip.road) == 1
    prove world.recalls[id].heard.has(van.trip.road.to)
  }
}

pub spec fn has_carried(world: World, road: Road, root: LotId) -> Bool {
  any van in world.deliveries.all {
    van.trip.road == road and flags(world.ledger, root, van.goods.lot)
  }
}

// The page also changes the network and the settings, which can't make a world unsound.
pub proof fn settings_are_free(world: World, changed: World) {
  require is_sound(world)
  require identical(changed, World {
    ..world,
    network: changed.network,
    post: changed.post,
    has_inspector: changed.has_inspector,
    bins: changed.bins,
  })

  require changed.bins.size == world.bins.size
  require every id, bin in changed.bins {
    identical(bin, Bin { ..world.bins[id], routine: bin.routine })
  }

  claim is_sound(changed)
}

// ## What keeps them true

pub spec fn is_sound(world: World) -> Bool {
  is_in_order(world)
    and is_written_up(world)
    and posts_what_is_owed(world)
    and loses_no_notice(world)
    and world.notices.has_none_due_by(world.now)
}

// The part that also holds in the middle of a tick, while its notices are being handed over.
pub spec fn is_in_order(world: World) -> Bool {
  vans_are_addressed(world)
    and vans_are_in_order(world)
    and stock_is_own(world)
    and ledger_is_told(world)
    and has_left_by(world, world.now)
    and stops_on_hearing(world)
}

// Whether a piece of work has left the clock and the notices alone, and broken nothing.
pub spec fn is_kept(before: World, after: World) -> Bool {
  keeps_order(before, after)
    and if is_in_order(before) and is_written_up(before) { is_written_up(after) }
}

// The same, for work that has yet to be written up.
pub spec fn keeps_order(before: World, after: World) -> Bool {
  after.now == before.now
    and identical(after.notices, before.notices)
    and (if is_in_order(before) { is_in_order(after) })
    and (if is_in_order(before) and posts_what_is_owed(before) { posts_what_is_owed(after) })
    and (if loses_no_notice(before) { loses_no_notice(after) })
}

pub spec fn sends_nothing(before: World, after: World) -> Bool {
  if has_left_by(before, before.now - 1) { has_left_by(after, before.now - 1) }
}

// A tick has begun, and nothing has left any business yet.
pub spec fn awaits_notices(world: World) -> Bool {
  is_in_order(world)
    and has_left_by(world, world.now - 1)
    and is_written_up(world)
    and posts_what_is_owed(world)
    and loses_no_notice(world)
    and world.notices.has_none_due_by(world.now - 1)
}

// The tick's notices have come, and all but those `in_hand` have been heard.
pub spec fn is_handing_over(world: World, in_hand: [Size]) -> Bool {
  is_in_order(world)
    and has_left_by(world, world.now - 1)
    and is_written_up(world)
    and posts_what_is_owed(world)
    and world.notices.has_none_due_by(world.now)
    and every id, notice in world.notices.all {
      notice.recall < world.recalls.size
        and (world.notices.is_due_at(id, notice.trip.due)
          or is_heeded(world, notice)
          or (in_hand.has(id) and notice.trip.due == world.now))
    }
}

// No hearing or notice has been lost or changed, and each new notice is on its way.
pub spec fn only_spreads_word(before: World, after: World) -> Bool {
  after.now == before.now
    and after.recalls.size == before.recalls.size
    and after.notices.all.size >= before.notices.all.size
    and (if before.notices.has_none_due_by(before.now) {
      after.notices.has_none_due_by(before.now)
    })
    and (every id, recall in before.recalls {
      every business, word in recall.heard { after.recalls[id].heard.get(business) == word }
    })
    and every id, notice in after.notices.all {
      is_coming = after.notices.is_due_at(id, notice.trip.due)
      if before.notices.all.get(id) is some(earlier) {
        notice == earlier and (is_coming or not before.notices.is_due_at(id, notice.trip.due))
      } else {
        is_coming and notice.recall < after.recalls.size
      }
    }
}

pub spec fn flags(ledger: Ledger, root: LotId, lot: LotId) -> Bool {
  lot < ledger.lots.size and ledger.lineage.flags[lot].has(root)
}

spec fn is_for(ledger: Ledger, lot: LotId, business: BusinessId) -> Bool {
  ledger.owners.get(lot) == business
}

spec fn is_from(ledger: Ledger, lot: LotId, business: BusinessId) -> Bool {
  ledger.lineage.origins.get(lot) is some(:split(source)) and is_for(ledger, source, business)
}

// Each load that has changed hands is among the deliveries, and each recall's first business knows.
pub spec fn is_written_up(world: World) -> Bool { is_written_up_but(world, none) }

// `unsent` is a load that its van has yet to take.
pub spec fn is_written_up_but(world: World, unsent: LotId?) -> Bool {
  (every lot, origin in world.ledger.lineage.origins {
    if origin is :split(source) and world.ledger.owners[source] != world.ledger.owners[lot] {
      lot == unsent or any van in world.deliveries.all { van.goods.lot == lot }
    }
  })
    and every recall in world.recalls {
      world.deliveries.all.get(recall.delivery) is some(van)
        and recall.heard.get(van.trip.road.from) == Hearing { at: recall.began, told_by: none }
    }
}

// A load that has just been split off at a business, and that no recall it has heard of flags.
pub spec fn may_leave(world: World, lot: LotId, business: BusinessId, outlet: Place) -> Bool {
  lot < world.ledger.lots.size
    and world.ledger.lots[lot].place == outlet
    and is_from(world.ledger, lot, business)
    and (every van in world.deliveries.all { van.goods.lot < lot })
    and every recall in world.recalls {
      not (recall.heard.has(business) and flags(world.ledger, recall.root, lot))
    }
}

pub spec fn vans_are_addressed(world: World) -> Bool {
  every van in world.deliveries.all {
    is_for(world.ledger, van.goods.lot, van.trip.road.to)
      and is_from(world.ledger, van.goods.lot, van.trip.road.from)
  }
}

// So a recall can't flag a delivery that's older than its own.
pub spec fn vans_are_in_order(world: World) -> Bool {
  vans = world.deliveries.all
  (every later, van in vans {
    every earlier in 0..later { vans[earlier].goods.lot < van.goods.lot }
  })
    and every recall in world.recalls {
      recall.delivery < vans.size and vans[recall.delivery].goods.lot == recall.root
    }
}

pub spec fn posted(world: World, id: RecallId, road: Road) -> Int {
  world.notices.all.count(notice => notice.recall == id and notice.trip.road == road)
}

pub spec fn is_owed(world: World, id: RecallId, road: Road) -> Bool {
  id < world.recalls.size
    and world.recalls[id].heard.has(road.from)
    and has_carried(world, road, world.recalls[id].root)
}

pub spec fn posts_what_is_owed(world: World) -> Bool {
  every id: RecallId {
    every road: Road { posted(world, id, road) == Int(is_owed(world, id, road)) }
  }
}

// So the notices that the ledger goes by are those of the business that has the flour.
pub spec fn stock_is_own(world: World) -> Bool {
  every business, bin in world.bins {
    (if bin.contents() is some(heap) { is_for(world.ledger, heap.lot, business) })
      and every id in bin.yard {
        id < world.deliveries.all.size and world.deliveries.all[id].trip.road.to == business
      }
  }
}

pub spec fn ledger_is_told(world: World) -> Bool {
  every recall in world.recalls {
    world.ledger.lineage.recalled.has(recall.root)
      and every business, _ in recall.heard { world.ledger.has_notice(business, recall.root) }
  }
}

pub spec fn has_left_by(world: World, time: Tick) -> Bool {
  (every van in world.deliveries.all { van.trip.sent <= time })
    and (every sale in world.sales { sale.at <= time and sale.goods.lot < world.ledger.lots.size })
    and every recall in world.recalls {
      every _, word in recall.heard { not is_before(time + 1, word) }
    }
}

pub spec fn stops_on_hearing(world: World) -> Bool {
  every recall in world.recalls {
    (every van in world.deliveries.all {
      if flags(world.ledger, recall.root, van.goods.lot) {
        is_before(van.trip.sent, recall.heard.get(van.trip.road.from))
      }
    })
      and every sale in world.sales {
        if flags(world.ledger, recall.root, sale.goods.lot) {
          is_before(sale.at, recall.heard.get(sale.shop))
        }
      }
  }
}

// A notice comes before its tick's trade, but a recall begins after it.
spec fn is_before(time: Tick, hearing: Hearing?) -> Bool {
  if hearing is some(word) { time < word.at or (time == word.at and word.told_by is none) }
}

// Each notice is still on its way, or else its business had heard by the time that it was due.
pub spec fn loses_no_notice(world: World) -> Bool {
  every id, notice in world.notices.all {
    notice.recall < world.recalls.size
      and (world.notices.is_due_at(id, notice.trip.due) or is_heeded(world, notice))
  }
}

pub spec fn is_heeded(world: World, notice: Notice) -> Bool {
  notice.recall < world.recalls.size
    and world.recalls[notice.recall].heard.get(notice.trip.road.to) is some(word)
    and not is_before(notice.trip.due, word)
}

// What it is for a world to be sound. A new world is, each tick, recall and new business leaves it
// so, and promises.stet draws the conclusions. None of this is ever run.
import ../rules/ledger { BusinessId, Ledger, Place }
import ../rules/lineage { LotId }
import ./clock { Tick }
import ./network { Road }
import ./notices { Hearing, Notice }
import ./recalls { RecallId }
import ./world { World }

pub spec fn is_sound(world: World) -> Bool {
  is_in_order(world)
    and is_written_up(world)
    and posts_what_is_owed(world)
    and loses_no_notice(world)
    and world.notices.has_none_due_by(world.now)
}

// The part that also holds in the middle of a tick, while its notices are being handed over.
pub spec fn is_in_order(world: World) -> Bool {
  vans_are_addressed(world)
    and vans_are_in_order(world)
    and stock_is_own(world)
    and ledger_is_told(world)
    and has_left_by(world, world.now)
    and stops_on_hearing(world)
}

// ## Lots and vans

pub spec fn flags(ledger: Ledger, root: LotId, lot: LotId) -> Bool {
  lot < ledger.lots.size and ledger.lineage.flags[lot].has(root)
}

spec fn is_for(ledger: Ledger, lot: LotId, business: BusinessId) -> Bool {
  ledger.owners.get(lot) == business
}

spec fn is_from(ledger: Ledger, lot: LotId, business: BusinessId) -> Bool {
  ledger.lineage.origins.get(lot) is some(:split(source)) and is_for(ledger, source, business)
}

spec fn vans_are_addressed(world: World) -> Bool {
  every van in world.deliveries.all {
    is_for(world.ledger, van.goods.lot, van.trip.road.to)
      and is_from(world.ledger, van.goods.lot, van.trip.road.from)
  }
}

// Later vans carry later lots, so a recall can't flag a delivery that's older than its own.
pub spec fn vans_are_in_order(world: World) -> Bool {
  vans = world.deliveries.all
  (every later, van in vans {
    every earlier in 0..later { vans[earlier].goods.lot < van.goods.lot }
  })
    and every recall in world.recalls {
      recall.delivery < vans.size and vans[recall.delivery].goods.lot == recall.root
    }
}

// Bins and yards hold only their own business's lots, so the ledger goes by the right notices.
spec fn stock_is_own(world: World) -> Bool {
  every business, bin in world.bins {
    (if bin.contents() is some(heap) { is_for(world.ledger, heap.lot, business) })
      and every id in bin.yard {
        id < world.deliveries.all.size and world.deliveries.all[id].trip.road.to == business
      }
  }
}

// Each load that has changed hands is among the deliveries, and each recall's first business knows.
pub spec fn is_written_up(world: World) -> Bool { is_written_up_but(world, none) }

// `unsent` is a load that its van has yet to take.
pub spec fn is_written_up_but(world: World, unsent: LotId?) -> Bool {
  (every lot, origin in world.ledger.lineage.origins {
    if origin is :split(source) and world.ledger.owners[source] != world.ledger.owners[lot] {
      lot == unsent or any van in world.deliveries.all { van.goods.lot == lot }
    }
  })
    and every recall in world.recalls {
      world.deliveries.all.get(recall.delivery) is some(van)
        and recall.heard.get(van.trip.road.from) == Hearing { at: recall.began, told_by: none }
    }
}

// ## Hearing

spec fn ledger_is_told(world: World) -> Bool {
  every recall in world.recalls {
    world.ledger.lineage.recalled.has(recall.root)
      and every business, _ in recall.heard { world.ledger.has_notice(business, recall.root) }
  }
}

// Nothing has left since this time, and whoever has heard did so before the next tick's trade.
pub spec fn has_left_by(world: World, time: Tick) -> Bool {
  (every van in world.deliveries.all { van.trip.sent <= time })
    and (every sale in world.sales { sale.at <= time and sale.goods.lot < world.ledger.lots.size })
    and every recall in world.recalls {
      every _, word in recall.heard { not is_before(time + 1, word) }
    }
}

spec fn stops_on_hearing(world: World) -> Bool {
  every recall in world.recalls {
    (every van in world.deliveries.all {
      if flags(world.ledger, recall.root, van.goods.lot) {
        is_before(van.trip.sent, recall.heard.get(van.trip.road.from))
      }
    })
      and every sale in world.sales {
        if flags(world.ledger, recall.root, sale.goods.lot) {
          is_before(sale.at, recall.heard.get(sale.shop))
        }
      }
  }
}

// A notice comes before its tick's trade, but a recall begins after it.
spec fn is_before(time: Tick, hearing: Hearing?) -> Bool {
  if hearing is some(word) { time < word.at or (time == word.at and word.told_by is none) }
}

// Each notice is still on its way, or else its business had heard by the time that it was due.
spec fn loses_no_notice(world: World) -> Bool {
  every id, notice in world.notices.all {
    notice.recall < world.recalls.size
      and (world.notices.is_due_at(id, notice.trip.due) or is_heeded(world, notice))
  }
}

spec fn is_heeded(world: World, notice: Notice) -> Bool {
  notice.recall < world.recalls.size
    and world.recalls[notice.recall].heard.get(notice.trip.road.to) is some(word)
    and not is_before(notice.trip.due, word)
}

// ## Posting

pub spec fn posts_what_is_owed(world: World) -> Bool {
  every id: RecallId {
    every road: Road { posted(world, id, road) == Int(is_owed(world, id, road)) }
  }
}

pub spec fn posted(world: World, id: RecallId, road: Road) -> Int {
  world.notices.all.count(notice => notice.recall == id and notice.trip.road == road)
}

spec fn is_owed(world: World, id: RecallId, road: Road) -> Bool {
  id < world.recalls.size
    and world.recalls[id].heard.has(road.from)
    and has_carried(world, road, world.recalls[id].root)
}

pub spec fn has_carried(world: World, road: Road, root: LotId) -> Bool {
  any van in world.deliveries.all {
    van.trip.road == road and flags(world.ledger, root, van.goods.lot)
  }
}

// ## The records

// Nothing that has happened is lost or rewritten, and each new van or sale is dated as it leaves.
pub spec fn only_adds_records(before: World, after: World) -> Bool {
  keeps_history(before.ledger, after.ledger)
    and keeps_recalls(before, after)
    and after.deliveries.all.size >= before.deliveries.all.size
    and after.sales.size >= before.sales.size
    and (every id, van in after.deliveries.all {
      if before.deliveries.all.get(id) is some(earlier) {
        van.goods.lot == earlier.goods.lot and van.trip == earlier.trip
      } else {
        van.trip.sent == after.now
      }
    })
    and every id, sale in after.sales {
      if before.sales.get(id) is some(earlier) {
        (sale.goods.lot, sale.shop, sale.at) == (earlier.goods.lot, earlier.shop, earlier.at)
      } else {
        sale.at == after.now
      }
    }
}

// The ledger's own claims bind its methods. This stops it from being replaced with another.
spec fn keeps_history(before: Ledger, after: Ledger) -> Bool {
  after.lots.size >= before.lots.size and every id, lot in before.lots {
    after.lineage.origins[id] == before.lineage.origins[id]
      and if lot.place is :sold | :returned | :thrown_out { after.lots[id] == lot }
  }
}

spec fn keeps_recalls(before: World, after: World) -> Bool {
  after.recalls.size >= before.recalls.size
    and (every id, notice in before.notices.all { after.notices.all.get(id) == notice })
    and every id, recall in before.recalls {
      after.recalls[id].root == recall.root
        and every business, word in recall.heard { after.recalls[id].heard.get(business) == word }
    }
}

// ## Within a tick

// A tick has begun, and nothing has left any business yet.
pub spec fn awaits_notices(world: World) -> Bool {
  is_in_order(world)
    and has_left_by(world, world.now - 1)
    and is_written_up(world)
    and posts_what_is_owed(world)
    and loses_no_notice(world)
    and world.notices.has_none_due_by(world.now - 1)
}

// The tick's notices have come, and all but those `in_hand` have been heard.
pub spec fn is_handing_over(world: World, in_hand: [Size]) -> Bool {
  is_in_order(world)
    and has_left_by(world, world.now - 1)
    and is_written_up(world)
    and posts_what_is_owed(world)
    and world.notices.has_none_due_by(world.now)
    and every id, notice in world.notices.all {
      notice.recall < world.recalls.size
        and (world.notices.is_due_at(id, notice.trip.due)
          or is_heeded(world, notice)
          or (in_hand.has(id) and notice.trip.due == world.now))
    }
}

// No hearing or notice has been lost or changed, and each new notice is on its way.
pub spec fn only_spreads_word(before: World, after: World) -> Bool {
  after.now == before.now
    and after.recalls.size == before.recalls.size
    and after.notices.all.size >= before.notices.all.size
    and (if before.notices.has_none_due_by(before.now) {
      after.notices.has_none_due_by(before.now)
    })
    and (every id, recall in before.recalls {
      every business, word in recall.heard { after.recalls[id].heard.get(business) == word }
    })
    and every id, notice in after.notices.all {
      is_coming = after.notices.is_due_at(id, notice.trip.due)
      if before.notices.all.get(id) is some(earlier) {
        notice == earlier and (is_coming or not before.notices.is_due_at(id, notice.trip.due))
      } else {
        is_coming and notice.recall < after.recalls.size
      }
    }
}

// Whether a piece of work has left the clock and the notices alone, and the world as sound as it
// was.
pub spec fn breaks_nothing(before: World, after: World) -> Bool {
  keeps_order(before, after)
    and if is_in_order(before) and is_written_up(before) { is_written_up(after) }
}

// The same, for work that has yet to be written up.
pub spec fn keeps_order(before: World, after: World) -> Bool {
  after.now == before.now
    and identical(after.notices, before.notices)
    and only_adds_records(before, after)
    and (if is_in_order(before) { is_in_order(after) })
    and (if is_in_order(before) and posts_what_is_owed(before) { posts_what_is_owed(after) })
    and (if loses_no_notice(before) { loses_no_notice(after) })
}

pub spec fn sends_nothing(before: World, after: World) -> Bool {
  if has_left_by(before, before.now - 1) { has_left_by(after, before.now - 1) }
}

// A load that has just been split off at a business, and that no recall it has heard of flags.
pub spec fn may_leave(world: World, lot: LotId, business: BusinessId, outlet: Place) -> Bool {
  lot < world.ledger.lots.size
    and world.ledger.lots[lot].place == outlet
    and is_from(world.ledger, lot, business)
    and (every van in world.deliveries.all { van.goods.lot < lot })
    and every recall in world.recalls {
      not (recall.heard.has(business) and flags(world.ledger, recall.root, lot))
    }
}

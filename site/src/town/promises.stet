// What's proved of the chase, in any world that's sound, as a Game's always is, and of Undo. None
// of this is ever run.
import ../rules/lineage { LotId }
import ./network { Part, Road }
import ./recalls { RecallId }
import ./soundness { flags, has_carried, is_sound, posted }
import ./world { World }

// Once a notice is due at a business, nothing that its recall flags leaves there, by van or over
// the counter. That holds however many recalls are running, and whatever becomes of the network.
pub proof fn nothing_leaves_after_a_notice(world: World) {
  require is_sound(world)
  claim every notice in world.notices.all {
    every van in world.deliveries.all {
      if van.trip.road.from == notice.trip.road.to
          and flags(world.ledger, world.recalls[notice.recall].root, van.goods.lot) {
        van.trip.sent < notice.trip.due
      }
    }
  }

  claim every notice in world.notices.all {
    every sale in world.sales {
      if sale.shop == notice.trip.road.to
          and flags(world.ledger, world.recalls[notice.recall].root, sale.goods.lot) {
        sale.at < notice.trip.due
      }
    }
  }
}

// The business that sent the recalled delivery needs no notice, and stops as the recall begins.
pub proof fn the_sender_stops_at_once(world: World, id: RecallId) {
  require is_sound(world) and id < world.recalls.size

  spec recall = world.recalls[id]
  spec sender = world.deliveries.all[recall.delivery].trip.road.from
  claim every van in world.deliveries.all {
    if van.trip.road.from == sender and flags(world.ledger, recall.root, van.goods.lot) {
      van.trip.sent <= recall.began
    }
  }
}

// A road has had one of a recall's notices if it has carried flour that the recall flags and its
// seller has heard, and otherwise none.
pub proof fn each_suspect_road_gets_one_notice(world: World, id: RecallId, road: Road) {
  require is_sound(world) and id < world.recalls.size
  claim world.notices.all.count(notice => notice.recall == id and notice.trip.road == road) == Int(
    has_carried(world, road, world.recalls[id].root) and world.recalls[id].heard.has(road.from)
  )
}

// Once all of a recall's notices have come, the business that has a flagged lot, or is being sent
// one, has heard.
pub proof fn every_holder_hears(world: World, id: RecallId, lot: LotId) {
  require is_sound(world) and id < world.recalls.size
  require every notice in world.notices.all { notice.recall != id or notice.trip.due <= world.now }
  require flags(world.ledger, world.recalls[id].root, lot)
  claim world.recalls[id].heard.has(world.ledger.owners[lot])
  claim if world.ledger.lots[lot].place is :at(_) { world.ledger.is_held(lot) }
  decreases lot

  (root, origin) = (world.recalls[id].root, world.ledger.lineage.origins[lot])
  if lot != root {
    match origin {
      :sack => {}
      :split(source) => every_holder_hears(world, id, source)
      :blend(first, second) =>
        every_holder_hears(world, id, if flags(world.ledger, root, first) { first } else { second })
    }
  }

  if world.deliveries.all.first_where(van => van.goods.lot == lot) is some(van) {
    // The seller had the load's source, and so has heard.
    prove world.recalls[id].heard.has(van.trip.road.from)

    // So its road was owed a notice, which has come.
    prove has_carried(world, van.trip.road, root)
    prove posted(world, id, van.trip.road) == 1
    prove world.recalls[id].heard.has(van.trip.road.to)
  }
}

// A removal that's undone before the clock moves leaves the very same world, down to the order of
// its roads and its next random number. Only an earlier offer is lost.
pub fn remove_and_undo(edit world: World, part: Part) {
  proved require world.network.has(part)
  claim if succeeds {
    identical(world, World { ..old world, removals: world.removals })
      and identical(world.removals.recent, old world.removals.recent)
  }

  world.remove(part)
  world.undo()
}

// A recall's notices, which follow the recorded deliveries forward.
import ../rules/ledger { BusinessId }
import ./clock { Tick }
import ./counting
import ./goods { Trip }
import ./network { Road }
import ./recalls { Recall, RecallId }
import ./returns
import ./soundness {
  awaits_notices, has_left_by, is_handing_over, is_in_order, is_sound, only_adds_records,
  only_spreads_word, posted, posts_what_is_owed, sends_nothing,
}
import ./world { World }

// `paperwork` is how long a business takes to look up whom it has supplied.
pub table Post | title: Str | speed: F32 | paperwork: Tick {
  letter       | "Letter"   | 10.0       | 50
  courier      | "Courier"  | 19.0       | 24
  phone        | "Phone"    | 90.0       | 4
}

// When a business first had a recall's notice, and who sent it. Nobody tells the first.
pub data Hearing { at: Tick, told_by: BusinessId? }

pub data Notice { recall: RecallId, trip: Trip }

pub fn have_all_arrived(world: World, id: RecallId) -> Bool {
  not world.notices.under_way().any(notice => notice.recall == id)
}

// Each business hears of the notices that are due there.
pub fn hand_over(edit world: World) {
  claim if awaits_notices(old world) { is_sound(world) }
  claim only_adds_records(old world, world) and world.now == old world.now

  arrived = world.notices.arrive(world.now)
  for k, id in arrived {
    invariant world.now == old world.now
    invariant if awaits_notices(old world) { is_handing_over(world, arrived[k..]) }

    notice = world.notices.all[id]
    hear(edit world, notice.recall, notice.trip.road.to, told_by: notice.trip.road.from)
  }
}

pub fn hear(edit world: World, id: RecallId, business: BusinessId, told_by: BusinessId? = none) {
  claim world.recalls[id].heard.get(business)
    == ((old world.recalls)[id].heard.get(business) else Hearing { at: world.now, told_by })
  claim only_spreads_word(old world, world) and only_adds_records(old world, world)
  claim identical(world.deliveries, old world.deliveries)
  claim identical(world.ledger.lineage, old world.ledger.lineage)
    and world.ledger.owners == old world.ledger.owners
  claim every other, recall in world.recalls {
    identical(recall, Recall {
      ..(old world.recalls)[other],
      heard: recall.heard,
      sent_by: recall.sent_by,
    })
  }

  claim if told_by is not none { sends_nothing(old world, world) }
  claim if is_in_order(old world) and (told_by is none or has_left_by(old world, world.now - 1)) {
    is_in_order(world) and if posts_what_is_owed(old world) { posts_what_is_owed(world) }
  }

  if world.recalls[id].heard.has(business) { return }
  world.recalls[id].heard[business] = Hearing { at: world.now, told_by }
  world.ledger.notify(business, world.recalls[id].root)
  world.bins[business].next_return = world.now + returns.packing_time

  // From now on the ledger lets nothing suspect leave, so these are all that will ever need
  // telling.
  delay = if told_by is none { 0 } else { world.post.paperwork }
  roads = counting.suspect_roads(world, id)
  spec told = world
  for road, _ in roads {
    invariant only_spreads_word(told, world) and sends_nothing(told, world)
    invariant identical(world, World { ..told, notices: world.notices, recalls: world.recalls })
    invariant every other, recall in world.recalls {
      identical(recall, Recall { ..told.recalls[other], sent_by: recall.sent_by })
    }

    invariant if is_in_order(told) { is_in_order(world) }
    invariant every other: RecallId {
      every way: Road {
        is_done = other == id and way.from == business and roads.has(way) and not _rest.has(way)
        posted(world, other, way) == posted(told, other, way) + Int(is_done)
      }
    }

    if road.from != business { continue }
    trip = world.trip(road, world.post.speed, delay: delay)
    world.notices.add(Notice { recall: id, trip }, trip.due)
    world.recalls[id].sent_by.add(world.post)
  }
}

// A recall, from its beginning to its end. Meanwhile its notices follow the recorded deliveries
// forward (notices.stet), goods come back (returns.stet), and it's counted (counting.stet).
import ../rules/ledger { BusinessId }
import ../rules/lineage { LotId }
import ./bin { Routine, Tipping }
import ./clock { Tick }
import ./counting
import ./goods { DeliveryId }
import ./network { Road }
import ./notices { Hearing, Post }
import ./returns
import ./soundness {
  awaits_notices, breaks_nothing, flags, is_sound, is_written_up, keeps_order, only_adds_records,
  sends_nothing,
}
import ./tally { Tally }
import ./world { World }

// `mixed_under` has the routine of each tipping that left a flagged lot in a bin, before or since
// the recall began. `receiver_routine` is what the receiver's bin was set to when it began.
// `roads` and `tally` are as they were last counted.
pub data Recall {
  root: LotId,
  delivery: DeliveryId,
  began: Tick,
  ended: Tick? = none,
  mixed_under: Set<Routine>,
  receiver_routine: Routine,
  sent_by: Set<Post> = Set(),
  heard: Map<BusinessId, Hearing> = Map(),
  roads: Map<Road, Int> = Map(),
  tally: Tally,
}

pub type RecallId = Size

pub fn find(world: World, delivery: DeliveryId) -> RecallId? {
  world.recalls.find_where(recall => recall.delivery == delivery)
}

// A recall starts with the business that sent the delivery. Asking twice gives the same one.
pub fn begin(edit world: World, delivery: DeliveryId) -> RecallId {
  claim if is_sound(old world) { is_sound(world) }
  claim only_adds_records(old world, world)

  if find(world, delivery) is some(earlier) { return earlier }

  (root, road) =
    (world.deliveries.all[delivery].goods.lot, world.deliveries.all[delivery].trip.road)
  world.ledger.recall(root)
  flagged = world.tippings.filter(tipping => world.ledger.lineage.is_flagged_by(tipping.lot, root))
  id = world.recalls.size
  world.recalls.push(Recall {
    root,
    delivery,
    began: world.now,
    mixed_under: Set.of(flagged.map(tipping => tipping.routine)),
    receiver_routine: world.bins[road.to].routine,
    tally: Tally.of(world.ledger, root),
  })

  world.recalls[id].roads = counting.suspect_roads(world, id)
  prove keeps_order(old world, world)
  notices.hear(edit world, id, road.from, told_by: none)
  prove world.recalls[id].heard.get(road.from) == Hearing { at: world.now, told_by: none }
  prove if is_sound(old world) { is_written_up(world) }
  id
}

// A tipping counts for each recall that flags it now, and is kept for those that begin later.
pub fn record_tipping(edit world: World, tipping: Tipping) {
  world.tippings.push(tipping)
  for edit recall in world.recalls {
    if world.ledger.lineage.is_flagged_by(tipping.lot, recall.root) {
      recall.mixed_under.add(tipping.routine)
    }
  }
}

pub fn step(edit world: World) {
  claim if awaits_notices(old world) { is_sound(world) }
  claim only_adds_records(old world, world) and world.now == old world.now

  notices.hand_over(edit world)
  returns.step(edit world)
  for id in 0..world.recalls.size { follow_up(edit world, id) }
}

// Each count of a running recall may find that it's over.
fn follow_up(edit world: World, id: RecallId) {
  claim breaks_nothing(old world, world) and sends_nothing(old world, world)

  // A recall isn't called over while any of its flour is out, or on its way back.
  claim if world.recalls[id].ended != old world.recalls[id].ended {
    every number, lot in world.ledger.lots {
      if flags(world.ledger, world.recalls[id].root, number) and lot.grams > 0 {
        lot.place is :sold | :returned | :thrown_out
      }
    }
  }

  if world.recalls[id].ended is not none or not counting.is_due(world.now) { return }
  counting.count(edit world, id)
  if world.recalls[id].tally.is_settled() and notices.have_all_arrived(world, id) {
    world.recalls[id].ended = world.now
  }
}

// What recalling a delivery would flag, for a trainee who's making up their mind.
import ../rules/ledger { Ledger }
import ../rules/lineage { LotId, has_path }
import ./goods { DeliveryId }
import ./recalls
import ./world { World }

pub data Preview { delivery: DeliveryId, is_recalled: Bool, lots: Set<LotId>, grams: Int }

// What's left in a lot, if the records lead to it from `root`.
spec fn grams_from(ledger: Ledger, root: LotId, lot: Int) -> Int {
  is_touched = 0 <= lot < ledger.lots.size and has_path(ledger.lineage.origins, root, lot)
  if is_touched { ledger.lots[lot].grams } else { 0 }
}

pub fn Preview.of(world: World, delivery: DeliveryId) -> Preview {
  spec origins = world.ledger.lineage.origins
  spec recalled = world.deliveries.all[delivery].goods.lot
  claim every lot: LotId {
    if lot < origins.size { result.lots.has(lot) == has_path(origins, recalled, lot) }
  }

  claim result.grams
    == range_list(recalled, origins.size).sum(lot => grams_from(world.ledger, recalled, lot))

  root = world.deliveries.all[delivery].goods.lot
  var lots = Set.of([root]), grams = 0
  for id in root..world.ledger.lots.size {
    invariant every lot: LotId {
      lots.has(lot) == (lot == root or (lot < id and has_path(origins, root, lot)))
    }

    invariant grams == range_list(root, id).sum(lot => grams_from(world.ledger, root, lot))

    is_touched = match world.ledger.lineage.origins[id] {
      :sack => false
      :split(source) => lots.has(source)
      :blend(first, second) => lots.has(first) or lots.has(second)
    }

    if is_touched or id == root {
      lots.add(id)
      grams += world.ledger.lots[id].grams
    }
  }

  Preview { delivery, is_recalled: recalls.find(world, delivery) is not none, lots, grams }
}

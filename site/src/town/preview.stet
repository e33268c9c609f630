// What recalling a delivery would flag, for a trainee who's making up their mind.
import ../rules/lineage { LotId }
import ./goods { DeliveryId }
import ./world { World }

pub data Preview { delivery: DeliveryId, lots: Set<LotId>, grams: Int }

pub fn Preview.of(world: World, delivery: DeliveryId) -> Preview {
  root = world.deliveries.all[delivery].goods.lot
  var lots = Set.of([root]), grams = 0
  for id in root..world.ledger.lots.size {
    is_touched = match world.ledger.lineage.origins[id] {
      :sack => false
      :split(source) => lots.has(source)
      :blend(first, second) => lots.has(first) or lots.has(second)
    }

    if is_touched or id == root {
      lots.add(id)
      grams += world.ledger.lots[id].grams
    }
  }

  Preview { delivery, lots, grams }
}

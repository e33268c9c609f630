// A rehearsal of one sack's recall. It's played in a Game, so it keeps every rule of a real one.
import ./clock { Tick, second }
import ./game { Game, is_set_up_as }
import ./goods { Delivery, DeliveryId }
import ./recalls { RecallId }
import ./setup { Setup }
import ./tally { Tally }
import ./world { World }

// How long after a sack leaves its recall begins.
pub table Wait | title: Str   | time: Tick {
  short        | "18 minutes" | 18 * second
  long         | "an hour"    | 60 * second
}

const most_sacks = 30

// Sacks are taken from 02:36 to 04:35, and sales from 03:00 to 04:59.
const sacks_from = 36 * second
const sacks_until = 156 * second
const sales_from = 60 * second
const sales_until = 180 * second

pub data Sack { id: DeliveryId, delivery: Delivery }

// A run of trade with no recall: the sacks to try, and the grams that were sold in two hours.
pub data Trade { sacks: List<Sack>, sold: Int }

pub fn Trade.of(kept: Setup) -> Trade {
  var played = Game.for_drill(kept)
  while played.world.now < sales_until { played.step() }
  Trade { sacks: sacks_of(played.world), sold: sales_of(played.world) }
}

// Whether it left a farm from 02:36 to 04:35. The clock starts at 02:00.
spec fn may_be_tried(world: World, van: Delivery) -> Bool {
  world.network.businesses.get(van.trip.road.from) is some(sender)
    and sender.kind == :farm
    and 2 * 60 + 36 <= 2 * 60 + van.trip.sent / second <= 4 * 60 + 35
}

fn sacks_of(world: World) -> List<Sack> {
  spec vans = world.deliveries.all
  claim result.size == min(vans.count(van => may_be_tried(world, van)), 30)
  claim every k, sack in result {
    sack.id < vans.size
      and identical(sack.delivery, vans[sack.id])
      and may_be_tried(world, sack.delivery)
      and vans[..sack.id].count(van => may_be_tried(world, van)) == k
  }

  var sacks = List<Sack>()
  for id, delivery in world.deliveries.all {
    is_in_time = sacks_from <= delivery.trip.sent < sacks_until
    if world.is_sack(delivery) and is_in_time and sacks.size < most_sacks {
      sacks.push(Sack { id, delivery })
    }
  }

  sacks
}

fn sales_of(world: World) -> Int {
  claim result == world.sales.sum(sale => {
    if 3 * 60 <= 2 * 60 + sale.at / second <= 4 * 60 + 59 { Int(sale.goods.grams) } else { 0 }
  })

  world.sales.filter(sale => sales_from <= sale.at < sales_until).sum(sale => Int(sale.goods.grams))
}

pub const only_recall: RecallId = 0

// A trial as its recall begins. It's played on from here both to work it out and to watch it.
pub fn opening(kept: Setup, sack: Sack, wait: Wait) -> Game {
  spec minutes = sack.delivery.trip.sent / second + (if wait == :short { 18 } else { 60 })
  claim is_set_up_as(result.world, kept)
  claim if sack.delivery.trip.sent >= 0 { result.world.now == minutes * second }
  claim result.world.recalls.size == 1
    and result.world.recalls[only_recall].delivery == sack.id
    and result.world.recalls[only_recall].began == result.world.now

  start = sack.delivery.trip.sent / second * second + wait.time
  var played = Game.for_drill(kept)
  while played.world.now < start {
    invariant is_set_up_as(played.world, kept) and played.world.now <= max(start, 0)
    invariant played.world.case == :no_lab and played.world.recalls.is_empty()

    played.step()
  }

  _ = played.recall(sack.id)
  played
}

pub fn is_over(played: Game) -> Bool { played.world.recalls[only_recall].ended is not none }

// How a sack's recall ended. `told` is how many businesses heard of it.
pub data Trial { sack: Sack, told: Int, tally: Tally }

pub fn Trial.of(kept: Setup, sack: Sack, wait: Wait) -> Trial {
  var played = opening(kept, sack, wait)
  while not is_over(played) { played.step() }
  recall = played.world.recalls[only_recall]
  Trial { sack, told: recall.heard.size, tally: recall.tally }
}

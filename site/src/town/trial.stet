// A rehearsal of one sack's recall. It's played in a Game, so it keeps every rule of a real one.
import ./clock { Tick, second }
import ./game { Game }
import ./goods { Delivery, DeliveryId }
import ./recalls { RecallId }
import ./setup { Setup }
import ./tally { Tally }
import ./world { World }

// How long after a sack leaves its recall begins.
pub table Wait | title: Str   | time: Tick {
  short        | "18 minutes" | 18 * second
  long         | "an hour"    | 60 * second
}

const most_sacks = 30

// Sacks are taken from 02:36 to 04:35, and sales from 03:00 to 04:59.
const sacks_from = 36 * second
const sacks_until = 156 * second
const sales_from = 60 * second
const sales_until = 180 * second

pub data Sack { id: DeliveryId, delivery: Delivery }

// A run of trade with no recall: the sacks to try, and the grams that were sold in two hours.
pub data Trade { sacks: List<Sack>, sold: Int }

pub fn Trade.of(kept: Setup) -> Trade {
  var played = Game.for_drill(kept)
  while played.world.now < sales_until { played.step() }
  Trade { sacks: sacks_of(played.world), sold: sales_of(played.world) }
}

fn sacks_of(world: World) -> List<Sack> {
  var sacks = List<Sack>()
  for id, delivery in world.deliveries.all {
    is_sack = world.network.businesses[delivery.trip.road.from].kind == :farm
    if is_sack and sacks_from <= delivery.trip.sent < sacks_until and sacks.size < most_sacks {
      sacks.push(Sack { id, delivery })
    }
  }

  sacks
}

fn sales_of(world: World) -> Int {
  world.sales.filter(sale => sales_from <= sale.at < sales_until).sum(sale => Int(sale.goods.grams))
}

pub const only_recall: RecallId = 0

// A trial as its recall begins. It's played on from here both to work it out and to watch it.
pub fn opening(kept: Setup, sack: Sack, wait: Wait) -> Game {
  start = sack.delivery.trip.sent / second * second + wait.time
  var played = Game.for_drill(kept)
  while played.world.now < start { played.step() }
  _ = played.recall(sack.id)
  played
}

pub fn is_over(played: Game) -> Bool { played.world.recalls[only_recall].ended is not none }

// How a sack's recall ended. `told` is how many businesses heard of it.
pub data Trial { sack: Sack, told: Int, tally: Tally }

pub fn Trial.of(kept: Setup, sack: Sack, wait: Wait) -> Trial {
  var played = opening(kept, sack, wait)
  while not is_over(played) { played.step() }
  recall = played.world.recalls[only_recall]
  Trial { sack, told: recall.heard.size, tally: recall.tally }
}

// The whole valley. The ledger decides what may happen to flour, and the rest decides when.
import random
import ../rules/ledger { BusinessId, Ledger }
import ./bin { Bin, Routine }
import ./clock { Tick }
import ./goods { Delivery, DeliveryId, Sale, Trip }
import ./network { Network, Road }
import ./trade

// There's a bin for each business, though a farm's stays empty. The deliveries and sales are all
// that there have been, oldest first.
pub data World {
  now: Tick = 0,
  network: Network,
  ledger: Ledger,
  bins: List<Bin>,
  deliveries: List<Delivery> = [],
  on_the_road: List<DeliveryId> = [],
  sales: List<Sale> = [],
  rng: random.Rng,
}

pub fn World.new(network: Network, routine: Routine, seed: Int) -> World {
  bins = network.businesses.map(_ => Bin { routine })
  World { network, ledger: Ledger(), bins, rng: random.new(seed) }
}

pub fn World.step(edit self) {
  @now += 1
  trade.step(edit self)
}

pub fn World.run_for(edit self, time: Tick) {
  for _ in 0..time { @step() }
}

// `speed` is in the map's units for each second.
pub fn World.trip(self, road: Road, speed: F32) -> Trip {
  Trip { road, sent: @now, due: @now + 1 + clock.ticks(@network.course(road).length() / speed) }
}

pub fn World.is_open(self, id: BusinessId) -> Bool { @network.businesses[id].is_open }

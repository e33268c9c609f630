// The whole valley. The ledger decides what may happen to flour, and the rest decides when.
import random
import shading { Vec2 }
import ../rules/ledger { BusinessId, Ledger }
import ./bin { Bin, Routine, Tipping }
import ./clock { Tick, second }
import ./goods { Delivery, Goods, Sale, Trip }
import ./journeys { Journeys }
import ./lab { Case }
import ./network { Kind, Network, Part, Road }
import ./notices { Notice, Post }
import ./recalls { Recall }
import ./removals { Removal, Removals }
import ./returns { Return }
import ./soundness { is_sound, only_adds_records }
import ./trade

// By this time the first flour has reached the shops.
const first_rye = 36 * second

// How many lots are recorded in a season.
pub const book_size = 100_000

// How long a report or a recall's result stays before a new season may wipe it.
const reading_time = 10 * second

// There's a bin for each business, though a farm's stays empty. The lists hold all that there
// has been, oldest first.
pub data World {
  now: Tick = 0,
  network: Network,
  ledger: Ledger,
  bins: List<Bin>,
  deliveries: Journeys<Delivery> = Journeys(),
  tippings: List<Tipping> = [],
  sales: List<Sale> = [],
  recalls: List<Recall> = [],
  notices: Journeys<Notice> = Journeys(),
  returns: Journeys<Return> = Journeys(),
  removals: Removals = Removals(),
  post: Post = :courier,
  case: Case = :quiet(first_rye),
  has_inspector: Bool = true,
  most_lots: Size = book_size,
  rng: random.Rng,
}

pub fn World.new(network: Network, routine: Routine, seed: Int) -> World {
  claim is_sound(result)

  bins = network.businesses.map(_ => Bin { routine })
  World { network, ledger: Ledger(), bins, rng: random.new(seed) }
}

pub fn World.step(edit self) {
  claim if is_sound(old self) { is_sound(self) }
  claim only_adds_records(old self, self)
  claim @now == old @now + 1
  claim if old @case == :no_lab { @case == :no_lab and @recalls.size == old @recalls.size }

  @now += 1
  @removals.lapse(@now)
  trade.unload_vans(edit self)
  recalls.step(edit self)
  trade.step(edit self)
  lab.step(edit self)
}

pub fn World.has_full_book(self) -> Bool { @ledger.lots.size >= @most_lots }

// Records are never dropped, so after some hours the world needs a fresh book. That waits until the
// last rye and the last recall have been seen through.
pub fn World.needs_new_book(self) -> Bool {
  long_ago = @now - reading_time
  is_case_over = match @case {
    :no_lab => false  // A drill has no seasons.
    :quiet(_) => true
    :unnoticed(_, _) => false
    :reported(_, since) => not @has_inspector and since <= long_ago
  }

  @has_full_book()
    and is_case_over
    and @recalls.all(it => it.ended is some(end) and end <= long_ago)
}

// The same network and settings, with no flour and no history.
pub fn World.with_new_book(self) -> World {
  claim is_sound(result)

  bins = @bins.map(store => Bin { routine: store.routine })
  World {
    network: @network,
    ledger: Ledger(),
    bins,
    post: @post,
    has_inspector: @has_inspector,
    most_lots: @most_lots,
    rng: @rng,
  }
}

pub fn World.run_for(edit self, time: Tick) {
  claim if is_sound(old self) { is_sound(self) }

  for _ in 0..time { @step() }
}

pub fn World.build(edit self, kind: Kind, at: Vec2, routine: Routine) -> BusinessId {
  claim if is_sound(old self) { is_sound(self) }

  id = @network.build(kind, at)
  @bins.push(Bin { routine })
  id
}

pub fn World.remove(edit self, part: Part) {
  claim if old @network.has(part) {
    identical(@removals.offer(), some(Removal { part, before: old @network, at: @now }))
  }

  if not @network.has(part) { return }
  @removals.add(Removal { part, before: @network, at: @now })
  @network.remove(part)
}

// Whether the removal that's on offer is all that the network has lost since.
pub spec fn World.has_fitting_offer(self) -> Bool {
  if @removals.offer() is some(offer) { @network.has_lost_only(offer.part, offer.before) }
}

pub fn World.undo(edit self) {
  proved require @has_fitting_offer()

  // The clock, the flour, the records and the settings are left alone.
  claim identical(self, World { ..old self, network: @network, removals: @removals })
  claim if fails or old @removals.offer() is none {
    identical(@network, old @network) and identical(@removals.offer(), old @removals.offer())
  }

  claim if succeeds { @removals.offer() is none }
  claim if succeeds and old @removals.offer() is some(offer) { @network.has(offer.part) }

  offer = @removals.offer() else return
  @network.put_back(offer.part, offer.before)
  @removals.drop_offer()
}

// `speed` is in the map's units for each second.
pub fn World.trip(self, road: Road, speed: F32, delay: Tick = 0) -> Trip {
  sent = @now + delay
  Trip { road, sent, due: sent + 1 + clock.ticks(@network.course(road).length() / speed) }
}

pub fn World.take_from_yard(edit self, business: BusinessId, position: Size) -> Goods {
  id = @bins[business].yard.remove(position)
  @deliveries.all[id].settled = @now
  @deliveries.all[id].goods
}

// The routine that all the open bins follow, unless they differ. While there are none, it's
// `usual`.
pub fn World.shared_routine(self, usual: Routine) -> Routine? {
  require @bins.size == @network.businesses.size
  claim (result is none) == any i, one in @network.businesses {
    any j, other in @network.businesses {
      one.has_bin() and other.has_bin() and @bins[i].routine != @bins[j].routine
    }
  }

  claim every id, business in @network.businesses {
    if business.has_bin() and result is some(shared) { @bins[id].routine == shared }
  }

  claim if @network.businesses.all(business => not business.has_bin()) { result == usual }

  first = @network.businesses.find_where(business => business.has_bin()) else return usual
  for id, business in @network.businesses {
    if business.has_bin() and @bins[id].routine != @bins[first].routine { return none }
  }

  @bins[first].routine
}

pub fn World.sold_since(self, time: Tick) -> Int {
  @sales[@sales.partition_point(sale => sale.at < time)..].sum(sale => Int(sale.goods.grams))
}

pub fn World.is_open(self, id: BusinessId) -> Bool { @network.businesses[id].is_open }

// Whatever a farm sends is a sack.
pub fn World.is_sack(self, delivery: Delivery) -> Bool {
  @network.businesses[delivery.trip.road.from].kind == :farm
}

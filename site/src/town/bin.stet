// A business's one bin, into which all of its deliveries are tipped.
import ../rules/ledger { Grams }
import ../rules/lineage { LotId }
import ./clock { Tick, second }
import ./goods { DeliveryId, Goods }
import ./network { Kind }

// How many deliveries go into a bin between one emptying and the next, from the fewest up.
pub table Routine | deliveries: Int? | title: Str {
  every_1         | 1                | "every delivery"
  every_2         | 2                | "every 2 deliveries"
  every_3         | 3                | "every 3 deliveries"
  every_4         | 4                | "every 4 deliveries"
  every_6         | 6                | "every 6 deliveries"
  every_9         | 9                | "every 9 deliveries"
  every_14        | 14               | "every 14 deliveries"
  topped_up       | none             | "never"
}

pub const sweeping_time = 2 * second

// A business sends out about one `load` in each `pace`, and keeps up to `stock`, counting what it
// has on order. The `heel` stays in the bottom of its bin until that's swept.
pub data Habits { load: Grams, pace: Tick, stock: Grams, heel: Grams }

pub table habits(kind: Kind) -> Habits {
  :farm   => Habits { load: 25_000, pace: 52, stock: 0, heel: 0 }
  :mill   => Habits { load: 15_000, pace: 30, stock: 140_000, heel: 1_500 }
  :bakery => Habits { load: 9_000, pace: 26, stock: 85_000, heel: 700 }
  :shop   => Habits { load: 3_000, pace: 16, stock: 48_000, heel: 300 }
}

// What a bin held from one time until its next level. `is_swept` marks the start of a sweeping.
pub data Level { since: Tick, goods: Goods?, is_swept: Bool = false }

// The lot that a bin held just after a delivery was tipped in, and the bin's routine at the time.
pub data Tipping { lot: LotId, routine: Routine }

// `yard` has the deliveries that are waiting to be tipped, oldest first.
pub data Bin {
  routine: Routine,
  levels: List<Level> = [],
  yard: List<DeliveryId> = [],
  tipped: Int = 0,
  next_tip: Tick = 0,
  next_load: Tick = 0,
  next_return: Tick = 0,
}

pub fn Bin.contents(self) -> Goods? { (try @levels.last()).goods }

pub fn Bin.fill(edit self, goods: Goods, now: Tick) { @levels.push(Level { since: now, goods }) }

// A bin that has had its deliveries takes no more until it has been run down and swept.
pub fn Bin.is_running_down(self) -> Bool { @routine.deliveries is some(most) and @tipped >= most }

pub fn Bin.sweep(edit self, now: Tick) {
  @levels.push(Level { since: now, goods: none, is_swept: true })
  @tipped = 0
  @next_tip = now + sweeping_time
}

// How much to send out next, if there's enough. A bin's last load takes all but the heel.
pub fn Bin.next_load_size(self, wanted: Grams, heel: Grams) -> Grams? {
  spare = Int((try @contents()).grams) - heel
  if @is_running_down() and 0 < spare < wanted * 3 / 2 { return spare }
  if spare >= wanted { wanted } else { none }
}

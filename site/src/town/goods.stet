// Flour on the move, and the history that it leaves.
import ../rules/ledger { BusinessId, Grams }
import ../rules/lineage { LotId }
import ./clock { Tick }
import ./network { Road }

// `rye` is the share of it that's really rye. No business knows that, and no recall looks at it.
pub data Goods { lot: LotId, grams: Grams, rye: F64 = 0.0 }

pub fn rye_in_blend(first: Goods, second: Goods) -> F64 {
  (first.rye * F64(first.grams) + second.rye * F64(second.grams)) / F64(first.grams + second.grams)
}

pub data Trip { road: Road, sent: Tick, due: Tick }

pub type DeliveryId = Size

// A delivery is settled once it has been tipped into a bin, or turned away.
pub data Delivery { goods: Goods, trip: Trip, settled: Tick? = none }

pub const homes_per_shop = 5

pub data Sale { goods: Goods, shop: BusinessId, home: Size, at: Tick }

// The removals of the last 20 minutes, of which only the latest can be undone.
import ../rules/ledger { BusinessId }
import ./clock { Tick, second }
import ./network { Network, Part }

const undo_time = 20 * second

// `before` is the network that the part was taken from.
pub data Removal { part: Part, before: Network, at: Tick }

pub type Removals { pub readonly recent: List<Removal> = [], is_latest_on_offer: Bool = false }

pub fn Removals.new() -> Removals { Removals {} }

pub fn Removals.offer(self) -> Removal? {
  if @is_latest_on_offer { @recent.last() } else { none }
}

pub fn Removals.add(edit self, take removal: Removal) {
  @recent.push(removal)
  @is_latest_on_offer = true
}

// The one before it doesn't come back on offer.
pub fn Removals.drop_offer(edit self) {
  if @is_latest_on_offer { _ = @recent.pop() }
  @is_latest_on_offer = false
}

pub fn Removals.lapse(edit self, now: Tick) {
  claim (@offer() is not none) == (old @offer() is some(offer) and now - offer.at < 20 * second)
  claim if @offer() is not none { identical(@offer(), old @offer()) }

  @is_latest_on_offer = @offer() is some(offer) and now < offer.at + undo_time
  @recent.retain(it => now < it.at + undo_time)
}

// What's thrown out can't be had back, so a removed business's flour is left alone for the whole 20
// minutes. If the next removal cut that short, undoing that one would leave a trace.
pub fn Removals.spares(self, business: BusinessId) -> Bool {
  @recent.any(it => it.part == :business(business))
}

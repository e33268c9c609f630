// Going from one delivery in the chart to another, by the arrow keys.
import ../town/clock { Tick }
import ../town/goods { DeliveryId }
import ../town/world { World }
import ./sheet

pub type Way = earlier | later | above | below

// The last delivery that had left by this time, or else the very first.
pub fn start(world: World, time: Tick) -> DeliveryId? {
  if world.deliveries.all.is_empty() { return none }
  max(world.deliveries.all.partition_point(it => it.trip.sent <= time) - 1, 0)
}

// Sideways is to the same sender's next delivery, and up or down is to the next sender's that's
// nearest in time. At the end, it stays where it is.
pub fn step(world: World, from: DeliveryId, way: Way) -> DeliveryId {
  (vans, here) = (world.deliveries.all, world.deliveries.all[from].trip)
  match way {
    :earlier => vans[..from].find_last_where(it => it.trip.road.from == here.road.from) else from
    :later => {
      ahead =
        vans[from + 1..].find_where(it => it.trip.road.from == here.road.from) else return from
      from + 1 + ahead
    }
    :above | :below => {
      senders = Set.of(vans.map(it => it.trip.road.from))
      lanes = sheet.lane_order(world.network).filter(id => senders.has(id))
      row = lanes.find(here.road.from) else panic("a sender is a business")
      next = lanes.get(if way == :above { row - 1 } else { row + 1 }) else return from
      theirs = List
        .filled_by(vans.size, id => DeliveryId(id))
        .filter(id => vans[id].trip.road.from == next)
      theirs.min_by(id => (vans[id].trip.sent - here.sent).abs())
        else panic("a sender has sent one")
    }
  }
}

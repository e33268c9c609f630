// Where things go on the chart of records. Time runs to the right, each business has a lane, and
// places are in CSS pixels.
import shading { Vec2, smoothstep, vec2 }
import ../rules/ledger { BusinessId }
import ../town/bin { Bin }
import ../town/clock { Tick, second }
import ../town/goods { Delivery, DeliveryId, Sale }
import ../town/network { Network }
import ../town/notices { Notice }
import ../town/returns { Return }
import ../town/world { World }
import ./geometry

pub const left_margin: F32 = 98
const right_margin: F32 = 26
const top_margin: F32 = 22
const gap_between_kinds: F32 = 1.1

// How near a thread a tap has to be.
const reach: F32 = 12

// `until` is the time in seconds at the right end. `lanes` has the y of each business that shows.
pub data Sheet {
  window: Vec2 = vec2(800, 300),
  until: F32 = 0,
  lanes: Map<BusinessId, F32> = Map(),
  lane_height: F32 = 10,
}

// A business that has closed has a lane just while one of its records shows.
pub fn Sheet.of(world: World, window: Vec2, until: F32) -> Sheet {
  var sheet = Sheet { window, until }
  (span, ends) = (sheet.span(), sheet.ends_of_threads(world))
  businesses = world.network.businesses
  shown = lane_order(world.network).filter(
    id => businesses[id].is_open or ends.has(id) or has_band(world.bins[id], span, world.now)
  )

  rows = F32(shown.size) + 3 * gap_between_kinds + 0.4
  sheet.lane_height = min((window.y - top_margin) / rows, 26)
  for row, id in shown {
    above = F32(row) + 0.5 + F32(Int(businesses[id].kind)) * gap_between_kinds
    sheet.lanes[id] = top_margin + above * sheet.lane_height
  }

  sheet
}

// Every business that there has been, from the top of the chart down.
pub fn lane_order(network: Network) -> List<BusinessId> {
  businesses = network.businesses
  List
    .filled_by(businesses.size, id => BusinessId(id))
    .sorted_by(id => (Int(businesses[id].kind), businesses[id].at.y.to_int_clamped()))
}

fn Sheet.ends_of_threads(self, world: World) -> Set<BusinessId> {
  trips = @deliveries(world).map(id => world.deliveries.all[id].trip)
    + @notices(world).map(notice => notice.trip)
    + @returns(world).map(leg => leg.trip)
  Set.of(trips.flat_map(trip => [trip.road.from, trip.road.to]))
}

fn has_band(bin: Bin, span: Span, now: Tick) -> Bool {
  bin.levels.first() is some(first)
    and bin.levels.last() is some(last)
    and span.meets(first.since, if last.goods is none { last.since } else { now })
}

pub fn Sheet.pixels_per_second(self) -> F32 { max((@window.x - left_margin) / 66, 7) }

pub fn Sheet.right(self) -> F32 { @window.x - right_margin }

pub fn Sheet.x(self, tick: Tick) -> F32 {
  @right() + (clock.seconds(tick) - @until) * @pixels_per_second()
}

// What `until` would have to be for a tick to be at this x.
pub fn Sheet.until_with(self, tick: Tick, at: F32) -> F32 {
  clock.seconds(tick) + (@right() - at) / @pixels_per_second()
}

// The tick at an x, or the very first if that's before the world began.
pub fn Sheet.tick_at(self, x: F32) -> Tick {
  clock.ticks(@until + (x - @right()) / @pixels_per_second())
}

// The times that get a rule and a label.
pub fn Sheet.marks(self) -> List<Tick> {
  spacing = 10 * second
  (first, last) = (@tick_at(left_margin + 14) / spacing + 1, @tick_at(@right()) / spacing)
  List.filled_by(max(last - first + 1, 0), k => (first + k) * spacing)
}

// ## The records that show

// The time from the left margin to the right edge.
data Span { first: Tick, last: Tick }

fn Sheet.span(self) -> Span {
  Span { first: @tick_at(left_margin), last: @tick_at(@window.x) }
}

fn Span.meets(self, from: Tick, to: Tick) -> Bool { from <= @last and @first <= to }

// A delivery can wait in a yard for any time, so even the oldest may still show.
pub fn Sheet.deliveries(self, world: World) -> List<DeliveryId> {
  span = @span()
  var shown = List<DeliveryId>()
  for id, delivery in world.deliveries.all {
    if span.meets(delivery.trip.sent, end_of(delivery, world.now)) { shown.push(id) }
  }

  shown
}

pub fn Sheet.notices(self, world: World) -> List<Notice> {
  span = @span()
  world.notices.all.filter(notice => span.meets(notice.trip.sent, notice.trip.due))
}

pub fn Sheet.returns(self, world: World) -> List<Return> {
  span = @span()
  world.returns.all.filter(leg => span.meets(leg.trip.sent, leg.trip.due))
}

pub fn Sheet.sales(self, world: World) -> [Sale] {
  span = @span()
  first = world.sales.partition_point(sale => sale.at < span.first)
  world.sales[first..world.sales.partition_point(sale => sale.at <= span.last)]
}

// ## Threads

// A delivery's thread ends where it's tipped, so it stretches while the delivery waits in a yard.
fn end_of(delivery: Delivery, now: Tick) -> Tick {
  delivery.settled else max(delivery.trip.due, now)
}

pub data Thread { from: Vec2, to: Vec2 }

pub fn Sheet.thread(self, from: BusinessId, sent: Tick, to: BusinessId, due: Tick) -> Thread? {
  Thread { from: vec2(@x(sent), try @lanes.get(from)), to: vec2(@x(due), try @lanes.get(to)) }
}

pub fn Sheet.thread_of(self, world: World, id: DeliveryId) -> Thread? {
  delivery = world.deliveries.all[id]
  road = delivery.trip.road
  @thread(road.from, delivery.trip.sent, road.to, end_of(delivery, world.now))
}

// The delivery that a tap here means. Sacks are favored, since their beads are what people aim at.
pub fn Sheet.delivery_at(self, world: World, at: Vec2) -> DeliveryId? {
  if at.x < left_margin { return none }
  geometry.nearest(@deliveries(world), reach, id => {
    thread = @thread_of(world, id) else return reach
    is_sack = world.is_sack(world.deliveries.all[id])
    to_thread = geometry.distance_to_path(at, List.filled_by(11, k => thread.at(F32(k) / 10)))
    if is_sack { min(to_thread, (at - thread.from).length() - 9) } else { to_thread }
  })
}

// `along` runs from 0.0 to 1.0.
pub fn Thread.at(self, along: F32) -> Vec2 {
  @from + (@to - @from) * vec2(along, smoothstep(0, 1, along))
}

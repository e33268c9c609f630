// Where things go on the chart of records. Time runs to the right, each business has a lane, and
// places are in CSS pixels.
import shading { Vec2, smoothstep, vec2 }
import ../rules/ledger { BusinessId }
import ../town/clock { Tick, second }
import ../town/goods { Delivery, DeliveryId }
import ../town/world { World }
import ./geometry

pub const left_margin: F32 = 98
const right_margin: F32 = 26
const top_margin: F32 = 22
const gap_between_kinds: F32 = 1.1

// How near a thread a tap has to be.
const reach: F32 = 12

// Something that set out this long before the sheet's left edge isn't looked for.
const longest_journey = 60 * second

// `until` is the time in seconds at the right end. `lanes` has the y of each business that shows.
pub data Sheet {
  window: Vec2 = vec2(800, 300),
  until: F32 = 0,
  lanes: Map<BusinessId, F32> = Map(),
  lane_height: F32 = 10,
}

// A business that has closed keeps its lane for as long as one of its deliveries shows.
pub fn Sheet.of(world: World, window: Vec2, until: F32) -> Sheet {
  var sheet = Sheet { window, until }
  ends = Set.of(sheet.deliveries(world).flat_map(id => ends_of(world.deliveries.all[id])))
  businesses = world.network.businesses
  shown = List
    .filled_by(businesses.size, id => id)
    .filter(id => businesses[id].is_open or ends.has(id))
    .sorted_by(id => (Int(businesses[id].kind), businesses[id].at.y.to_int_clamped()))

  rows = F32(shown.size) + 3 * gap_between_kinds + 0.4
  sheet.lane_height = min((window.y - top_margin) / rows, 26)
  for row, id in shown {
    above = F32(row) + 0.5 + F32(Int(businesses[id].kind)) * gap_between_kinds
    sheet.lanes[id] = top_margin + above * sheet.lane_height
  }

  sheet
}

fn ends_of(delivery: Delivery) -> List<BusinessId> {
  [delivery.trip.road.from, delivery.trip.road.to]
}

pub fn Sheet.pixels_per_second(self) -> F32 { max((@window.x - left_margin) / 66, 7) }

pub fn Sheet.right(self) -> F32 { @window.x - right_margin }

pub fn Sheet.x(self, tick: Tick) -> F32 {
  @right() + (clock.seconds(tick) - @until) * @pixels_per_second()
}

// The tick at an x, or the very first if that's before the world began.
pub fn Sheet.tick_at(self, x: F32) -> Tick {
  clock.ticks(@until + (x - @right()) / @pixels_per_second())
}

// The times that get a rule and a label.
pub fn Sheet.marks(self) -> List<Tick> {
  spacing = 10 * second
  (first, last) = (@tick_at(left_margin + 14) / spacing + 1, @tick_at(@right()) / spacing)
  List.filled_by(max(last - first + 1, 0), k => (first + k) * spacing)
}

// The positions of the items that could show, in a list that's in order of time.
pub fn Sheet.candidates<T>(self, items: [T], time_of: fn(T) -> Tick) -> (Size, Size) {
  (from, to) = (@tick_at(left_margin) - longest_journey, @tick_at(@window.x))
  (
    items.partition_point(item => time_of(item) < from),
    items.partition_point(item => time_of(item) <= to),
  )
}

pub fn Sheet.deliveries(self, world: World) -> List<DeliveryId> {
  (first, end) = @candidates(world.deliveries.all, delivery => delivery.trip.sent)
  List
    .filled_by(end - first, k => DeliveryId(first + k))
    .filter(id => @x(end_of(world.deliveries.all[id], world.now)) > left_margin)
}

// A delivery's thread ends where it's tipped, so it stretches while the delivery waits in a yard.
fn end_of(delivery: Delivery, now: Tick) -> Tick {
  delivery.settled else max(delivery.trip.due, now)
}

pub data Thread { from: Vec2, to: Vec2 }

pub fn Sheet.thread(self, from: BusinessId, sent: Tick, to: BusinessId, due: Tick) -> Thread? {
  Thread { from: vec2(@x(sent), try @lanes.get(from)), to: vec2(@x(due), try @lanes.get(to)) }
}

pub fn Sheet.thread_of(self, world: World, id: DeliveryId) -> Thread? {
  delivery = world.deliveries.all[id]
  road = delivery.trip.road
  @thread(road.from, delivery.trip.sent, road.to, end_of(delivery, world.now))
}

// The delivery that a tap here means. Sacks are favored, since their beads are what people aim at.
pub fn Sheet.delivery_at(self, world: World, at: Vec2) -> DeliveryId? {
  if at.x < left_margin { return none }
  geometry.nearest(@deliveries(world), reach, id => {
    thread = @thread_of(world, id) else return reach
    is_sack = world.network.businesses[world.deliveries.all[id].trip.road.from].kind == :farm
    to_thread = geometry.distance_to_path(at, List.filled_by(11, k => thread.at(F32(k) / 10)))
    if is_sack { min(to_thread, (at - thread.from).length() - 9) } else { to_thread }
  })
}

// `along` runs from 0.0 to 1.0.
pub fn Thread.at(self, along: F32) -> Vec2 {
  @from + (@to - @from) * vec2(along, smoothstep(0, 1, along))
}

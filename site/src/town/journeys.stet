// Things that travel: all that have ever set out, and which of them haven't yet arrived.
import ./clock { Tick }

data Pending { id: Size, due: Tick }

pub type Journeys<T> { pub all: List<T> = [], pending: List<Pending> = [] }

// Whether the journey at this position in `all` is under way, and will arrive at this time.
pub spec fn Journeys.is_due_at<T>(self, id: Size, due: Tick) -> Bool {
  any pending in @pending { pending.id == id and pending.due == due }
}

pub spec fn Journeys.has_none_due_by<T>(self, time: Tick) -> Bool {
  every pending in @pending { pending.due > time }
}

pub fn Journeys.new<T>() -> Journeys<T> { Journeys<T> {} }

pub fn Journeys.add<T>(edit self, take traveler: T, due: Tick) {
  @pending.push(Pending { id: @all.size, due })
  @all.push(traveler)
}

// The positions in `all` of those that are under way.
pub fn Journeys.under_way_ids<T>(self) -> List<Size> { @pending.map(pending => pending.id) }

pub fn Journeys.under_way<T: Copy>(self) -> List<T> { @pending.map(pending => @all[pending.id]) }

// Ends the journeys that are due, and returns their positions in `all`.
pub fn Journeys.arrive<T>(edit self, now: Tick) -> List<Size> {
  arrived = @pending.filter(pending => pending.due <= now).map(pending => pending.id)
  @pending.retain(pending => pending.due > now)
  arrived
}

test "each journey arrives once, when it's due" {
  var vans = Journeys<Text>()
  vans.add("slow", 9)
  vans.add("quick", 3)
  expect vans.arrive(2).is_empty() and vans.arrive(3) == [1] and vans.arrive(4).is_empty()
  expect vans.under_way() == ["slow"] and vans.all == ["slow", "quick"]
}

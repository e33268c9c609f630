// The businesses and the roads between them, as the trainee has drawn them.
import shading { Vec2, vec2 }
import ../rules/ledger { BusinessId }
import ./land

pub table Kind | title: Str | ending: Str {
  farm         | "Farm"     | "Farm"
  mill         | "Mill"     | "Mill"
  bakery       | "Bakery"   | "Bakery"
  shop         | "Shop"     | "Stores"
}

// A mill may send flour to another for blending, or straight to a shop in bags.
pub table can_supply(seller: Kind, buyer: Kind) -> Bool {
  :farm   | :mill                     => true
  :mill   | :mill or :bakery or :shop => true
  :bakery | :shop                     => true
  _       | _                         => false
}

// A business that closes stays in the list, since its records may still be needed for a recall.
pub data Business { kind: Kind, name: Text, at: Vec2, is_open: Bool = true }

pub fn Business.has_bin(self) -> Bool { @is_open and @kind != :farm }

pub data Road { from: BusinessId, to: BusinessId }

// What can be removed.
pub type Part = business(BusinessId) | road(Road)

// Whether a road goes when this part does.
pub fn Part.takes(self, road: Road) -> Bool {
  match self {
    :business(id) => road.from == id or road.to == id
    :road(removed) => road == removed
  }
}

pub type Refusal =
  | by_river
  | outside_valley
  | by_neighbor
  | too_many
  | no_trade
  | already_joined
  | place_taken

pub const most_open = 28
const least_spacing: F32 = 15

const place_names: List<Text> = [
  "Alder", "Barley", "Crow", "Dove", "Elm", "Fen", "Gorse", "Heron", "Ivy", "Juniper", "Kiln",
  "Lark", "Moss", "Nettle", "Otter", "Pike", "Quince", "Rook", "Sedge", "Teal", "Upton", "Vetch",
  "Wren", "Yew", "Ash", "Birch", "Clover", "Drake", "Ember", "Finch",
]

pub type Network {
  pub readonly businesses: List<Business> = [],
  pub readonly roads: List<Road> = [],
}
  claim @businesses.count(business => business.is_open) <= 28
  // No two businesses share a name.
  claim every later, business in @businesses {
    every earlier in 0..later { @businesses[earlier].name != business.name }
  }
  // Each road joins two open businesses that can trade, and is there only once.
  claim every road in @roads { can_join(@businesses, road) }
  claim every later, road in @roads {
    every earlier in 0..later { @roads[earlier] != road }
  }
  // The records name businesses by number, so none is ever dropped or replaced.
  claim every method {
    every id, business in old @businesses {
      @businesses.get(id) is some(now) and now.kind == business.kind and now.name == business.name
    }
  }

spec fn can_join(businesses: [Business], road: Road) -> Bool {
  road.from != road.to
    and businesses.get(road.from) is some(seller)
    and businesses.get(road.to) is some(buyer)
    and seller.is_open
    and buyer.is_open
    and can_supply(seller.kind, buyer.kind)
}

pub fn Network.new() -> Network { Network {} }

// Just these businesses and roads, or none unless they could have been drawn.
pub fn Network.restored(businesses: [Business], roads: [Road]) -> Network? {
  claim if result is some(network) {
    identical(network.businesses, businesses) and network.roads == roads
  }

  var network = Network()
  for business in businesses {
    if network.refusal_to_build(business.at) is not none { return none }
    if network.has_name(business.name) or not is_name_for(business.kind, business.name) {
      return none
    }

    network.businesses.push(business)
  }

  for road in roads {
    if max(road.from, road.to) >= businesses.size { return none }
    allowed = network.road_between(road.from, road.to) catch _ { return none }
    if allowed != road { return none }
    network.roads.push(road)
  }

  network
}

pub fn Network.open_ids(self) -> List<BusinessId> {
  List.filled_by(@businesses.size, id => BusinessId(id)).filter(id => @businesses[id].is_open)
}

pub fn Network.refusal_to_build(self, at: Vec2) -> Refusal? {
  if @open_ids().size >= most_open { return :too_many }
  @refusal_to_stand(at)
}

pub fn Network.build(edit self, kind: Kind, at: Vec2) -> BusinessId {
  if @refusal_to_build(at) is some(refusal) { fail refusal }

  @businesses.push(Business { kind, name: @next_name(kind), at })
  @businesses.size - 1
}

// Names are given in turn. A restored network has lost its closed businesses, and so its count of
// the turns, and has to pass over the names that are still in use.
fn Network.next_name(self, kind: Kind) -> Text {
  var turn = @businesses.size
  loop {
    name = name_of(place_names[turn % place_names.size], kind, round: turn / place_names.size + 1)
    if not @has_name(name) { return name }
    turn += 1
  }
}

fn Network.has_name(self, name: Str) -> Bool { @businesses.any(business => business.name == name) }

fn name_of(place: Str, kind: Kind, round: Int = 1) -> Text {
  if round > 1 { "{place} {kind.ending} {round}" } else { "{place} {kind.ending}" }
}

fn is_name_for(kind: Kind, name: Str) -> Bool {
  round = name.cut_last(' ').1?.to_int() else 1
  place_names.any(place => name == name_of(place, kind, round: round))
}

fn Network.refusal_to_stand(self, at: Vec2, moving: BusinessId? = none) -> Refusal? {
  if land.is_by_river(at) { return :by_river }
  if not land.is_in_valley(at) { return :outside_valley }
  for id, other in @businesses {
    if other.is_open and id != moving and (other.at - at).length() < least_spacing {
      return :by_neighbor
    }
  }

  none
}

// A business stays where it was if there's no room at the new place.
pub fn Network.move(edit self, id: BusinessId, to: Vec2) {
  if @refusal_to_stand(to, moving: id) is none { @businesses[id].at = to }
}

pub fn Network.has(self, part: Part) -> Bool {
  match part {
    :business(id) => @businesses[id].is_open
    :road(road) => @roads.has(road)
  }
}

pub fn Network.remove(edit self, part: Part) {
  if part is :business(id) { @businesses[id].is_open = false }
  @roads.retain(road => not part.takes(road))
}

// Takes back the latest removal, given the network that it was made from. A business needs room,
// as a new one does. The roads go back in their old order, which a seller's choice of customer
// depends on, and any that have been drawn since come after them.
pub fn Network.put_back(edit self, part: Part, before: Network) {
  proved require @has_lost_only(part, before)
  claim fails
    == (part is :business(id)
      and old (@businesses.count(it => it.is_open) == 28
        or not land.has_room_at(@businesses[id].at)
        or any other in @businesses {
          other.is_open and (other.at - @businesses[id].at).length() < 15
        }))

  claim if fails { identical(self, old self) }
  claim @businesses.size == old @businesses.size
  claim if succeeds {
    every id, it in old @businesses {
      identical(@businesses[id], Business { ..it, is_open: it.is_open or part == :business(id) })
    }
  }

  claim if succeeds {
    every road: Road {
      @roads.has(road) == (old @roads.has(road) or (before.roads.has(road) and part.takes(road)))
    }
  }

  claim if succeeds { @roads[..before.roads.size] == before.roads }

  if part is :business(id) {
    if @open_ids().size >= most_open { fail Refusal.too_many }
    if @refusal_to_stand(@businesses[id].at) is not none { fail Refusal.place_taken }
    @businesses[id].is_open = true
  }

  @roads = before.roads + @roads.filter(road => not before.roads.has(road))
}

// Whether all that an earlier network had is still here, apart from one part and its roads.
pub spec fn Network.has_lost_only(self, part: Part, before: Network) -> Bool {
  (if part is :business(id) { id < before.businesses.size })
    and before.has(part)
    and (every road in before.roads { @roads.has(road) or part.takes(road) })
    and every id, it in before.businesses {
      @businesses.get(id) is some(now)
        and now.kind == it.kind
        and if it.is_open and part != :business(id) { now.is_open }
    }
}

// The road that would join two businesses. It runs whichever way they can trade.
pub fn Network.road_between(self, first: BusinessId, second: BusinessId) -> Road {
  (one, other) = (@businesses[first], @businesses[second])
  if first == second or not (one.is_open and other.is_open) { fail Refusal.no_trade }
  road = if can_supply(one.kind, other.kind) {
    Road { from: first, to: second }
  } else if can_supply(other.kind, one.kind) {
    Road { from: second, to: first }
  } else {
    fail Refusal.no_trade
  }

  if @roads.has(road) { fail Refusal.already_joined }
  road
}

pub fn Network.join(edit self, first: BusinessId, second: BusinessId) {
  @roads.push(@road_between(first, second))
}

pub fn Network.customers(self, seller: BusinessId) -> List<BusinessId> {
  @roads.filter(road => road.from == seller).map(road => road.to)
}

// A road's course depends only on its ends, so a van can finish its trip after the road has gone.
pub fn Network.course(self, road: Road) -> Course {
  Course { start: @businesses[road.from].at, end: @businesses[road.to].at }
}

// A curve that leaves one yard heading right, and enters the next from the left.
pub data Course { start: Vec2, end: Vec2 }

// `progress` runs from 0.0 at the start to 1.0 at the end.
pub fn Course.at(self, progress: F32) -> Vec2 {
  reach = vec2(max((@end - @start).length() * 0.42, 16), 0)
  (leaving, entering) = (@start + reach, @end - reach)
  middle = leaving.mix(entering, progress)
  early = @start.mix(leaving, progress).mix(middle, progress)
  late = middle.mix(entering.mix(@end, progress), progress)
  early.mix(late, progress)
}

pub fn Course.points(self, pieces: Size) -> List<Vec2> {
  List.filled_by(pieces + 1, k => @at(F32(k) / F32(pieces)))
}

pub fn Course.length(self) -> F32 {
  points = @points(12)
  var length: F32 = 0
  for k in 1..points.size { length += (points[k] - points[k - 1]).length() }
  length
}

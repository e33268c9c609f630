// What's at a place on the map, and the marks that show what a tool would do there.
import shading { Rgb, Vec2, vec2 }
import ../rules/ledger { BusinessId }
import ../town/goods { DeliveryId }
import ../town/network { Course, Kind, Network, Part, Road }
import ./buildings
import ./colors { clean, flour, notice }
import ./geometry { distance_to_path, nearest }
import ./pen { Pen }
import ./scene { Scene }
import ./scenery { road_pieces }
import ./vans

// The middle of a building, from its door.
const body = vec2(0, -3.5)

pub fn business_at(network: Network, at: Vec2) -> BusinessId? {
  nearest(network.open_ids(), 9.5, id => (network.businesses[id].at + body - at).length())
}

// What Remove would take. A business comes before any road that runs under it.
pub fn part_at(network: Network, at: Vec2) -> Part? {
  if business_at(network, at) is some(id) { return Part.business(id) }
  Part.road(try road_at(network, at))
}

fn road_at(network: Network, at: Vec2) -> Road? {
  nearest(network.roads, 3, road => distance_to_path(at, network.course(road).points(road_pieces)))
}

// A van that's at a door doesn't count, so that it can't be recalled by a tap on the building.
pub fn van_at(scene: Scene, at: Vec2) -> DeliveryId? {
  if business_at(scene.world.network, at) is not none { return none }
  nearest(scene.world.deliveries.under_way_ids(), 5, id => {
    (vans.place_of(scene, scene.world.deliveries.all[id]) + vans.load_offset - at).length()
  })
}

pub type Mark =
  | chosen(BusinessId)
  | plan(Kind, at: Vec2)
  | draft(from: BusinessId, to: Vec2)
  | doomed(Part)

pub fn draw(edit pen: Pen, scene: Scene, mark: Mark) {
  network = scene.world.network
  pen.reset()
  match mark {
    :chosen(id) => circle(edit pen, network.businesses[id].at, clean)
    :plan(kind, at) => {
      circle(edit pen, at, if network.refusal_to_build(at) is none { clean } else { notice })
      pen.place(at, scale: buildings.scale)
      buildings.draw(edit pen, kind, scene.time)
    }
    :draft(from, to) => draw_draft(edit pen, network, from, to)
    :doomed(:business(id)) => circle(edit pen, network.businesses[id].at, notice)
    :doomed(:road(road)) => pen.path(network.course(road).points(road_pieces), 1.2, notice)
  }
}

fn circle(edit pen: Pen, door: Vec2, color: Rgb) {
  pen.ring(door + body, 11, 0.45, color, alpha: 0.85)
}

// While a road is being drawn, each business that it could end at is circled.
fn draw_draft(edit pen: Pen, network: Network, from: BusinessId, to: Vec2) {
  var course = Course { start: network.businesses[from].at, end: to }, color = flour
  for id, business in network.businesses {
    road = network.road_between(from, id) catch _ { continue }
    circle(edit pen, business.at, clean)
    if business_at(network, to) == id { (course, color) = (network.course(road), clean) }
  }

  for point in course.points((course.length() / 2).to_int_clamped(2, 300)) {
    pen.dot(point, 0.6, color)
  }
}

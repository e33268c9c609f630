// What only changes when the network does: roads, bridges, yards and trees.
import shading { Vec2, noise, random, srgb, vec2 }
import ../town/land
import ../town/network { Network }
import ./colors
import ./pen { Pen }
import ./shapes { Shape }

const verge = srgb(0x1a303e)
const gravel = srgb(0x52677a)
const pine = srgb(0x1c5450)
const oak = srgb(0x2f6f62)

pub const road_pieces = 28

pub fn shapes(network: Network) -> List<Shape> {
  var pen = Pen()
  roads = network.roads.map(road => network.course(road).points(road_pieces))
  yards = network.businesses.filter(business => business.is_open).map(business => business.at)
  for at in yards { pen.oval(at.x, at.y - 0.3, 23.8, 7.4, verge) }
  for road in roads { pen.path(road, 2.6, verge) }
  for road in roads { draw_bridges(edit pen, road) }
  for at in yards { pen.oval(at.x, at.y - 0.3, 23, 6.6, gravel) }
  for road in roads { pen.path(road, 1.7, gravel) }
  draw_woods(edit pen, roads.flat_map(road => road), yards)
  pen.shapes
}

fn draw_bridges(edit pen: Pen, road: [Vec2]) {
  for k in 1..road.size {
    (from, to) = (road[k - 1], road[k])
    (before, after) = (from.x - land.river_x(from.y), to.x - land.river_x(to.y))
    if (before < 0) == (after < 0) { continue }

    pen.place(from.mix(to, before / (before - after)), heading: (to - from).normalize_or_zero())
    pen.box(0, 0.9, 7, 3, colors.ink, round: 0.6, alpha: 0.5)
    pen.box(0, 0, 8, 2.9, colors.plaster * 0.55, round: 0.4)
    pen.reset()
  }
}

const tree_spacing: F32 = 4.4

// Trees stand in woods and here and there alone, well past the map's edges, but never in the way.
fn draw_woods(edit pen: Pen, road_points: [Vec2], yards: [Vec2]) {
  for row in -14..42 {
    for column in -14..66 {
      seed = (row * 100 + column) * 4
      at = vec2(F32(column) + random(seed), F32(row) + random(seed + 1)) * tree_spacing
      if noise(at * 0.045 + 7) < 0.42 + random(seed + 2) * 0.45 and random(seed + 2) < 0.97 {
        continue
      }

      is_clear = land.distance_to_river(at) > 1.5
        and yards.all(yard => ((at - yard - vec2(7, 1)) / vec2(24, 13)).length() > 1)
        and road_points.all(point => (at - vec2(0, 1.5) - point).length_squared() > 22)
      if is_clear { draw_tree(edit pen, at, random(seed + 3)) }
    }
  }
}

fn draw_tree(edit pen: Pen, at: Vec2, variety: F32) {
  pen.place(at, scale: 0.8 + random((variety * 999).to_int_clamped()) * 0.5)
  pen.oval(0.7, 0, 4, 1.3, colors.ink, alpha: 0.4)
  pen.box(0, -0.6, 0.5, 1.3, colors.timber)
  if variety < 0.45 {
    pen.roof(0, -2.2, 3.3, 2.9, pine * (0.7 + variety))
    pen.roof(0, -3.7, 2.4, 2.5, pine * (0.95 + variety))
  } else {
    pen.oval(0, -2.5, 3.7, 3.3, oak * variety, shade: 0.5)
    pen.oval(-0.5, -3, 2, 1.7, oak * (variety * 1.3), shade: 0.25)
  }
}

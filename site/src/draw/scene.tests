// Which flour is blue and which is amber, going by the shapes that make up the two pictures.
import shading { Vec2, vec2 }
import ../testing/worlds { market_towns, world_after }
import ../town/bin { Routine }
import ../town/clock { second }
import ../town/goods { DeliveryId }
import ../town/recalls
import ./bins
import ./buildings
import ./chart
import ./chase
import ./homes
import ./map
import ./pen { Pen }
import ./shapes { Shape }
import ./sheet { Sheet }
import ./vans

fn pointing_at(world: World, delivery: DeliveryId) -> Scene {
  Scene { world, time: clock.seconds(world.now), focus: 0, preview: Preview.of(world, delivery) }
}

fn sheet_of(scene: Scene) -> Sheet { Sheet.of(scene.world, vec2(990, 270), scene.time) }

// A dimmed color counts too.
fn has_color(shape: Shape, color: Rgb) -> Bool {
  (shape.color.r * color.g - shape.color.g * color.r).abs() < 0.0001 * shape.color.g
    and (shape.color.b * color.g - shape.color.g * color.b).abs() < 0.0001 * shape.color.g
}

// Goods, and where a shape's middle should be, give or take `reach`.
data Sighting { goods: Goods, at: Vec2, reach: F32 = 0.01 }

fn sightings_on_map(scene: Scene) -> List<Sighting> {
  world = scene.world
  var seen = List<Sighting>()
  for id, store in world.bins {
    door = world.network.businesses[id].at
    if store.contents() is some(goods) {
      seen.push(Sighting { goods, at: door + (bins.base - vec2(0, 2)) * buildings.scale, reach: 3 })
    }

    for waiting in store.yard {
      goods = world.deliveries.all[waiting].goods
      seen.push(Sighting { goods, at: door + vec2(-11, 0) * buildings.scale, reach: 4 })
    }
  }

  for van in world.deliveries.under_way() {
    seen.push(Sighting { goods: van.goods, at: vans.place_of(scene, van), reach: 3 })
  }

  for leg in world.returns.under_way() {
    at = world.network.course(leg.trip.road).at(1 - scene.progress(leg.trip))
    seen.push(Sighting { goods: leg.goods, at, reach: 3 })
  }

  for sale in world.sales.filter(sale => scene.seconds_since(sale.at) < 2.5) {
    seen.push(Sighting { goods: sale.goods, at: homes.customer_at(scene, sale), reach: 1.5 })
  }

  seen
}

fn sightings_in_chart(scene: Scene, page: Sheet) -> List<Sighting> {
  world = scene.world
  var seen = List<Sighting>()
  for id in page.deliveries(world) {
    thread = page.thread_of(world, id) else panic("it doesn't show")
    seen.push(Sighting { goods: world.deliveries.all[id].goods, at: thread.at(0.5) })
  }

  for id, store in world.bins {
    for k, level in store.levels {
      (from, to) = (page.x(level.since), page.x(store.levels.get(k + 1)?.since else world.now))
      if level.goods is some(goods) and from > sheet.left_margin {
        seen.push(Sighting { goods, at: vec2((from + to) / 2, page.lanes[id]) })
      }
    }
  }

  for sale in page.sales(world) {
    at = vec2(page.x(sale.at), page.lanes[sale.shop] + page.lane_height * 0.48)
    seen.push(Sighting { goods: sale.goods, at })
  }

  for leg in page.returns(world) {
    back = page.thread(leg.trip.road.to, leg.trip.sent, leg.trip.road.from, leg.trip.due)
      else panic("it doesn't show")
    seen.push(Sighting { goods: leg.goods, at: back.at(0.5), reach: 6 })
  }

  seen
}

// What's right is found by really recalling the delivery, in a copy of the world.
fn audit_colors(world: World, pointed: DeliveryId) {
  var after = copy world
  id = recalls.begin(edit after, pointed)
  is_new = id == world.recalls.size
  scene = pointing_at(world, pointed)
  page = sheet_of(scene)
  for (drawn, seen) in [
    (map.figures(scene, []), sightings_on_map(scene)),
    (chart.figures(scene, page), sightings_in_chart(scene, page)),
  ] {
    solid = drawn.filter(shape => shape.form is not :glow | :ring)
    blue = solid.filter(shape => has_color(shape, colors.preview))
    amber = solid.filter(shape => has_color(shape, colors.suspect))
    expect is_new or blue.is_empty()
    for it in seen.filter(it => after.ledger.lineage.is_suspect(it.goods.lot)) {
      is_blue = is_new and after.ledger.lineage.is_flagged_by(it.goods.lot, after.recalls[id].root)
      wanted = if is_blue { blue } else { amber }
      expect wanted.any(shape => (shape.center - it.at).length() <= it.reach)
    }
  }
}

test "all that a recall would flag is blue, and other flagged flour is amber" (
  routine: Routine,
  recalled: (u8, u8, u8),
  pointed: u8,
  time: u8,
) {
  set_time_limit(120s)
  var world = world_after(40, market_towns(), routine)
  count = world.deliveries.all.size
  for pick in [recalled.0, recalled.1, recalled.2] {
    _ = recalls.begin(edit world, (40 + Int(pick)) % count)
  }

  world.run_for(Int(time) * 2)
  audit_colors(world, (40 + Int(pointed)) % count)
  audit_colors(world, world.recalls[0].delivery)
}

// This needn't know where flour is drawn, so it covers the heaps, the homes and whatever is added.
test "a preview that takes in all of a recall's flour leaves only its roads and its ring amber" (
  routine: Routine,
  pick: u8,
  time: u8,
) {
  set_time_limit(120s)
  var world = world_after(40, market_towns(), routine)
  sack = Int(pick) % 20
  lots = Preview.of(world, sack).lots
  load = world.deliveries.all.find_last_where(van => lots.has(van.goods.lot)) else panic("no sack")
  if load == sack { return }
  _ = recalls.begin(edit world, load)
  world.run_for(Int(time) * 2)

  // With no roads on record, none is stained.
  world.recalls[0].roads = Map()
  scene = pointing_at(world, sack)
  drawn = map.figures(scene, []) + chart.figures(scene, sheet_of(scene))
  expect drawn.filter(shape => shape.form != :ring and has_color(shape, colors.suspect)) == []
}

test "a heap is blue for as much of it as the preview has" {
  var world = world_after(40, market_towns(), :every_6)
  sack = 101
  _ = recalls.begin(edit world, sack)
  world.run_for(60 * second)
  for pointed in 40..160 {
    lots = Preview.of(world, pointed).lots
    var returned = 0, previewed = 0
    for id, lot in world.ledger.lots {
      if lot.place == :returned { returned += lot.grams }
      if lot.place == :returned and lots.has(id) and pointed != sack { previewed += lot.grams }
    }

    var pen = Pen()
    chase.draw_heap(edit pen, pointing_at(world, pointed), world.recalls[0])
    sacks = pen.shapes.filter(shape => shape.form == :box)
    blue = sacks.count(shape => has_color(shape, colors.preview))
    expect sacks.size == returned.ceil_div(25_000)
    expect (blue > 0) == (previewed > 0) and (blue * 25_000 - previewed).abs() < 25_000
  }
}

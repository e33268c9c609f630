// The chart has to show every record that falls within its time.
import ../town/bin { Routine }
import ../town/layouts { Layout }
import ../town/recalls

const desktop = vec2(990, 270)

fn valley_of(layout: Layout, routine: Routine) -> World {
  World { ..World(layout.network(), routine, 1), has_inspector: false }
}

fn sheet_now(world: World) -> Sheet { Sheet.of(world, desktop, clock.seconds(world.now)) }

test "the chart still has its deliveries and its times after running all night" {
  var world = World { ..valley_of(:three_chains, :every_6), now: 14 * 3600 * second }
  world.run_for(60 * second)
  expect sheet_now(world).deliveries(world).size == world.deliveries.all.size > 100
  expect sheet_now(world).marks().size == 6
}

test "a sack that has waited for minutes in a yard keeps its thread" {
  var world = valley_of(:three_chains, :every_1)
  (mill, bakery) = (3, 6)
  world.network.close(bakery)
  world.run_for(180 * second)
  expect sheet_now(world).deliveries(world).has(world.bins[mill].yard[0])
}

test "a mill that was removed long ago gets its lane back while it passes a notice on" {
  var world = valley_of(:three_chains, :every_6)
  mill = 3
  world.run_for(30 * second)
  world.network.close(mill)
  world.run_for(90 * second)
  expect not sheet_now(world).lanes.has(mill)
  _ = recalls.begin(edit world, 0)
  world.run_for(10 * second)
  expect world.recalls[0].heard.has(mill) and sheet_now(world).lanes.has(mill)
}

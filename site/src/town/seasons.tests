// When a full book of records is replaced, and a new season begins.
import shading { vec2 }
import ../testing/audits { audit_weights }
import ../testing/meddling { Meddling, meddle }
import ../testing/worlds { alder_farm, elm_mill, market_towns, world_after }
import ./bin { Routine }
import ./clock { second }
import ./layouts { Layout }
import ./network { Kind, Network }
import ./notices { Post }
import ./recalls
import ./world { World }

// Whether the book would be replaced now, if it held this many lots.
fn is_due(world: World, most_lots: Size) -> Bool { World { ..world, most_lots }.needs_new_book() }

test "a book is full at 100,000 lots" {
  var world = world_after(0, market_towns(), :every_4, has_inspector: true)
  for _ in 0..99_999 { _ = world.ledger.harvest(alder_farm, 1) }
  expect not world.needs_new_book()
  _ = world.ledger.harvest(alder_farm, 1)
  expect world.needs_new_book()
}

test "a full book is only replaced between recalls, and the settings carry over" {
  var world = world_after(0, market_towns(), :every_4, post: :letter, has_inspector: true)
  world.bins[elm_mill].routine = :every_1
  world.run_for(30 * second)
  expect is_due(world, 100) and not is_due(world, 10_000)
  for _ in 0..2 {
    world.run_for(20 * second)
    expect not is_due(world, 100)
  }

  var fresh = world.with_new_book()
  expect fresh.ledger.lots.is_empty()
    and fresh.recalls.is_empty()
    and fresh.network == world.network
  expect fresh.post == :letter and fresh.bins[elm_mill].routine == :every_1
  fresh.run_for(30 * second)
  audit_weights(fresh)
}

test "a report that nobody acts on doesn't keep a full book open" {
  world = world_after(70, market_towns(), :every_4)
  expect world.case is :reported(_, _) and is_due(world, 100)
}

test "a full book waits for an earlier recall that outlasts a later one" {
  var world = world_after(70, market_towns(), :topped_up)
  (slow, quick) =
    (recalls.begin(edit world, 0), recalls.begin(edit world, world.deliveries.all.size - 1))
  while world.recalls[quick].ended is none { world.step() }
  expect world.recalls[slow].ended is none and not is_due(world, 100)
  world.run_for(60 * second)
  expect is_due(world, 100) and not world.with_new_book().has_inspector
}

// ## The end of a season

// A farm, a mill, a bakery and a shop, each across the valley from the last.
fn far_flung_chain() -> Network {
  var chain = Network()
  for k, kind in Kind.all {
    _ = chain.build(kind, vec2(if k % 2 == 0 { 15 } else { 200 }, if k < 2 { 20 } else { 90 }))
    if k > 0 { chain.join(k - 1, k) }
  }

  chain
}

// Makes the book full, and runs until it's to be replaced, which has to be within five minutes.
fn finish_season(edit world: World) {
  world.most_lots = world.ledger.lots.size
  deadline = world.now + 300 * second
  while not world.needs_new_book() and world.now < deadline { world.step() }
  expect world.needs_new_book()
}

test "a book that fills while the lab is testing a sack waits for that sack's recall" {
  var world = world_after(45, market_towns(), :every_6, has_inspector: true)
  expect world.case is :unnoticed(_, _)
  finish_season(edit world)
  expect world.recalls.size == 1
}

test "a book that fills during a recall leaves time to read how it ended" {
  var world = world_after(65, market_towns(), :every_6, has_inspector: true)
  finish_season(edit world)
  expect world.recalls[0].ended is some(end) and world.now - end >= 10 * second
}

test "a season ends even if each recall outlasts the wait for the next" {
  var world = world_after(270, far_flung_chain(), :topped_up, post: :letter, has_inspector: true)
  expect world.recalls.count(recall => recall.ended is none) == 2
  finish_season(edit world)
}

test "whenever a book fills, its season ends soon, and all its news has had time to be read" (
  layout: Layout?,
  routine: Routine,
  post: Post,
  has_inspector: Bool,
  fills_after: u8,
  meddlings: List<Meddling>,
) {
  set_time_limit(120s)
  drawn = if layout is some(ready) and ready != :empty {
    ready.network()
  } else {
    far_flung_chain()
  }

  var world =
    world_after(30 + Int(fills_after), drawn, routine, post: post, has_inspector: has_inspector)
  for move in meddlings { meddle(edit world, move) }
  finish_season(edit world)

  long_ago = world.now - 10 * second
  expect world.recalls.all(recall => recall.ended is some(end) and end <= long_ago)
  for id, van in world.deliveries.all {
    is_sack = world.network.businesses[van.trip.road.from].kind == :farm
    if is_sack and van.goods.rye > 0.0 and recalls.find(world, id) is none {
      expect not has_inspector
      expect world.case is :reported(sack, since) and sack == id and since <= long_ago
    }
  }
}

import shading { vec2 }
import ../testing/meddling { Meddling, meddle }
import ../testing/worlds {
  barley_farm, crow_farm, elm_mill, fen_mill, opening_world, reported_sack,
}
import ./bin { Routine }
import ./network { Refusal, Road, most_open }
import ./recalls
import ./world { World }

// Any open business or road.
fn part_of(drawn: Network, pick: u8) -> Part? {
  parts = drawn.open_ids().map(id => Part.business(id)) + drawn.roads.map(road => Part.road(road))
  parts.get(Int(pick) % max(parts.size, 1))
}

fn has_same_trade(one: World, other: World) -> Bool {
  (one.now, one.post, one.case) == (other.now, other.post, other.case)
    and (one.ledger.lots, one.bins, one.sales) == (other.ledger.lots, other.bins, other.sales)
    and (one.deliveries, one.returns) == (other.deliveries, other.returns)
    and (one.recalls, one.notices) == (other.recalls, other.notices)
}

test "a removal that's undone at once leaves no trace, whatever came before it" (
  routine: Routine,
  meddlings: List<Meddling>,
  pick: u8,
) {
  set_time_limit(120s)
  var untouched = opening_world(routine)
  for move in meddlings { meddle(edit untouched, move) }
  part = part_of(untouched.network, pick) else return
  var undone = copy untouched
  undone.remove(part)
  expect not undone.network.has(part)
  undone.undo()
  expect undone.removals.offer() is none
  for _ in 0..3 {
    expect undone.network == untouched.network and has_same_trade(undone, untouched)
    undone.run_for(11 * second)
    untouched.run_for(11 * second)
  }
}

test "undoing a second removal doesn't hurry the end of the first" {
  var once = opening_world()
  once.remove(:business(elm_mill))
  once.run_for(5 * second)
  var twice = copy once
  twice.remove(:business(fen_mill))
  twice.undo()
  twice.undo()
  expect twice.is_open(fen_mill) and not twice.is_open(elm_mill)
  for _ in 0..20 * second {
    once.step()
    twice.step()
    expect twice.bins == once.bins
  }

  expect twice.bins[elm_mill].contents() is none
}

test "an undo changes only what was removed, whatever has been done since" (
  pick: u8,
  meddlings: List<Meddling>,
) {
  set_time_limit(120s)
  var world = opening_world()
  (first, part) = (copy world.network, part_of(world.network, pick) else panic("there are parts"))
  world.remove(part)
  lost = first.roads.filter(road => not world.network.roads.has(road))
  for move in meddlings {
    if move is not :cut(_) | :close(_) | :undo { meddle(edit world, move) }
  }

  before = copy world
  expect (world.removals.offer() is none) == (world.now >= 74 * second)
  world.undo() catch _ { expect part is :business(_) }
  expect has_same_trade(world, before)
  if world.removals == before.removals {
    expect world.network == before.network
    return
  }

  expect Set.of(world.network.roads) == Set.of(before.network.roads + lost)
  expect world.network.businesses.all(it => it.is_open)
  expect world.network.businesses.map(it => it.at) == before.network.businesses.map(it => it.at)
}

test "the offer lasts for 20 minutes to the tick, and the flour is thrown out as it lapses" {
  var world = opening_world()
  heap = world.bins[fen_mill].contents() else panic("its bin is empty")
  world.remove(:business(fen_mill))
  world.run_for(20 * second - 1)
  expect world.removals.offer()?.part == Part.business(fen_mill)
  expect world.bins[fen_mill].contents() == heap

  world.step()
  world.undo()
  expect not world.is_open(fen_mill) and world.ledger.lots[heap.lot].place == :thrown_out
}

test "a mill that heard of a recall while it was gone sends the flour back, and ships none of it" {
  var world = opening_world()
  world.remove(:business(elm_mill))
  id = recalls.begin(edit world, reported_sack(world))
  world.run_for(19 * second)
  heap = world.bins[elm_mill].contents() else panic("its bin is empty")
  expect world.recalls[id].heard.has(elm_mill) and world.ledger.is_held(heap.lot)

  world.undo()
  world.run_for(20 * second)
  expect world.recalls[id].ended is not none
  expect world.ledger.lots[heap.lot].place == :returned
  expect world.ledger.lots[heap.lot].grams == heap.grams
  expect world.deliveries.under_way().any(van => van.trip.road.from == elm_mill)
}

test "a road that was drawn again by hand is there once, in its old turn" {
  var world = opening_world()
  world.remove(:road(Road { from: barley_farm, to: elm_mill }))
  world.network.join(barley_farm, elm_mill)
  world.undo()
  expect world.network == opening_world().network and world.removals.offer() is none
}

test "a business doesn't come back onto another, but can once that has been moved away" {
  var world = opening_world()
  world.remove(:business(elm_mill))
  newcomer = world.build(:shop, world.network.businesses[elm_mill].at + vec2(0, 14), :every_6)
  before = copy world
  expect world.undo() fails Refusal.place_taken
  expect world.network == before.network and world.removals == before.removals

  world.network.move(newcomer, vec2(44, 42))
  world.undo()
  expect world.is_open(elm_mill) and world.is_open(newcomer)
}

test "a business can come back as the 28th, and not as the 29th" {
  var world = opening_world()
  world.remove(:business(crow_farm))
  open = each(most_open - 1, most_open)
  for k in 0..open - 14 {
    _ = world.build(:shop, vec2([F32(40), 153, 210][k / 5], F32(12 + k % 5 * 20)), :every_6)
  }

  world.undo() catch refusal { expect refusal == :too_many }
  expect world.network.open_ids().size == 28 and world.is_open(crow_farm) == (open == 27)
}

test "a new season ends the offer" {
  var world = opening_world()
  world.remove(:business(elm_mill))
  expect world.with_new_book().removals.offer() is none
}
